// Proves that the driver never panics, since a panic in the middle of a stroke would leave the
// motor running and the clutch engaged.
//
// The claims can't go on the driver's own methods. There they would also cover each provider that
// a program hands over, and the simulator panics on purpose. Nothing calls these functions, so here
// the motor is any one whose operations return.

import ./carelock { Driver, Limits }
import ./motor { Direction, Motor }

pub fn moving_never_panics(edit driver: Driver, locking: Direction) uses Motor {
  claim never panics

  _ = driver.learn(locking) catch _ { 0 }
  _ = driver.lock()
  _ = driver.unlock()
  _ = driver.unlock_firmly()
  _ = driver.refit()
  _ = driver.status()
}

pub fn saving_never_panics(driver: Driver, block: [u8], limits: Limits) {
  claim never panics
  claim terminates

  _ = Driver.new(limits)
  _ = driver.save()
  _ = driver.strain()
  _ = Driver.restore(block, limits) catch _ { return }
}
