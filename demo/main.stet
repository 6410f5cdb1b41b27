// A care worker's visits to one house, on the simulated door. For real hardware, put your own
// provider of Motor where this has `edit door`.

import carelock { Driver, Report }
import carelock/motor { Motor }
import carelock/simulator { Door }

type Command = lock | unlock | status

fn show(what: Str, command: Command, edit driver: Driver, edit door: Door) {
  asleep_until = door.awake_ms
  report = with Motor = edit door {
    match command {
      :lock => driver.lock()
      :unlock => driver.unlock()
      :status => Report { state: driver.status(), problem: none }
    }
  }

  awake = "{door.awake_ms - asleep_until} ms".pad_start(6)
  why = if report.problem is some(problem) { ": {problem}" } else { "" }
  Console.print("{what.pad_end(40)} {awake}  {report.state}{why}")
}

fn main() {
  var door = Door.new(), driver = Driver.new()
  door.sensor_zero = 200.0

  // The installer opens the door, and throws the bolt by hand.
  door.turn_by_hand(90.0)
  degrees = with Motor = edit door { driver.learn(:clockwise) }
  Console.print("Learned a travel of {degrees} degrees in {door.awake_ms} ms")

  show("Lock, with the door still open", :lock, edit driver, edit door)
  door.is_shut = true
  show("Shut it, and lock", :lock, edit driver, edit door)
  door.turn_by_hand(0.0)
  show("The resident unlocks by hand", :status, edit driver, edit door)

  door.frame_at = 70.0
  show("Lock, with the door not pulled to", :lock, edit driver, edit door)
  door.frame_at = none
  show("Pull it to, and lock", :lock, edit driver, edit door)

  block = driver.save() else panic("the lock was learned")
  driver = Driver.restore(block)
  show("Change the battery", :status, edit driver, edit door)

  door.schedule(150, :hand(:holding))
  show("Unlock, as the resident grabs the turn", :unlock, edit driver, edit door)
  door.hand = :away
  show("They let go. Unlock", :unlock, edit driver, edit door)
}
