// The strain, which tells when to send a joiner.

import ../carelock { Driver, Limits }
import ./helpers { installed, locked, unlocked }

test "there's no strain before learning" { expect Driver.new().strain() is none }

test "the strain follows a door that swells slowly" {
  var home = installed()
  expect home.driver.strain() is some(33..=38)
  for day in 1..=40 {
    home.door.rubbing = 10.0 * F64(day)
    expect home.lock() == locked and home.unlock() == unlocked
  }

  expect home.driver.strain() is some(80..=88)
}

test "the strain is judged by the driver's own limits, however low" {
  var home = installed()
  expect home.driver.profile?.locking.max() == 280
  (max_current, strain) = each((1800, 17), (300, 100), (0, 100))
  home.change_battery(Limits { max_current: u16(max_current) })
  expect home.driver.strain() == strain
}
