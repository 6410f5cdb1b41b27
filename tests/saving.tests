import ../carelock { Damaged, Driver }
import ./helpers { installed, locked, uncertain, unlocked }

test "a restored driver needs no learning, and sees what a hand did meanwhile" {
  var home = installed()
  home.change_battery()
  home.door.turn_by_hand(90.0)
  expect home.status() == :locked
  expect home.unlock() == unlocked and home.lock() == locked
}

test "a doubt outlasts a change of battery" {
  var home = installed()
  expect home.lock() == locked
  home.door.sensor = :frozen(16)
  expect home.unlock() == uncertain(:no_movement)
  home.change_battery()
  expect home.status() == :uncertain
}

test "there's nothing to save before learning, and nothing to restore from junk" {
  expect Driver.new().save() is none
  expect Driver.restore("junk") fails Damaged {}
}
