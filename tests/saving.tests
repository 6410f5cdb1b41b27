import ../carelock { Damaged, Driver }
import ./helpers { Home, installed, locked, uncertain, unlocked }

fn change_battery(edit home: Home) {
  block = home.driver.save() else panic("the lock was learned")
  home.driver = Driver.restore(block)
}

test "a restored driver needs no learning, and sees what a hand did meanwhile" {
  var home = installed()
  change_battery(edit home)
  home.door.turn_by_hand(90.0)
  expect home.status() == :locked
  expect home.unlock() == unlocked and home.lock() == locked
}

test "a doubt outlasts a change of battery" {
  var home = installed()
  expect home.lock() == locked
  home.door.sensor = :frozen(16)
  expect home.unlock() == uncertain(:no_movement)
  change_battery(edit home)
  expect home.status() == :uncertain
}

test "there's nothing to save before learning, and nothing to restore from junk" {
  expect Driver.new().save() is none
  expect Driver.restore("junk") fails Damaged {}
}
