// A sensor that sticks at one reading, while the bolt goes on moving.

import ../carelock { Report }
import ../simulator { Event }
import ./helpers { installed, locked, uncertain, unlocked }

test "a sensor that sticks at the locked end early in an unlock isn't believed until it's mended" {
  var home = installed()
  expect home.lock() == locked
  home.door.schedule(each(60, 70, 80, 90), :sensor(:frozen(16)))
  expect home.unlock() == uncertain(:turned_back) and home.status() == :uncertain

  home.door.turn_by_hand(0.0)
  expect home.status() == :uncertain
  home.change_battery()
  expect home.status() == :uncertain

  home.door.sensor = :working
  expect home.lock() == locked
}

test "a sensor that sticks at the locked end in backing off from the frame isn't believed" {
  var home = installed()
  home.door.frame_at = 60.0
  home.door.schedule(350, :sensor(:frozen(15)))
  expect home.lock() == uncertain(:jammed) and home.status() == :uncertain
}

test "a sensor that sticks at the locked end in a refit's withdrawal isn't believed" {
  var home = installed()
  home.door.schedule(500, :sensor(:frozen(15)))
  expect home.refit() == uncertain(:turned_back) and home.status() == :uncertain
}

test "a sensor that sticks in an unlock isn't believed, even if the door opens or it falls silent" {
  var home = installed()
  expect home.lock() == locked
  home.door.schedule(80, :sensor(:frozen(16)))
  home.door.schedule(90, each(Event.door_opens, :sensor(:silent)))
  expect home.unlock() == uncertain(:turned_back)

  home.door.is_shut = true
  home.door.sensor = :frozen(16)
  expect home.status() == :uncertain
}

test "a sensor that sticks at the other end once the bolt has arrived isn't believed" {
  var home = installed()
  expect home.lock() == locked
  home.door.schedule(home.rehearse(:unlock, unlocked).ms, :sensor(:frozen(16)))
  expect home.unlock() == uncertain(:unconfirmed) and home.status() == :uncertain
}

test "a sensor that first shows the unlocked end as a refit looks for the bolt isn't believed" {
  var home = installed()
  home.door.schedule(200, :sensor(:silent))
  home.door.schedule(280, :sensor(:frozen(0)))
  expect home.refit() == uncertain(:no_reading) and home.door.bolt > 45.0
  expect home.status() == :uncertain
}

test "a jammed unlock that backs off to the locked end is still locked" {
  var home = installed()
  expect home.lock() == locked
  home.door.snag_at = 80.0
  expect home.unlock() == Report { state: :locked, problem: :jammed } and home.door.bolt == 90.0
}

test "with a frozen sensor, locking a locked door leaves it locked" {
  var home = installed()
  expect home.lock() == locked
  home.door.sensor = :frozen(16)
  for _ in 0..3 {
    expect home.lock() == uncertain(:no_movement) and home.door.bolt >= 80.0
  }
}

test "with a frozen sensor, unlocking an unlocked door leaves it unlocked" {
  var home = installed()
  home.door.sensor = :frozen(0)
  for _ in 0..3 {
    expect home.unlock() == uncertain(:no_movement) and home.door.bolt <= 10.0
  }
}

test "a sensor that jumps as an unseen run-up is brought home may have shifted" {
  var home = installed()
  expect home.lock() == locked
  home.door.sensor = :frozen(16)
  home.door.schedule(300, :sensor(:working))
  expect home.lock() == uncertain(:sensor_jumped) and home.driver.doubt == :may_have_shifted
}

test "bringing an unseen run-up home yields to a hand, and stops if the door opens" {
  var home = installed()
  expect home.lock() == locked
  home.door.sensor = :frozen(16)
  home.door.schedule(350, each(Event.hand(:holding), :door_opens))
  pressed = home.door.pressing_ms
  expect home.lock() == uncertain(:no_movement) and 35.0 < home.door.bolt < 50.0
  expect home.door.pressing_ms - pressed <= 40
}

test "backing off from a stop takes the bolt some 66 degrees unseen, as README.md warns" {
  var home = installed()
  expect home.lock() == locked
  home.door.sensor = :frozen(8)
  expect home.lock() == uncertain(:no_movement) and 22.0 < home.door.bolt < 30.0
}
