// Other limits than the defaults, and locks that are stiff for them.

import ../carelock { Limits }
import ../simulator { Door }
import ./generators { Build, Percent, share }
import ./helpers { fitted, installed, locked, uncertain, unlocked }

test "a motor that stalls below the default limit works with a lower one" {
  var door = Door.new()
  door.stall_current = 800.0
  var home = fitted(door)
  expect home.learn() fails :no_movement

  home = installed(door, Limits { max_current: 500 })
  expect home.lock() == locked and home.unlock() == unlocked
}

test "a lock that needs more than the default limit works with a higher one" {
  var door = Door.new()
  door.friction = 450.0  // This takes 980 mA in the middle of the travel.
  var home = fitted(door)
  expect home.learn() fails :travel_too_short

  home = installed(door, Limits { max_current: 1300 })
  expect home.lock() == locked and home.unlock() == unlocked
}

test "learning doesn't push through an effort that's above its limit" {
  var door = Door.new()
  door.friction = 300.0  // This takes 680 mA in the middle of the travel.
  var home = fitted(door, Limits { max_current: 500 })
  expect home.learn() fails :travel_too_short
  expect home.door.bolt > 45.0
}

test "a lock that's too stiff to lock isn't learned" {
  var door = Door.new()
  door.friction = 380.0  // This takes 840 mA, which learning may use and locking may not.
  var home = fitted(door)
  expect home.learn() fails :too_stiff
}

test "the stiff middle of a long lock isn't learned as its unlocked end" {
  var door = Door.new()
  door.travel = 360.0
  door.friction = 450.0  // This passes 900 mA with the bolt still 70% thrown.
  var home = fitted(door)
  expect home.learn() fails :too_stiff
  expect home.door.bolt > 180.0 and home.status() == :uncertain
}

test "a restored driver keeps to the limits that it's given, and not those it was saved with" {
  var door = Door.new()
  door.friction = 300.0
  var home = installed(door)
  home.change_battery(Limits { max_current: 500 })
  expect home.lock().problem == :jammed and home.door.bolt < 45.0
  home.door.turn_by_hand(90.0)
  expect home.unlock().problem == :jammed and home.door.bolt > 45.0

  home.change_battery()
  expect home.unlock() == unlocked
}

test "the margin decides how much new rubbing is a jam, in either direction" {
  (margin, rubbing, is_jam) =
    each((40, 150.0, true), (150, 150.0, false), (150, 400.0, true), (450, 400.0, false))

  var home = installed(Door.new(), Limits { margin: u16(margin) })
  home.door.rubbing = rubbing
  expect home.lock() == if is_jam { uncertain(:jammed) } else { locked }
  home.door.turn_by_hand(70.0)
  expect home.unlock() == if is_jam { uncertain(:jammed) } else { unlocked }
}

test "however stiff a lock is, it works if it was learned" (build: Build, stiffness: Percent) {
  var door = build.door()
  door.friction += share(500.0, stiffness)
  var home = fitted(door)
  if home.learning_problem() is not none {
    expect door.friction > 320.0  // Up to there, it takes no more than 720 mA.
    return
  }

  expect home.door.bolt == 0.0
  home.door.is_shut = true
  for _ in 0..2 { expect home.lock() == locked and home.unlock() == unlocked }
}
