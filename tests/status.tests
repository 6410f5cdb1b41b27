// Reading the state without moving anything.

import ../carelock { State }
import ../simulator { Sensor }
import ./helpers { fitted, installed }

test "the status is uncertain until the lock is learned" {
  var home = fitted()
  home.door.is_shut = true
  expect home.status() == :uncertain
}

test "the status follows the resident's hand and the door" {
  var home = installed()
  home.door.turn_by_hand(90.0)
  expect home.status() == :locked
  home.door.is_shut = false
  expect home.status() == :uncertain
  home.door.is_shut = true
  home.door.turn_by_hand(80.0)
  expect home.status() == :uncertain
  home.door.turn_by_hand(0.0)
  expect home.status() == :unlocked
  home.door.sensor = :silent
  expect home.status() == :uncertain
}

test "the status outlasts three missed or short readings, a tick apart, and not four" {
  (fault_ms, state, awake_ms) =
    each((10, State.locked, 10), (30, :locked, 30), (40, :uncertain, 30))

  var home = installed()
  home.door.angle_noise = 0.0
  home.door.turn_by_hand(90.0)
  home.door.sensor = each(Sensor.silent, :shifted(-6.0))
  home.door.schedule(fault_ms, :sensor(:working))
  start = home.door.awake_ms
  expect home.status() == state and home.door.awake_ms - start == awake_ms
}
