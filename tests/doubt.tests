// What casts doubt on a sensor that works, and what doesn't.

import ./helpers { installed, locked, uncertain, unlocked }

test "a jam raises no doubt if the angle moved, whether before it or in backing off" {
  var home = installed()
  (start, frame, snag) = each((0.0, 60.0, 59.0), (60.0, 60.0, 0.0))
  home.door.turn_by_hand(start)
  home.door.frame_at = frame
  home.door.snag_at = snag
  expect home.lock() == uncertain(:jammed)

  home.door.frame_at = none
  home.door.turn_by_hand(90.0)
  expect home.status() == :locked
}

test "after a slip, a bolt that's already at the end is checked with a run-up" {
  var home = installed()
  home.door.is_clutch_slipping = true
  expect home.lock() == uncertain(:no_movement)

  home.door.is_clutch_slipping = false
  (position, report) = each((90.0, locked), (0.0, unlocked))
  home.door.turn_by_hand(position)
  expect home.status() == :uncertain
  expect (if report == locked { home.lock() } else { home.unlock() }) == report
  expect home.door.bolt == position
}

test "a run-up that can't move the bolt leaves the doubt" {
  var home = installed()
  home.door.turn_by_hand(90.0)
  home.door.is_clutch_slipping = true
  expect home.unlock() == uncertain(:no_movement)

  home.door.is_clutch_slipping = false
  home.door.snag_at = 90.0
  expect home.lock() == uncertain(:jammed)
}

test "missed readings raise no doubt, once the angle has moved" {
  var home = installed()

  // From the locked end, they are missed just after the run-up.
  home.door.turn_by_hand(each(0.0, 90.0))
  home.door.schedule(100, :sensor(:silent))
  expect home.lock() == uncertain(:no_reading)
  home.door.sensor = :working
  home.door.turn_by_hand(90.0)
  expect home.status() == :locked
}
