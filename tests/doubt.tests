import ../simulator { Hand }
import ./helpers { Misses, installed, locked, short_door, uncertain, unlocked }

test "a sensor that's frozen at the locked end isn't believed once the bolt has moved unseen" {
  var home = installed()
  expect home.lock() == locked
  home.door.sensor = :frozen(16)
  expect home.unlock() == uncertain(:no_movement) and home.door.bolt < 45.0
  expect home.status() == :uncertain
  expect home.lock() == uncertain(:no_movement)  // The run-up jams, and backing off isn't seen.

  home.door.sensor = :working
  expect home.status() == :uncertain
  expect home.lock() == locked and home.status() == :locked
}

test "a sensor that froze at the locked end doesn't make a frame pass for the stop" {
  var home = installed()
  expect home.lock() == locked
  home.door.sensor = :frozen(16)
  home.door.turn_by_hand(0.0)
  home.door.frame_at = 80.0
  expect home.lock() == uncertain(:no_movement)
}

test "a frozen sensor isn't believed when a hand or a frame stops the motor both ways" {
  var home = installed()
  expect home.lock() == locked
  home.door.sensor = :frozen(16)
  home.door.turn_by_hand(0.0)
  home.door.frame_at = 40.0
  home.door.hand = each(Hand.away, :holding)
  expect (if each(true, false) { home.lock() } else { home.unlock() }) == uncertain(:jammed)
  expect home.status() == :uncertain
}

test "a jam raises no doubt if the angle moved, whether before it or in backing off" {
  var home = installed()
  (start, frame, snag) = each((0.0, 60.0, 59.0), (60.0, 60.0, 0.0))
  home.door.turn_by_hand(start)
  home.door.frame_at = frame
  home.door.snag_at = snag
  expect home.lock() == uncertain(:jammed)

  home.door.frame_at = none
  home.door.turn_by_hand(90.0)
  expect home.status() == :locked
}

test "a frozen sensor is noticed while backing off from a jam" {
  var home = installed()
  expect home.lock() == locked
  home.door.sensor = :frozen(16)
  home.door.turn_by_hand(0.0)
  expect home.unlock() == uncertain(:no_movement)
}

test "a sensor that jumps to the locked end isn't believed" {
  var home = installed()
  home.door.schedule(100, :sensor(:frozen(16)))
  expect home.lock() == uncertain(:sensor_jumped)
  expect home.status() == :uncertain
}

test "a sensor that jumps while backing off from a jam isn't believed" {
  var home = installed()
  home.door.frame_at = 60.0
  home.door.schedule(320, :sensor(:shifted(30.0)))
  expect home.lock() == uncertain(:sensor_jumped)
  expect home.lock() == uncertain(:sensor_in_doubt) and home.door.bolt == 60.0
}

test "a sensor that was outside the travel isn't believed when it shows the locked end" {
  var home = installed()
  home.door.sensor = :shifted(45.0)

  // It's outside either on the way to the end, or from the start.
  home.door.turn_by_hand(each(0.0, 90.0))
  expect home.lock() == uncertain(:out_of_range)
  home.door.turn_by_hand(47.0)
  expect home.status() == :uncertain
}

test "a sensor that was caught shifted doesn't make a frame pass for the stop" {
  var home = installed()
  home.door.sensor = :shifted(45.0)
  expect home.lock() == uncertain(:out_of_range)

  home.door.turn_by_hand(0.0)
  home.door.frame_at = 50.0
  expect home.lock() == uncertain(:sensor_in_doubt) and home.status() == :uncertain
}

test "after a sign of a shift, a sensor that's sound is believed once it has shown both ends" {
  var home = installed()
  home.door.schedule(100, :sensor(:shifted(60.0)))
  expect home.lock() == uncertain(:sensor_jumped)

  home.door.sensor = :working
  expect home.lock() == uncertain(:sensor_in_doubt)
  expect home.lock() == uncertain(:sensor_in_doubt)  // Nor is a run-up enough.
  expect home.unlock() == unlocked and home.lock() == locked
}

test "learning that fails doesn't leave a shifted sensor trusted with the old ends" {
  var home = installed()
  home.door.sensor = :shifted(45.0)
  home.door.is_shut = false
  expect home.learn() fails :not_thrown

  home.door.is_shut = true
  home.door.frame_at = 50.0
  expect home.lock() == uncertain(:sensor_in_doubt)
}

test "after a slip, a bolt that's already at the end is checked with a run-up" {
  var home = installed()
  home.door.is_clutch_slipping = true
  expect home.lock() == uncertain(:no_movement)

  home.door.is_clutch_slipping = false
  (position, report) = each((90.0, locked), (0.0, unlocked))
  home.door.turn_by_hand(position)
  expect home.status() == :uncertain
  expect (if report == locked { home.lock() } else { home.unlock() }) == report
  expect home.door.bolt == position
}

test "a run-up that can't move the bolt leaves the doubt" {
  var home = installed()
  home.door.turn_by_hand(90.0)
  home.door.is_clutch_slipping = true
  expect home.unlock() == uncertain(:no_movement)

  home.door.is_clutch_slipping = false
  home.door.snag_at = 90.0
  expect home.lock() == uncertain(:jammed)
}

test "learning raises a doubt if the sensor fails it, and removes one if it works" {
  var home = installed()
  home.door.is_shut = false
  home.door.turn_by_hand(90.0)
  home.door.sensor = :frozen(0)
  expect home.learn() fails :no_movement
  expect home.status() == :uncertain

  home.door.sensor = :working
  home.door.turn_by_hand(90.0)
  expect home.learning_problem() is none and home.status() == :unlocked
}

test "learning that withdraws a short bolt unseen doesn't leave it looking locked" {
  var home = installed(short_door())
  home.door.is_shut = false
  home.door.turn_by_hand(52.0)
  home.door.sensor = :frozen(9)
  expect home.learn() fails :travel_too_short
  home.door.is_shut = true
  expect home.door.bolt == 0.0 and home.status() == :uncertain
}

test "missed readings raise no doubt, once the angle has moved" {
  var home = installed()

  // From the locked end, they are missed just after the run-up.
  home.door.turn_by_hand(each(0.0, 90.0))
  home.door.schedule(100, :sensor(:silent))
  expect home.lock() == uncertain(:no_reading)
  home.door.sensor = :working
  home.door.turn_by_hand(90.0)
  expect home.status() == :locked
}

test "a frozen sensor that thaws during a miss doesn't clear a shift that was caught" {
  var door = short_door()
  door.locking = :counterclockwise
  door.friction = 20.0
  door.degrees_per_second = 250.0
  var home = installed(door)
  home.door.sensor_zero = -28.125
  home.door.turn_by_hand(52.0)
  expect home.lock() == uncertain(:out_of_range)

  // It shows the unlocked end until it thaws, and then the locked end with the bolt on the frame.
  learned = home.profile()
  home.door.turn_by_hand(0.0)
  home.door.frame_at = 52.0 - 28.125
  home.door.sensor = :frozen(learned.travel.unlocked_at)
  home.door.schedule(20, :sensor(:working))
  home.misses = Misses { at: [1] }
  expect home.lock() == uncertain(:sensor_in_doubt)
}
