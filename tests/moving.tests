// Ordinary locking and unlocking, and the jams that they meet.

import ../carelock { Report }
import ../motor { Direction }
import ../simulator { Door, Hand, Sensor }
import ./generators { Build, Percent, resolution }
import ./helpers { fitted, installed, locked, short_door, step_degrees, uncertain, unlocked }

test "it locks and unlocks, from wherever the resident left the bolt" {
  var door = Door.new()
  door.travel = each(90.0, 1260.0)
  door.locking = each(Direction.all)
  door.sensor_zero = 1420.0
  var home = installed(door)
  start = home.door.travel * each(0.0, 0.3, 0.9)
  home.door.turn_by_hand(start)
  expect home.lock() == locked and home.door.bolt == home.door.travel
  home.door.turn_by_hand(home.door.travel - start)
  expect home.unlock() == unlocked and home.door.bolt == 0.0
}

test "a quarter turn takes under half a second, and checking a thrown bolt takes less" {
  var home = installed()
  start = home.door.awake_ms
  expect home.lock() == locked
  finish = home.door.awake_ms
  expect finish - start < 500
  expect home.status() == :locked and home.door.awake_ms == finish
  expect home.lock() == locked and home.door.awake_ms - finish <= 200
}

test "a bolt that a hand left where the sensor flickers into the end is pressed home" {
  var door = short_door(8)
  door.locking = :counterclockwise
  door.sensor_zero = 0.5
  var home = installed(door)
  for _ in 0..20 {
    home.door.turn_by_hand(50.96)
    expect home.lock() == locked and home.door.bolt == 52.0
  }
}

test "a bolt that's home is confirmed, though the sensor flickers short now and then" {
  var door = Door.new(10)
  door.travel = 1253.8  // About one reading in 13 is a step short here.
  door.sensor_zero = 1.0
  door.friction = 24.0
  door.degrees_per_second = 260.0
  var home = installed(door)
  for _ in 0..150 { expect home.unlock() == unlocked }
  for _ in 0..150 { expect home.lock() == locked }
}

test "the check after an arrival outlasts seven missed or short readings, and not eight" {
  var home = installed()
  home.door.angle_noise = 0.0
  check_ms = home.rehearse(:lock, locked).ms

  bad_readings = each(1..=8)
  home.door.schedule(check_ms, :sensor(each(Sensor.silent, :shifted(-6.0))))
  home.door.schedule(check_ms + 10 * bad_readings, :sensor(:working))
  expect home.lock() == if bad_readings < 8 { locked } else { uncertain(:unconfirmed) }
}

test "a run-up that meets something puts the bolt back" {
  var home = installed()
  home.door.frame_at = 13.0
  expect home.unlock() == Report { state: :unlocked, problem: :jammed } and home.door.bolt == 0.0
}

test "a bolt that meets the frame is backed off, and isn't called locked" {
  var home = installed()
  frame = each(30.0, 60.0, 80.0)
  home.door.frame_at = frame
  pressed = home.door.pressing_ms
  expect home.lock() == uncertain(:jammed)
  expect frame - 20.0 < home.door.bolt < frame - 8.0
  expect home.door.pressing_ms - pressed <= 40

  home.door.frame_at = none
  expect home.lock() == locked
}

test "a bolt that the resident left on the frame is backed off too" {
  var home = installed()
  home.door.frame_at = 60.0
  home.door.turn_by_hand(90.0)
  expect home.status() == :uncertain
  expect home.lock() == uncertain(:jammed) and home.door.bolt < 55.0
}

test "a frame that lets the thumb turn wind up to the end doesn't pass for locked" {
  var home = installed()
  home.door.frame_at = 82.0
  home.door.stiffness = 20.0
  expect home.lock() == uncertain(:unconfirmed)
}

test "an effort that's normal for a stiff lock is a jam for a light one" {
  var stiff = Door.new()
  stiff.friction = 300.0
  var home = installed(stiff)
  expect home.lock() == locked

  home = installed()
  home.door.friction = 300.0
  expect home.lock().problem == :jammed
}

test "a little rubbing, which learning with the door open never met, isn't a jam" {
  var home = installed()
  home.door.rubbing = 150.0
  expect home.lock() == locked and home.unlock() == unlocked
}

test "a jam while unlocking reports where the bolt ends up" {
  (snag, report) = each(
    (40.0, uncertain(:jammed)),
    (78.0, Report { state: :locked, problem: :jammed }),
    (90.0, uncertain(:jammed)),  // A bolt that can't move at all looks like a frozen sensor.
  )

  var home = installed()
  home.door.turn_by_hand(90.0)
  home.door.snag_at = snag
  expect home.unlock() == report
}

test "backing off stops at an effort that isn't normal, though the motor could push through" {
  var home = installed()
  home.door.turn_by_hand(43.0)
  home.door.snag_at = 42.0
  home.door.rubbing = 400.0  // This starts at 45 degrees, and takes the effort to 680 mA.
  expect home.unlock() == uncertain(:jammed)
  expect 45.0 < home.door.bolt < 50.0
}

test "it doesn't lock an open door, or one that opens as it turns" {
  var home = installed()
  home.door.is_shut = false
  expect home.lock() == Report { state: :unlocked, problem: :door_open } and home.door.bolt == 0.0

  home.door.is_shut = true
  home.door.schedule(100, :door_opens)
  expect home.lock() == uncertain(:door_open) and home.door.bolt < 30.0
}

test "unlocking carries on when the door is pushed open" {
  var home = installed()
  home.door.turn_by_hand(90.0)
  home.door.schedule(250, :door_opens)
  expect home.unlock() == unlocked
}

test "it yields to a resident who holds the thumb turn, or turns it back" {
  var home = installed()
  home.door.schedule(200, :hand(each(Hand.holding, :forcing_back)))
  pressed = home.door.pressing_ms
  expect home.lock().problem == :jammed
  expect home.door.pressing_ms - pressed <= 100
}

test "nothing moves before learning, without sensors, or outside the travel" {
  var home = fitted()
  expect home.unlock() == uncertain(:not_learned) and home.door.bolt == 90.0

  home = installed()
  home.door.sensor = :silent
  expect home.lock() == uncertain(:no_reading) and home.door.bolt == 0.0
  home.door.sensor = :shifted(400.0)
  expect home.lock() == uncertain(:out_of_range) and home.door.bolt == 0.0
}

test "a thumb turn that carries on past its learned end is stopped" {
  var home = installed()
  home.door.travel = 180.0
  expect home.lock() == uncertain(:out_of_range) and home.door.bolt < 120.0
}

test "any lock in good order is learned, locked and unlocked" (build: Build, start: Percent) {
  var home = build.install()
  home.door.turn_by_hand(home.door.travel * F64(start) / 100.0)
  for _ in 0..2 {
    expect home.lock() == locked and home.door.bolt > home.door.travel - resolution
    expect home.unlock() == unlocked and home.door.bolt == 0.0
  }
}

test "no frame that the sensor can tell from the end passes for it" {
  for seed in 0..60 {
    var door = Door.new(seed)
    door.sensor_zero = F64(seed) * step_degrees / 60.0
    var home = installed(door)
    for short_by in [resolution, 8.0, 12.0, 45.0, 89.0] {
      home.door.frame_at = 90.0 - short_by
      for stiffness in [20.0, 80.0, 250.0] {
        home.door.stiffness = stiffness
        home.door.turn_by_hand(0.0)
        expect home.lock().state != :locked and home.status() != :locked
      }
    }
  }
}
