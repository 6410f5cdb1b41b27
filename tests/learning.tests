// Learning a lock.

import ../carelock { Problem }
import ../motor { Direction, Motor, Reading }
import ../simulator { Door, Event }
import ./generators { Build, Percent }
import ./helpers { door_with_travel, fitted, installed, locked, unlocked }

test "short and long locks are learned, either way round and across the sensor's zero" {
  var door = Door.new()
  door.travel = each(45.0, 90.0, 360.0, 720.0, 1260.0)
  door.locking = each(Direction.all)
  door.sensor_zero = each(3.0, 1420.0)
  var home = fitted(door)
  expect F64(home.learn()) == door.travel
  expect home.door.bolt == 0.0 and home.status() == :unlocked
}

test "learning is refused with the door shut, where the frame could pass for the end" {
  var home = fitted()
  home.door.is_shut = true
  expect home.learn() fails :door_shut
  expect home.door.awake_ms == 0
}

test "learning is refused unless the bolt was thrown" {
  var home = fitted()
  home.door.turn_by_hand(each(0.0, 45.0, 68.0))
  expect home.learn() fails :not_thrown
}

test "the wrong direction is refused, however often it's tried" {
  var home = fitted()
  for _ in 0..30 { expect home.learn_with(:counterclockwise) fails :not_thrown }
  expect home.door.bolt == 90.0
}

test "a travel that the sensor can't follow is refused" {
  (travel, problem) = each(
    (0.1, Problem.travel_too_short),
    (33.0, :travel_too_short),
    (1272.0, :travel_too_long),
    (3000.0, :travel_too_long),
  )

  var home = fitted(door_with_travel(travel))
  expect home.learning_problem() == problem
}

test "learning that goes wrong partway keeps what was learned before" {
  (event, problem) = each(
    (Event.door_shuts, Problem.door_shut),
    (:sensor(:silent), :no_reading),
    (:clutch_slips(true), :no_movement),
    (:hand(:holding), :ends_differ),
  )

  var home = installed()
  before = home.driver.profile
  home.door.is_shut = false
  home.door.turn_by_hand(90.0)
  home.door.schedule(1000, event)
  home.door.schedule(1200, :hand(:away))
  expect home.learning_problem() == problem

  expect home.driver.profile == before
}

test "a jam on one pass isn't learned as the unlocked end" {
  var home = fitted()
  home.door.schedule(350, :hand(:holding))
  home.door.schedule(450, :hand(:away))
  expect home.learn() fails :ends_differ
  expect home.driver.profile is none
}

test "a jam on any pass fails learning, so one that succeeds has withdrawn the bolt" {
  var home = fitted()
  from_ms = 400 + 540 * each(0..7)
  home.door.schedule(from_ms, :hand(:holding))
  home.door.schedule(from_ms + 100, :hand(:away))
  expect home.learn() fails :ends_differ
}

test "a hand that helps on one pass of learning doesn't make the lock's own effort a jam" {
  var door = Door.new()
  door.friction = 200.0
  var home = fitted(door)
  from_ms = each(0, 600)  // These are the first pass each way.
  home.door.schedule(from_ms, :hand(:helping))
  home.door.schedule(from_ms + 500, :hand(:away))
  _ = home.learn()

  home.door.is_shut = true
  expect home.lock() == locked and home.unlock() == unlocked
}

// Adds 400 mA to one start of the motor, which is too little to stop it.
type Drag { on_start: Int, starts: Int = 0 }

Drag is Motor {
  forward engage_clutch, release_clutch, stop, wait_tick

  fn turn(edit self, direction: Direction) {
    @starts += 1
    Motor.turn(direction)
  }

  fn read(self) -> Reading? {
    seen = try Motor.read()
    if @starts == @on_start { Reading { ..seen, current: seen.current + 400 } } else { seen }
  }
}

test "something that drags on any one pass isn't learned as normal" {
  var home = fitted(), drag = Drag { on_start: each(2..=8) }
  _ = with Motor = edit home.door {
    with Motor = edit drag { home.driver.learn(:clockwise) }
  }

  // The lock's own effort is at most 280 mA, and the noise is 15.
  learned = home.profile()
  expect drag.starts == 8
  expect learned.locking.all(effort => effort <= 295)
    and learned.unlocking.all(effort => effort <= 295)
}

test "help for up to a pass, at any time in learning, isn't learned" (build: Build, from: Percent) {
  var home = fitted(build.door()), unhelped = fitted(build.door())
  _ = unhelped.learn()
  learning_ms = unhelped.door.awake_ms
  from_ms = learning_ms * from / 100
  home.door.schedule(from_ms, :hand(:helping))
  home.door.schedule(from_ms + learning_ms / 8, :hand(:away))
  _ = home.learn()

  // The hand may still be there, or yet to come.
  with Motor = edit home.door {
    for _ in 0..learning_ms / 10 { Motor.wait_tick() }
  }

  home.door.is_shut = true
  expect home.lock() == locked and home.unlock() == unlocked
}
