// Fast motors, and stops that give.

import ../carelock { Problem }
import ../simulator { Door }
import ./generators { Build, Percent, Run, Springs, resolution, share, single_misses }
import ./helpers { fast_springy_door, fitted, installed, locked, unlocked }

test "a fast motor that winds up a springy stop works" {
  var home = installed(fast_springy_door())
  for _ in 0..100 {
    expect home.lock() == locked and home.lock() == locked and home.door.bolt == 90.0
    expect home.unlock() == unlocked and home.unlock() == unlocked and home.door.bolt == 0.0
  }
}

test "learning says when a stop is too springy or a motor too fast, and takes a long springy lock" {
  var door = Door.new()
  (travel, speed, stiffness, problem) = each(
    (90.0, 300.0, 25.0, none),
    (90.0, 300.0, 20.0, some(Problem.too_springy)),
    (90.0, 800.0, 15.0, some(Problem.too_springy)),
    (1255.0, 800.0, 35.0, none),
    (52.0, 1200.0, 250.0, some(Problem.too_fast)),
  )

  door.travel = travel
  door.degrees_per_second = speed
  door.stiffness = stiffness
  var home = fitted(door)
  expect home.learning_problem() == problem
}

test "however fast the motor and springy the stops, a lock works if it was learned" (
  build: Build,
  springs: Springs,
  starts: List<Percent>,
  answers: List<Run>?,
) {
  var home = fitted(build.springy_door(springs))
  if home.learning_problem() is some(problem) {
    is_crossed_in_60_ms = home.door.travel < home.door.degrees_per_second * 0.06
    expect (problem is :too_springy and home.door.stiffness < 50.0)
      or (problem is :too_fast and is_crossed_in_60_ms)
    return
  }

  home.door.is_shut = true
  if answers is some(runs) { home.misses = single_misses(runs) }
  for start in [0] + starts {
    home.door.turn_by_hand(share(home.door.travel, start))
    for _ in 0..2 {
      expect home.lock() == locked and home.door.bolt > home.door.travel - resolution
    }

    home.door.turn_by_hand(share(home.door.travel, 100 - start))
    for _ in 0..2 {
      expect home.unlock() == unlocked and home.door.bolt < resolution
    }
  }
}
