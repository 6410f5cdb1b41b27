// Whole histories of calls and mishaps. history.tests has the rules that each has to keep.

import ../carelock { State }
import ../simulator { Door, Hand }
import ./generators { Build, Percent, Springs }
import ./helpers { installed }
import ./history { History, Shift, Step }

test "the rules hold through any history" (build: Build, steps: List<Step>) {
  var history = History { home: build.install() }
  history.live_through(steps)
}

test "the rules hold through any history of a fast or springy lock" (
  build: Build,
  springs: Springs,
  steps: List<Step>,
) {
  var history = History { home: build.install_springy(springs) else return }
  history.live_through(steps)
}

test "the rules hold when a frozen sensor lets the motor wind a soft stop up each way" {
  build = Build {
    travel: 520,
    locking: :clockwise,
    sensor_zero: 0,
    friction: 60,
    speed: 0,
    seed: 0,
  }

  home = build.install_springy(Springs { speed: 0, give: 73 }) else panic("it's stiff enough")
  var history = History { home }
  history.live_through([:frame(0), :freezes(12, 0)])
}

test "the rules hold when a hand lets a working sensor's motor wind one soft stop up for over 200 ms" {
  var door = Door.new()
  door.friction = 220.0
  door.degrees_per_second = 250.0
  door.stiffness = 20.0
  var history = History { home: installed(door) }
  for step in [Step.turn_by_hand(100), :snag(50), :hand(33, :helping)] { history.take_step(step) }

  before = history.home.door
  history.attempt(:unlocked)
  expect history.home.door.presses == before.presses + 1
  expect history.home.door.pressing_ms > before.pressing_ms + 200
}

// A history seldom brings all of these together before the motor next runs.
test "a sensor that fails during sleep meets a hand, a frame and a snag" (
  build: Build,
  bolt: Percent,
  frame: Percent?,
  snag: Percent?,
  shift: Shift,
) {
  var asleep = History { home: build.install() }
  for step in [Step.turn_by_hand(bolt), :frame(frame), :snag(snag)] { asleep.take_step(step) }

  for failure in [Step.freezes(100, bolt), :freezes(0, bolt), :shifts(shift)] {
    for hand in Hand.all {
      for goal in [State.locked, :unlocked] {
        var history = copy asleep
        history.take_step(failure)
        history.home.door.hand = hand
        history.attempt(goal)
        history.take_step(:change_battery)
        history.expect_status_truthful()
      }
    }
  }
}
