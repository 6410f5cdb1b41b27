// Generated locks and histories, judged by where the simulated bolt really is.

import ../carelock { Report, State }
import ../motor { Direction }
import ../simulator { Door, Hand }
import ./helpers { Home, installed, locked, unlocked }

// One step of the sensor, and its noise on either side.
const resolution = 5.625 + 1.0

type Percent = Int where 0 <= it <= 100
type TenthsOfDegrees = Int where 520 <= it <= 12_540

data Build {
  travel: TenthsOfDegrees,
  locking: Direction,
  sensor_zero: u16,
  friction: Percent,
  speed: Percent,
  seed: u16,
}

fn Build.install(self) -> Home {
  var door = Door.new(@seed)
  door.travel = F64(@travel) / 10.0
  door.locking = @locking
  door.sensor_zero = F64(@sensor_zero) / 10.0
  door.friction = 20.0 + 2.0 * F64(@friction)
  door.degrees_per_second = 250.0 + 2.0 * F64(@speed)
  installed(door)
}

test "any lock in good order is learned, locked and unlocked" (build: Build, start: Percent) {
  var home = build.install()
  home.door.turn_by_hand(home.door.travel * F64(start) / 100.0)
  for _ in 0..2 {
    expect home.lock() == locked and home.door.bolt > home.door.travel - resolution
    expect home.unlock() == unlocked and home.door.bolt == 0.0
  }
}

test "no frame that the sensor can tell from the end passes for it" {
  for seed in 0..60 {
    var door = Door.new(seed)
    door.sensor_zero = F64(seed) * 5.625 / 60.0
    var home = installed(door)
    for short_by in [resolution, 8.0, 12.0, 45.0, 89.0] {
      home.door.frame_at = 90.0 - short_by
      for stiffness in [20.0, 80.0, 250.0] {
        home.door.stiffness = stiffness
        home.door.turn_by_hand(0.0)
        expect home.lock().state != :locked and home.status() != :locked
      }
    }
  }
}

// A mishap's number is how many ticks into the following calls it happens.
type Step =
  | lock
  | unlock
  | learn_again
  | turn_by_hand(Percent)
  | door(Percent, Bool)
  | hand(Percent, Hand)
  | sensor_silent(Percent, Bool)
  | clutch_slips(Percent, Bool)
  | frame(Percent?)
  | snag(Percent?)
  | rubbing(Percent)
  | battery(Percent)

test "the rules hold through any history" (build: Build, steps: List<Step>) {
  var home = build.install()
  travel = home.door.travel
  for step in steps {
    match step {
      :lock | :unlock => {}
      :learn_again => learn_again(edit home)
      :turn_by_hand(part) => home.door.turn_by_hand(share(travel, part))
      :door(ticks, is_shut) => {
        home.door.schedule(ticks * 10, if is_shut { :door_shuts } else { :door_opens })
      }
      :hand(ticks, hand) => home.door.schedule(ticks * 10, :hand(hand))
      :sensor_silent(ticks, is_silent) => {
        home.door.schedule(ticks * 10, :sensor(if is_silent { :silent } else { :working }))
      }
      :clutch_slips(ticks, slips) => home.door.schedule(ticks * 10, :clutch_slips(slips))
      :frame(part) => home.door.frame_at = part.map(percent => share(travel, percent))
      :snag(part) => home.door.snag_at = part.map(percent => share(travel, percent))
      :rubbing(part) => home.door.rubbing = share(800.0, part)
      :battery(part) => home.door.stall_current = 300.0 + share(1300.0, part)
    }

    // Every step is followed by an attempt, so that mishaps seldom go unmet.
    is_at_locked_side = home.door.bolt > travel / 2.0
    wants_locked = step is :lock or (step is not :unlock and not is_at_locked_side)
    attempt(edit home, if wants_locked { :locked } else { :unlocked })
    state = home.status()
    expect_truthful(state, home.door)
  }
}

fn attempt(edit home: Home, goal: State) {
  before = home
  report = if goal is :locked { home.lock() } else { home.unlock() }
  expect_truthful(report.state, home.door)
  expect report.problem is not none or report.state == goal
  expect home.driver.profile?.travel == before.driver.profile?.travel
  expect report.problem is none or home.driver.profile == before.driver.profile
  expect home.door.awake_ms - before.door.awake_ms <= 11_200

  // A flat battery can't reach the current that shows a jam, so it presses until the motor is seen
  // to be still.
  pressed = home.door.pressing_ms - before.door.pressing_ms
  expect pressed <= if home.door.stall_current >= 1600.0 { 200 } else { 800 }
}

// The installer opens the door and frees the bolt, but mishaps that are already due still happen.
fn learn_again(edit home: Home) {
  before = home.driver.profile
  home.door.is_shut = false
  home.door.snag_at = none
  home.door.turn_by_hand(home.door.travel)
  expect home.learning_problem() is none or home.driver.profile == before
  home.door.is_shut = true
}

fn expect_truthful(state: State, door: Door) {
  if state is :locked { expect door.is_shut and door.bolt > door.travel - resolution }
  if state is :unlocked { expect door.bolt < resolution }
}

fn share(whole: F64, percent: Percent) -> F64 { whole * F64(percent) / 100.0 }
