// What the tests share: a driver that's fitted to a simulated door, and ways to watch it.

import ../carelock { Driver, Limits, Problem, Report, State }
import ../driver/profile { Profile }
import ../motor { Direction, Motor, Reading, tick_ms }
import ../simulator { Door }

pub const locked = Report { state: :locked, problem: none }
pub const unlocked = Report { state: :unlocked, problem: none }

pub fn uncertain(problem: Problem) -> Report { Report { state: :uncertain, problem } }

// One step of the sensor.
pub const step_degrees = 5.625

// What the simulated motor draws with nothing to move.
pub const idle_current = 80.0

// The most that a door takes without its rubbing. Its friction doubles in the middle of the travel.
pub fn own_effort(door: Door) -> F64 { idle_current + 2.0 * door.friction }

pub fn door_with_travel(travel: F64, seed: Int = 0) -> Door {
  var door = Door.new(seed)
  door.travel = travel
  door
}

// Its bolt travels little more than the least that can be learned.
pub fn short_door(seed: Int = 0) -> Door { door_with_travel(52.0, seed) }

// The motor can wind its stops up by several steps.
pub fn springy_door() -> Door {
  var door = Door.new()
  door.stiffness = 30.0
  door
}

pub fn fast_springy_door() -> Door {
  var door = springy_door()
  door.degrees_per_second = 800.0
  door
}

// Misses the readings at these places in a count that starts again after `period`.
pub data Misses { at: List<Int> = [], period: Int = 1_000_000, reads: Int = 0 }

pub Misses is Motor {
  forward engage_clutch, release_clutch, turn, stop, wait_tick

  fn read(edit self) -> Reading? {
    is_missed = @at.has(@reads % @period)
    @reads += 1
    if is_missed { none } else { Motor.read() }
  }
}

// One start of the motor, and how long it ran.
pub data Start { direction: Direction, ms: Int = 0 }

// Writes down each start of the motor.
pub data Recorder { starts: List<Start> = [], is_running: Bool = false }

pub Recorder is Motor {
  forward engage_clutch, release_clutch, read

  fn turn(edit self, direction: Direction) {
    @starts.push(Start { direction })
    @is_running = true
    Motor.turn(direction)
  }

  fn stop(edit self) {
    @is_running = false
    Motor.stop()
  }

  fn wait_tick(edit self) {
    if @is_running and edit @starts.last() is some(start) { start.ms += tick_ms }
    Motor.wait_tick()
  }
}

// The calls that return a Report.
pub type Call = lock | unlock | unlock_firmly | refit

// A driver and the door that it's fitted to. Every call checks that the lock is free afterward.
// Learning and `status` don't meet the misses.
pub data Home {
  driver: Driver,
  door: Door,
  misses: Misses = Misses {},
  starts: List<Start> = [],  // Those of the latest Call.
}

// Returns a home that's ready for learning: the door is open, and the bolt is thrown.
pub fn fitted(take door: Door = Door.new(), limits: Limits = Limits {}) -> Home {
  door.turn_by_hand(door.travel)
  Home { driver: Driver.new(limits), door }
}

// Returns a home whose lock has been learned, and whose door is shut and unlocked.
pub fn installed(take door: Door = Door.new(), limits: Limits = Limits {}) -> Home {
  var home = fitted(door, limits)
  _ = home.learn() catch problem { panic("learning failed: {problem}") }
  home.door.is_shut = true
  home
}

// Returns such a home, once its door has begun to rub.
pub fn swollen() -> Home {
  var home = installed()
  home.door.rubbing = 300.0
  home
}

// Returns a home with the longest lock, whose motor only just has time to cross it.
pub fn longest_and_slowest() -> Home {
  var home = installed(door_with_travel(1260.0))
  home.door.degrees_per_second = 152.0
  home
}

// Checks that the profile is left as it was.
pub fn failed_refit(edit home: Home) -> Report {
  before = home.driver.profile
  report = home.refit()
  expect report.problem is not none and home.driver.profile == before
  report
}

pub fn Home.learn(edit self) -> Int { @learn_with(@door.locking) }

pub fn Home.learning_problem(edit self) -> Problem? {
  _ = @learn() catch problem { return problem }
  none
}

pub fn Home.learn_with(edit self, locking: Direction) -> Int {
  degrees = with Motor = edit @door { @driver.learn(locking) } catch problem {
    @expect_free()
    fail problem
  }

  @expect_free()
  degrees
}

pub fn Home.lock(edit self) -> Report { @call(:lock) }
pub fn Home.unlock(edit self) -> Report { @call(:unlock) }
pub fn Home.unlock_firmly(edit self) -> Report { @call(:unlock_firmly) }
pub fn Home.refit(edit self) -> Report { @call(:refit) }

pub fn Home.call(edit self, call: Call) -> Report {
  var recorder = Recorder {}
  report = with Motor = edit @door {
    with Motor = edit @misses {
      with Motor = edit recorder {
        match call {
          :lock => @driver.lock()
          :unlock => @driver.unlock()
          :unlock_firmly => @driver.unlock_firmly()
          :refit => @driver.refit()
        }
      }
    }
  }

  @starts = recorder.starts
  @expect_free()
  report
}

// What a call took: the time awake, the time spent pressing and the number of readings.
pub data Rehearsal { ms: Int, pressing_ms: Int, reads: Int }

// Makes a call on a copy of this home, so that a test can time a mishap within it.
pub fn Home.rehearse(self, call: Call, expected: Report?) -> Rehearsal {
  var stand_in = copy self
  report = stand_in.call(call)
  expect expected is none or report == expected
  Rehearsal {
    ms: stand_in.door.awake_ms - @door.awake_ms,
    pressing_ms: stand_in.door.pressing_ms - @door.pressing_ms,
    reads: stand_in.misses.reads - @misses.reads,
  }
}

pub fn Home.profile(self) -> Profile { @driver.profile else panic("the lock was learned") }

pub fn Home.status(edit self) -> State {
  with Motor = edit @door { @driver.status() }
}

pub fn Home.change_battery(edit self, limits: Limits = Limits {}) {
  block = @driver.save() else panic("the lock was learned")
  @driver = Driver.restore(block, limits)
}

fn Home.expect_free(self) { expect @door.turning is none and not @door.is_clutch_engaged }
