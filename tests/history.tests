// Runs a history of calls and mishaps, and judges each call by where the simulated bolt really is.

import ../carelock { Report, State }
import ../simulator { Door, Hand }
import ./generators { Percent, Run, resolution, share, single_misses }
import ./helpers { Home, Misses, idle_current, step_degrees }

// Five steps, which is more than winding up at an end can make up for.
pub const plain_shift = 5.0 * step_degrees

pub type Shift = Int where -90 <= it <= 90

// A mishap's number is how many ticks into the following calls it happens.
pub type Step =
  | lock
  | unlock
  | unlock_twice  // The second try is firm, whatever the first reports.
  | unlock_firmly
  | refit
  | learn_again
  | change_battery
  | turn_by_hand(Percent)
  | door(Percent, Bool)
  | hand(Percent, Hand)
  | sensor_silent(Percent, Bool)
  | misses(List<Run>?)
  | freezes(Percent, Percent)  // The sensor sticks at one place, and a hand turns to another.
  | shifts(Shift)
  | sensor_mended
  | clutch_slips(Percent, Bool)
  | frame(Percent?)
  | snag(Percent?)
  | rubbing(Percent)
  | battery(Percent)

// A home, and what its driver has had no way to know.
pub data History {
  home: Home,

  // How far the sensor has shifted toward the locked end since the lock was learned, in degrees.
  shift: F64 = 0.0,

  // The driver has reported a sign of that shift, so it's no longer an excuse.
  is_shift_caught: Bool = false,

  has_run_since_freezing: Bool = false,

  // The latest call that could move anything was an ordinary unlock that jammed.
  has_just_jammed: Bool = false,
}

pub fn History.live_through(edit self, steps: [Step]) {
  for step in steps {
    @take_step(step)

    // Every step is followed by an attempt, so that mishaps seldom go unmet.
    is_at_locked_side = @home.door.bolt > @home.door.travel / 2.0
    wants_locked = step is :lock or (step is not :unlock and not is_at_locked_side)
    @attempt(if wants_locked { :locked } else { :unlocked })
  }
}

pub fn History.take_step(edit self, step: Step) {
  travel = @home.door.travel
  match step {
    :lock | :unlock => {}
    :unlock_twice => {
      @attempt(:unlocked)
      @unlock_firmly()
    }
    :unlock_firmly => @unlock_firmly()
    :refit => @refit()
    :learn_again => @learn_again()
    :change_battery => {
      before = @home.driver
      @home.change_battery()
      @has_just_jammed = false
      after = @home.driver
      expect after.limits == before.limits and after.doubt == before.doubt
      expect after.profile == before.profile and not after.may_unlock_firmly
    }
    :turn_by_hand(part) => @home.door.turn_by_hand(share(travel, part))
    :door(ticks, is_shut) => {
      @home.door.schedule(ticks * 10, if is_shut { :door_shuts } else { :door_opens })
    }
    :hand(ticks, hand) => @home.door.schedule(ticks * 10, :hand(hand))
    :sensor_silent(ticks, is_silent) => {
      @home.door.schedule(ticks * 10, :sensor(if is_silent { :silent } else { :working }))
    }
    :misses(answers) => @home.misses = answers.map(runs => single_misses(runs)) else Misses {}
    :freezes(frozen_at, turned_to) => {
      learned = @home.profile()
      steps = learned.travel.steps() * frozen_at / 100
      @home.door.sensor = :frozen(learned.travel.locking.advance(learned.travel.unlocked_at, steps))
      @has_run_since_freezing = false
      @home.door.turn_by_hand(share(travel, turned_to))
    }
    :shifts(degrees) => @shift_sensor(F64(degrees))
    :sensor_mended => {
      @home.door.sensor = :working
      @shift_sensor(0.0)
    }
    :clutch_slips(ticks, slips) => @home.door.schedule(ticks * 10, :clutch_slips(slips))
    :frame(part) => @home.door.frame_at = part.map(percent => share(travel, percent))
    :snag(part) => @home.door.snag_at = part.map(percent => share(travel, percent))
    :rubbing(part) => @home.door.rubbing = share(800.0, part)
    :battery(part) => @home.door.stall_current = 300.0 + share(1300.0, part)
  }
}

// This moves the sensor's zero, so that the shift outlasts a spell of silence.
pub fn History.shift_sensor(edit self, shift: F64) {
  @home.door.sensor_zero += if @home.door.locking is :clockwise {
    shift - @shift
  } else {
    @shift - shift
  }

  if shift != @shift { @is_shift_caught = false }
  @shift = shift
}

pub fn History.attempt(edit self, goal: State) {
  before = @home
  report = if goal is :locked { @home.lock() } else { @home.unlock() }
  @has_just_jammed = goal is :unlocked and report.problem == :jammed
  @judge(report, goal, before)

  if before.door.stall_current >= 1600.0 {
    pressed = @home.door.pressing_ms - before.door.pressing_ms
    presses = @home.door.presses - before.door.presses
    expect pressed <= 200 or F64(pressed) <= F64(presses) * ordinary_press_ms(before)
  }
}

fn History.unlock_firmly(edit self) {
  before = @home
  report = @home.unlock_firmly()
  expect (report.problem == :not_jammed) != @has_just_jammed
  expect @has_just_jammed or @home.door.started_at_ms == before.door.started_at_ms
  expect @home.driver.profile == before.driver.profile
  @has_just_jammed = false
  @judge(report, :unlocked, before)
}

// The resident first withdraws the bolt, as far as it will go.
fn History.refit(edit self) {
  @home.door.turn_by_hand(0.0)
  before = @home
  report = @home.refit()
  @has_just_jammed = false
  @judge(report, :unlocked, before, movements: 6)
}

fn History.judge(edit self, report: Report, goal: State, before: Home, movements: Int = 1) {
  @note_run_since(before.door)
  if report.problem is some(:out_of_range | :sensor_jumped) and @shift.abs() >= plain_shift {
    @is_shift_caught = true
  }

  @expect_truthful(report.state)
  expect report.problem is not none or report.state == goal
  expect @home.driver.profile?.travel == before.driver.profile?.travel
  expect report.problem is none or @home.driver.profile == before.driver.profile
  expect @home.door.awake_ms - before.door.awake_ms <= movements * 11_200

  // A flat battery can't reach the current that shows a jam, so it presses until the motor is seen
  // to be still.
  pressed = @home.door.pressing_ms - before.door.pressing_ms
  most = if @home.door.stall_current >= 1600.0 { most_pressing_ms(@home.door) } else { 800.0 }
  expect F64(pressed) <= F64(movements) * most
  @expect_status_truthful()
}

// With all the force that's allowed, a soft stop takes time to wind up to 900 mA, and then 30 ms to
// be noticed. Backing off may meet a second one. That's within 200 ms unless the stiffness is below
// about 70.
fn most_pressing_ms(door: Door) -> F64 {
  seconds = 1600.0 / (door.stiffness * door.degrees_per_second) * (1520.0 / 700.0).ln()
  max(200.0, 2.0 * (1000.0 * seconds + 30.0))
}

// An ordinary lock or unlock may go over 200 ms only where the stops that it really met can take
// that long to show a jam. Each has to wind up to this lock's own limit, and then be read twice.
fn ordinary_press_ms(home: Home) -> F64 {
  door = home.door
  learned = home.profile()
  normal = (learned.locking[..] + learned.unlocking[..]).max() else panic("there are efforts")
  limit = min(1.25 * F64(normal) + 150.0, 900.0) + door.current_noise

  // A hand that takes the friction off leaves more to wind up.
  may_be_helped = door.hand is :helping or door.events.any(((_, due)) => due is :hand(:helping))
  moving = if may_be_helped { idle_current } else { idle_current + door.friction }
  degrees = (limit - moving) / door.stiffness
  slowest = door.degrees_per_second * (1.0 - limit / 1600.0)
  1000.0 * degrees / slowest + if home.misses.at.is_empty() { 20.0 } else { 40.0 }
}

// The installer opens the door and frees the bolt, but mishaps that are already due still happen.
fn History.learn_again(edit self) {
  before = @home
  @has_just_jammed = false
  @home.door.is_shut = false
  @home.door.snag_at = none
  @home.door.turn_by_hand(@home.door.travel)
  if @home.learning_problem() is none {
    @shift = 0.0
    @is_shift_caught = false
  } else {
    expect @home.driver.profile == before.driver.profile
  }

  @note_run_since(before.door)
  @home.door.is_shut = true
  @expect_status_truthful()
}

fn History.note_run_since(edit self, before: Door) {
  if @home.door.started_at_ms >= before.awake_ms { @has_run_since_freezing = true }
}

pub fn History.expect_status_truthful(edit self) {
  state = @home.status()
  @expect_truthful(state)
}

fn History.expect_truthful(self, state: State) {
  door = @home.door
  if state is :locked { expect door.is_shut }

  // No driver can know that the sensor has frozen until the motor runs.
  if door.sensor is :frozen(_) {
    if @has_run_since_freezing { expect state == :uncertain }
    return
  }

  // Until it catches a shifted sensor, it can't tell that from a bolt that's really further on.
  bolt = door.bolt + if @is_shift_caught { 0.0 } else { @shift }
  if state is :locked { expect bolt > door.travel - resolution }
  if state is :unlocked { expect bolt < resolution }
}
