// One run of the motor in one direction, which is watched at every tick. Learning, locking,
// unlocking and backing off are all made of strokes, and nothing else starts the motor.

import ../motor { Angle, Direction, Milliamps, Motor, Reading }
import ./force
import ./problem { Problem }

// A motor that's starting draws as much as one that's stalled, so these readings mean nothing.
pub const inrush_ticks = 3

// A turning motor takes a step much more often than this.
const max_still_ticks = 25

// Not even a flick of the wrist takes more steps in one tick.
const max_steps_per_tick = 4

// Noise and spring can take the sensor back by a step or two, but not by this many.
const turned_back_steps = 3

// A sensor that isn't following the thumb turn may still flicker by one step.
const moved_steps = 2

pub const settle_ticks = 2

// Ten seconds, which is about twice what the longest travel takes.
pub const max_stroke_ticks = 1000

// The count of steps mustn't wrap around.
pub const max_stroke_steps = 255 - 2 * max_steps_per_tick

// The effort at each angle, or 0 where there's none on record.
pub type Efforts = [Milliamps; 256]

// One stroke to a stop, in learning or a refit, and where the thumb turn came to rest after it.
pub data Pass { end: Angle, efforts: Efforts }

pub type DoorRule = must_be_shut | must_be_open | either

pub data Plan {
  direction: Direction,
  from: Angle,
  max_steps: Int,
  max_ticks: Size = max_stroke_ticks,
  enough_ticks: Size? = none,  // It's also completed at the first answer after this long.
  door: DoorRule = :either,
  allows_miss: Bool = true,  // Whether it takes two missed readings in a row to stop it.
} where max_steps <= max_stroke_steps

// A stroke is `completed` once it has gone its plan's `max_steps`, or run for its `enough_ticks`.
pub type Ending = resisted | completed | fault(Problem)

pub type Stroke {
  pub readonly furthest: Angle,
  pub readonly efforts: Efforts = [0; 256],
  pub readonly has_moved: Bool = false,
  pub readonly may_have_jumped: Bool = false,  // A miss came where there'd have been a jump.
  pub readonly angle: Angle,                   // The latest that was read, unless that was a jump.
  last_current: Milliamps = 0,
  last_step_tick: Size = 0,
  last_miss_tick: Size? = none,
}

// Runs the motor until something ends the stroke, and then stops it. The clutch has to be engaged.
// `limit_at` gives the most effort that's allowed at an angle.
pub fn run(plan: Plan, limit_at: pure fn(Angle) -> Milliamps) -> (Stroke, Ending) {
  claim Motor.wait_tick.calls.size <= plan.max_ticks + if plan.allows_miss { 1 } else { 0 }
  claim Motor.turn.calls.size == 1 and Motor.turn.calls[0].args.direction == plan.direction
  claim last Motor.turn(direction) returned _ and direction == plan.direction
  claim result.0.furthest == plan.from or was_read_at(result.0.furthest)
  claim if result.0.has_moved { was_read_far_from(plan.from) }
  claim if result.1 is :completed and plan.max_steps >= 2 and plan.enough_ticks is none {
    result.0.has_moved
  }

  claim result.1 is not :fault(:jammed)
  claim result.1 is :fault(_)
    or every Motor.read returned answer {
      if answer is some(seen) { plan.door.refusal(seen) is none } else { plan.allows_miss }
    }

  claim (result.1 is :fault(:sensor_jumped)) == has_jumped(plan.from, Motor.read.calls)
  claim result.1 is :fault(:no_reading | :too_slow) or last Motor.read returned some(_)
  claim if plan.allows_miss and result.1 is :fault(:no_reading) { force.has_missed_twice_running() }

  var stroke = Stroke { furthest: plan.from, angle: plan.from }, ending = Ending.fault(:too_slow)
  Motor.turn(plan.direction)
  for tick in 0..plan.max_ticks + 1 {
    // The stroke's own record agrees with the readings since this start, and they show no jam.
    invariant after Motor.turn returned _ {
      Motor.stop called
        or (force.is_watched()
          and Motor.read.calls.size == tick
          and (plan.allows_miss or Motor.read never returned none)
          and stroke.last_current == force.current_before(Motor.read.calls, tick)
          and stroke.has_just_missed(tick) == force.ends_in_miss(Motor.read.calls)
          and force.latest_effort(Motor.read.calls) <= limit_at(stroke.furthest))
    }

    invariant if stroke.last_miss_tick is some(missed) { plan.allows_miss and missed < tick }
    invariant not has_jumped(plan.from, Motor.read.calls)
    invariant stroke.angle == angle_before(plan.from, Motor.read.calls, tick)
    invariant stroke.furthest == plan.from or was_read_at(stroke.furthest)
    invariant if stroke.has_moved { was_read_far_from(plan.from) }
    invariant plan.direction.steps(plan.from, stroke.furthest) < max_stroke_steps
    invariant plan.direction.steps(stroke.angle, stroke.furthest) < turned_back_steps
    invariant tick == 0
      or stroke.has_just_missed(tick)
      or (last Motor.read returned some(seen)
        and plan.direction.steps(seen.angle, stroke.furthest) < turned_back_steps)

    // A miss can put off the end of a stroke by a tick, which mustn't make it too slow.
    if tick == plan.max_ticks and stroke.last_miss_tick is none { break }

    Motor.wait_tick()
    if stroke.observe(plan, tick, Motor.read(), limit_at) is some(reason) {
      ending = reason
      break
    }
  }

  Motor.stop()
  (stroke, ending)
}

// Takes in one tick's reading, and returns why the motor has to stop, if it does.
fn Stroke.observe(
  edit self,
  plan: Plan,
  tick: Size,
  answer: Reading?,
  limit_at: pure fn(Angle) -> Milliamps,
) -> Ending? {
  // A miss changes nothing else, so the readings on either side of it count as two in a row.
  follows_miss = @has_just_missed(tick)
  reading = answer else {
    if follows_miss or not plan.allows_miss { return :fault(:no_reading) }
    @last_miss_tick = tick
    return none
  }

  ticks_passed = if follows_miss { 2 } else { 1 }
  change = plan.direction.offset(@angle, reading.angle).abs()
  if change > ticks_passed * max_steps_per_tick { return :fault(:sensor_jumped) }
  @may_have_jumped = @may_have_jumped or change > max_steps_per_tick

  // Progress is measured at the furthest angle, so a sensor that flickers isn't taken for movement.
  @angle = reading.angle
  gained = plan.direction.offset(@furthest, reading.angle)
  if gained > 0 {
    @furthest = reading.angle
    @last_step_tick = tick
  }

  steps = plan.direction.steps(plan.from, @furthest)
  if steps >= moved_steps { @has_moved = true }

  // Effort is a current that has lasted for two readings, so one spike from a brush isn't a jam.
  effort = min(reading.current, @last_current)
  if tick >= inrush_ticks { @last_current = reading.current }

  if plan.door.refusal(reading) is some(problem) { return :fault(problem) }
  if gained <= -turned_back_steps { return :fault(:turned_back) }
  if steps >= plan.max_steps { return :completed }
  if plan.enough_ticks is some(enough) and tick + 1 >= enough { return :completed }
  if effort > limit_at(@furthest) { return :resisted }
  if tick - @last_step_tick >= max_still_ticks { return :fault(:no_movement) }

  @efforts[@furthest] = max(@efforts[@furthest], effort)
  none
}

fn Stroke.has_just_missed(self, tick: Int) -> Bool {
  @last_miss_tick is some(missed) and missed + 1 == tick
}

pub fn DoorRule.refusal(self, reading: Reading) -> Problem? {
  match self {
    :must_be_shut => if reading.is_door_shut { none } else { :door_open }
    :must_be_open => if reading.is_door_shut { :door_shut } else { none }
    :either => none
  }
}

// Gives the lock back to the resident, whatever state the motor was left in.
pub fn let_go() {
  Motor.stop()
  Motor.release_clutch()
}

// Waits for the motor to come to rest, and for the thumb turn to spring back if it's free to.
pub fn settle() {
  claim Motor.wait_tick.calls.size == settle_ticks

  for _ in 0..settle_ticks { Motor.wait_tick() }
}

// Two of the readings were at least two steps apart, which is more than a flicker.
pub spec fn angle_changed() -> Bool {
  any Motor.read returned some(one) { was_read_far_from(one.angle) }
}

pub spec fn was_read_far_from(angle: Angle) -> Bool {
  any Motor.read returned some(other) { 2 <= other.angle -% angle <= 254 }
}

pub spec fn was_read_at(angle: Angle) -> Bool {
  any Motor.read returned some(seen) { seen.angle == angle }
}

// One of a stroke's readings is over four steps from the one before, or eight if that was missed.
spec fn has_jumped(from: Angle, reads: [CallOf<Motor.read>]) -> Bool {
  any at in 0..reads.size {
    most = if at > 0 and force.is_missed(reads[at - 1]) { 8 } else { 4 }
    reads[at].result is some(some(seen))
      and most < seen.angle -% angle_before(from, reads, at) < 256 - most
  }
}

spec fn angle_before(from: Angle, reads: [CallOf<Motor.read>], at: Int) -> Angle {
  if 1 <= at <= reads.size and reads[at - 1].result is some(some(seen)) { return seen.angle }
  if 2 <= at <= reads.size and reads[at - 2].result is some(some(seen)) { return seen.angle }
  from
}

// Whichever stroke saw the angle jump or stand still, that's the problem that's reported. If one
// saw each, it's the jump, which casts more doubt.
pub spec fn reports_doubt(problem: Problem?) -> Bool {
  every run returned outcome {
    match outcome.1 {
      :fault(:sensor_jumped) => problem is some(:sensor_jumped)
      :fault(:no_movement) => problem is some(:no_movement | :sensor_jumped)
      _ => true
    }
  }
}

pub spec fn has_seen_jump() -> Bool {
  any run returned outcome { outcome.1 is :fault(:sensor_jumped) }
}
