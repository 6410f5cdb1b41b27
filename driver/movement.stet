// Moves the bolt to one of its ends, comparing the effort with the profile all the way.

part run_up

import ../motor { Angle, Direction, Motor, Reading }
import ./doubt { Doubt }
import ./force
import ./problem { Problem }
import ./profile { Limits, Profile, Push }
import ./retry { Jam, Retries }
import ./stroke { DoorRule, Efforts, Ending, Plan, Stroke }
import ./travel { End, Travel, overshoot_steps }

// The first step or so only unwinds the twist. The rest takes the bolt off whatever it met.
const back_off_steps = 3

// The time limit for a stroke away from the goal, whether it's a run-up or backing off.
const max_away_ticks = 50

// The most that these can take, with the tick that's allowed for a missed reading.
const most_drive_ticks = stroke.max_stroke_ticks + 1
const most_away_ticks = stroke.settle_ticks + max_away_ticks + 1
const most_arrival_ticks = most_drive_ticks + stroke.settle_ticks + 1

// How many steps the bolt had to go, and the effort that it took.
pub data Arrival { distance: Int, is_from_other_end: Bool, efforts: Efforts }

// `stuck` is like `stopped`, but the angle was never seen to move, so the sensor may be frozen.
pub type Outcome = arrived(Arrival) | refused(Problem) | stopped(Problem) | stuck(Problem)

// The end that the motor last turned away from, and the angle at which it stopped.
pub data LastTurn { away_from: End, angle: Angle }

// `was_interrupted` says that the door, the sensors or the time limit ended the stroke toward the
// goal. A snag or a hand may be behind any other ending, whatever the outcome is called.
pub data Drive { outcome: Outcome, last_turn: LastTurn? = none, was_interrupted: Bool = false }

pub fn Drive.refused(problem: Problem) -> Drive { Drive { outcome: :refused(problem) } }

// One stroke of a movement.
data Leg { away_from: End, run: Stroke, ending: Ending }

// Ends the movement, with this stroke as its last.
fn Leg.end_with(self, outcome: Outcome) -> Drive {
  Drive { outcome, last_turn: LastTurn { away_from: @away_from, angle: @run.angle } }
}

// Returns the doubt that's left after this outcome, given the doubt before it.
pub fn Outcome.doubt_after(self, doubt: Doubt) -> Doubt {
  match self {
    // A sensor that has shifted can show one end at rest, but never both.
    :arrived(arrival) if doubt is :may_have_shifted and not arrival.is_from_other_end => doubt
    :arrived(_) => :trusted
    :refused(problem) | :stopped(problem) => doubt.raised_to(problem.doubt())
    :stuck(problem) => doubt.raised_to(problem.doubt()).raised_to(:may_be_frozen)
  }
}

// This may leave the clutch engaged, so the caller has to let go afterward.
pub fn move_to(
  goal: End,
  push: Push,
  learned: Profile,
  limits: Limits,
  edit retries: Retries,
) -> Drive {
  proved require push is not :firm or goal is :unlocked
  claim before Motor.wait_tick { force.is_gentle(push, learned, limits) }
  claim before Motor.turn { force.has_come_to_rest() }
  claim before Motor.turn { last Motor.read returned some(_) }
  claim if result.outcome is :refused(:no_reading) | :stopped(:no_reading) | :stuck(:no_reading) {
    force.has_missed_twice_running()
  }

  claim before Motor.turn(direction) {
    force.is_no_retry(direction, learned.travel.direction_to(goal))
  }

  claim if result.outcome is :stopped(:jammed) | :stuck(:jammed) { has_backed_off() }
  claim if result.outcome is :refused(problem) {
    problem is :no_reading | :door_open | :out_of_range
  }

  claim if result.outcome is :stopped(problem) | :stuck(problem) {
    problem is not (:unconfirmed | :sensor_in_doubt)
  }

  claim stroke.reports_doubt(
    if result.outcome is :stopped(problem) | :stuck(problem) { problem } else { none }
  )
  claim after Motor.turn returned _ { Motor.stop called }
  claim not Motor.turn called
    or result.outcome.doubt_after(:trusted) is not :trusted
    or stroke.angle_changed()
  claim if result.outcome is :arrived(arrival) and arrival.is_from_other_end {
    any Motor.read returned some(seen) { learned.travel.is_at(goal.opposite(), seen.angle) }
  }

  claim result.record_matches_motor(learned.travel)
  claim if result.outcome is :arrived(_) { result.last_turn?.away_from == goal.opposite() }
  claim if result.outcome is :stopped(:no_movement) | :stuck(:no_movement) {
    has_turned(learned.travel.direction_to(goal))
  }

  claim Motor.wait_tick.calls.size <= 1 + most_drive_ticks + 2 * most_away_ticks
  claim if result.outcome is :arrived(_) {
    Motor.wait_tick.calls.size <= 1 + most_away_ticks + most_arrival_ticks
  }

  start = read_at_rest() else return Drive.refused(:no_reading)
  if door_rule(goal, push).refusal(start) is some(problem) { return Drive.refused(problem) }
  if learned.travel.steps_to(goal, start.angle) is none { return Drive.refused(:out_of_range) }

  retried = retries.begin(goal, start.angle, learned.travel)
  move_from(start.angle, goal, push, learned, limits, must_test_sensor: true, retried: retried)
}

// Like `move_to`, from where the bolt was just seen. It has to test the sensor unless this call
// has already seen that follow the motor. `retried` is the jam that it retries, if any.
pub fn move_from(
  from: Angle,
  goal: End,
  push: Push,
  learned: Profile,
  limits: Limits,
  must_test_sensor: Bool,
  retried: Jam? = none,
) -> Drive {
  proved require push is not :firm or goal is :unlocked
  proved require retried is none or goal is :locked
  claim before Motor.wait_tick { force.is_gentle(push, learned, limits) }
  claim if result.outcome is :stopped(:jammed) | :stuck(:jammed) { has_backed_off() }
  claim if result.outcome is :stopped(:no_reading) | :stuck(:no_reading) {
    force.has_missed_twice_running()
  }

  claim if result.outcome is :stopped(:sensor_jumped) | :stuck(:sensor_jumped) {
    stroke.has_seen_jump()
  }

  claim result.outcome is not :refused(_)
  claim if result.outcome is :stopped(problem) | :stuck(problem) {
    problem is not (:unconfirmed | :sensor_in_doubt | :not_learned | :not_unlocked | :not_jammed)
  }

  claim if result.outcome is :arrived(arrival) and arrival.is_from_other_end {
    learned.travel.is_at(goal.opposite(), from)
      or any Motor.read returned some(seen) { learned.travel.is_at(goal.opposite(), seen.angle) }
  }

  claim not must_test_sensor
    or result.outcome.doubt_after(:trusted) is not :trusted
    or stroke.was_read_far_from(from)
    or stroke.angle_changed()
  claim result.record_matches_motor(learned.travel)
  claim if result.outcome is :arrived(_) { result.last_turn?.away_from == goal.opposite() }
  claim if result.outcome is :stopped(:no_movement) | :stuck(:no_movement) {
    has_turned(learned.travel.direction_to(goal))
  }

  claim Motor.wait_tick.calls.size <= most_drive_ticks + 2 * most_away_ticks
  claim if result.outcome is :arrived(_) {
    Motor.wait_tick.calls.size <= most_away_ticks + most_arrival_ticks
  }

  distance = learned.travel.steps_to(goal, from)
    else return Drive { outcome: :stopped(:out_of_range) }

  Motor.engage_clutch()
  run_up = choose_run_up(from, distance, learned.travel, must_test_sensor, retried)
    else return drive_home(goal, push, from, learned, limits, retried)

  away = run_away(goal, from, learned, limits, run_up.max_steps, run_up.enough_ticks)
  stroke.settle()
  match away.ending {
    :completed => drive_home(goal, push, away.run.furthest, learned, limits, retried).after(away)

    // The run-up was heading for the other end, so backing off from what it met is toward the goal.
    :resisted => back_off(goal.opposite(), away.run, learned, limits)
    :fault(:no_movement) => undo_unseen(away, goal, push, distance, learned, limits)
    :fault(problem) => away.end_with(failed(problem, away.run.has_moved))
  }
}

// Makes one pass of a refit, from where the bolt was just seen at the other end, so it needs no
// run-up. The caller has to let go afterward.
pub fn pass_to(goal: End, from: Angle, learned: Profile, limits: Limits) -> Drive {
  proved require learned.travel.is_at(goal.opposite(), from)
  claim result.outcome.doubt_after(:trusted) is not :trusted
    or stroke.was_read_far_from(from)
    or stroke.angle_changed()

  Motor.engage_clutch()
  drive_home(goal, :refitting, from, learned, limits)
}

// Returns none only if two readings in a row are missed.
pub fn read_at_rest() -> Reading? {
  if Motor.read() is some(reading) { return reading }
  Motor.wait_tick()
  Motor.read()
}

// Drives until the bolt meets something, which is its stop if that's at the end and a jam if not.
// Stopping as soon as the sensor showed the end would leave the bolt up to a step short.
fn drive_home(
  goal: End,
  push: Push,
  from: Angle,
  learned: Profile,
  limits: Limits,
  retried: Jam? = none,
) -> Drive {
  proved require push is not :firm or goal is :unlocked
  claim before Motor.wait_tick { force.is_gentle(push, learned, limits) }
  claim result.record_matches_motor(learned.travel)
  claim if result.outcome is :arrived(_) { result.last_turn?.away_from == goal.opposite() }
  claim result.outcome is :stopped(:out_of_range) or has_turned(learned.travel.direction_to(goal))
  claim result.outcome is :stopped(:out_of_range) or result.last_turn is not none
  claim if result.outcome is :stopped(problem) | :stuck(problem) {
    problem is not (:unconfirmed | :sensor_in_doubt | :not_learned | :not_unlocked | :not_jammed)
  }

  claim result.outcome is not :refused(_)
  claim result.outcome.doubt_after(:trusted) is not :trusted
    or stroke.was_read_far_from(from)
    or stroke.angle_changed()
    or (learned.travel.steps_to(goal, from) is some(steps) and steps < 2)
  claim Motor.wait_tick.calls.size <= most_drive_ticks + most_away_ticks
  claim if result.outcome is :arrived(_) { Motor.wait_tick.calls.size <= most_arrival_ticks }
  claim if result.outcome is :stopped(:jammed) | :stuck(:jammed) { has_backed_off() }

  distance = learned.travel.steps_to(goal, from)
    else return Drive { outcome: :stopped(:out_of_range) }
  home = run_toward(goal, push, from, distance, learned, limits)
  Leg { run, ending, .. } = home

  // If a miss hid a jump, the angle that it started from may have been a frozen one.
  is_from_other_end = learned.travel.is_at(goal.opposite(), from) and not run.may_have_jumped
  arrival = Arrival { distance, is_from_other_end, efforts: run.efforts }
  outcome: Outcome = match ending {
    :resisted if learned.travel.is_at(goal, run.furthest) => :arrived(arrival)
    :resisted => {
      stroke.settle()
      return back_off(goal, run, learned, limits, retried)
    }
    :completed => match spring_back_to(goal, learned.travel) {
      none => :stopped(:out_of_range)
      some(rest) if push is :refitting and not rest.is_door_shut => :stopped(:door_open)
      some(_) => :arrived(arrival)
    }
    :fault(problem) => failed(problem, run.has_moved)
  }

  was_interrupted = ending is :fault(:door_open | :no_reading | :sensor_jumped | :too_slow)
  Drive { ..home.end_with(outcome), was_interrupted }
}

// Makes one stroke toward a goal that's this many steps away.
fn run_toward(
  goal: End,
  push: Push,
  from: Angle,
  distance: Int,
  learned: Profile,
  limits: Limits,
) -> Leg {
  proved require push is not :firm or goal is :unlocked
  proved require distance <= travel.max_steps + overshoot_steps
  claim before Motor.wait_tick { force.is_gentle(push, learned, limits) }
  claim Motor.wait_tick.calls.size <= most_drive_ticks
  claim last Motor.turn(way) returned _ and way != learned.travel.direction_to(goal.opposite())
  claim has_turned(learned.travel.direction_to(goal))

  plan = Plan {
    direction: learned.travel.direction_to(goal),
    from,
    max_steps: distance + overshoot_steps + 1,
    door: door_rule(goal, push),
  }

  (run, ending) = stroke.run(plan, angle => learned.limit_for_push(push, goal, angle, limits))
  Leg { away_from: goal.opposite(), run, ending }
}

// Makes one stroke away from the goal, with the ordinary limits. With no steps to go, it still
// eases off for a tick.
fn run_away(
  goal: End,
  from: Angle,
  learned: Profile,
  limits: Limits,
  max_steps: Int,
  enough_ticks: Size? = none,
) -> Leg {
  proved require max_steps <= stroke.max_stroke_steps
  claim before Motor.wait_tick { force.is_gentle(:ordinary, learned, limits) }
  claim Motor.wait_tick.calls.size <= max_away_ticks + 1
  claim last Motor.turn(way) returned _ and way != learned.travel.direction_to(goal)

  direction = learned.travel.direction_to(goal.opposite())
  plan = Plan { direction, from, max_steps, max_ticks: max_away_ticks, enough_ticks }
  (run, ending) = stroke.run(plan, angle => learned.ordinary_limit(goal.opposite(), angle, limits))
  Leg { away_from: goal, run, ending }
}

// A fast motor can wind a springy stop up past the overshoot before two readings have shown it. So
// this lets go, and looks where the thumb turn rests. If the sensor had shifted, it stays out
// there. It has to come back to within a flicker of the end, since a flicker alone could bring it
// back inside the overshoot. Returns the reading if it has.
fn spring_back_to(goal: End, ends: Travel) -> Reading? {
  stroke.let_go()
  stroke.settle()
  rest = try read_at_rest()
  if ends.steps_to(goal, rest.angle) is some(steps) and steps.abs() <= 1 { rest } else { none }
}

// Backs off from the jam that ended a stroke toward `goal`.
fn back_off(
  goal: End,
  jammed: Stroke,
  learned: Profile,
  limits: Limits,
  retried: Jam? = none,
) -> Drive {
  gained = retried?.steps_gained(jammed.furthest, learned.travel)
  retreat = run_away(goal, jammed.furthest, learned, limits, gained else back_off_steps)
  has_moved = jammed.has_moved or retreat.run.has_moved
  outcome = match retreat.ending {
    :fault(problem) if problem.casts_doubt() => failed(problem, has_moved)
    _ => failed(:jammed, has_moved)
  }

  retreat.end_with(outcome)
}

fn failed(problem: Problem, has_moved: Bool) -> Outcome {
  if has_moved { :stopped(problem) } else { :stuck(problem) }
}

// A worker may push the door open as soon as the bolt is clear, so unlocking carries on. A refit's
// pass doesn't, since an open door wouldn't rub.
fn door_rule(goal: End, push: Push) -> DoorRule {
  if goal is :locked or push is :refitting { :must_be_shut } else { :either }
}

// The last stroke but one was resisted, so the last, which goes the other way, backed off from it.
pub spec fn has_backed_off() -> Bool {
  strokes = stroke.run.calls
  strokes.size >= 2 and strokes[strokes.size - 2].result is some((_, :resisted))
}

// A movement's only stroke ended for a reason that has nothing to do with the bolt's path.
pub spec fn was_interrupted() -> Bool {
  strokes = stroke.run.calls
  strokes.size == 1
    and strokes[0].result is some((_, :fault(problem)))
    and problem is :door_open | :no_reading | :sensor_jumped | :too_slow
}

// `last_turn` is the motor's latest start. It's left out only if there was none, or if the angle is
// in doubt anyway.
pub spec fn Drive.record_matches_motor(self, ends: Travel) -> Bool {
  if @last_turn is some(turn) {
    last Motor.turn(direction) returned _ and direction != ends.direction_to(turn.away_from)
  } else {
    not Motor.turn called or @outcome is :stopped(:out_of_range)
  }
}

pub spec fn has_turned(toward: Direction) -> Bool {
  any Motor.turn(direction) returned _ { direction == toward }
}
