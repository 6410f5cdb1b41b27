// Measures a lock. A motor can't tell the end of the travel from the frame or any other obstacle,
// so the door has to be open, and the bolt has to begin where a hand has fully thrown it.

import ../motor { Angle, Direction, Motor, Reading }
import ./force
import ./problem { Problem }
import ./profile { Limits, Profile, middle }
import ./stroke { DoorRule, Ending, Pass, Plan, Stroke }
import ./travel { Travel, overshoot_steps }

// A hand may leave the thumb turn this many steps from where the motor does.
const hand_slack_steps = 2

// A thrown bolt has to stop the motor within this many steps.
const max_wind_steps = hand_slack_steps + overshoot_steps + 1

// Enough to see a sensor flicker, if the end is on the boundary between two of its steps.
const rest_readings = 16

const max_pass_ticks = stroke.max_stroke_ticks + stroke.settle_ticks + rest_readings - 1

// Starts from where a hand threw the bolt, visits each end four times, and leaves the bolt
// withdrawn.
pub fn measure(locking: Direction, by_hand: Angle, limits: Limits) -> Profile {
  claim if succeeds { door_stayed_open() }
  claim before Motor.wait_tick { force.is_within(limits.max_current) }
  claim before Motor.turn { force.has_come_to_rest() }
  claim before Motor.turn {
    not Motor.turn called or Motor.wait_tick.calls.size >= stroke.settle_ticks
  }

  claim after Motor.engage_clutch returned _ { Motor.release_clutch called }
  claim after Motor.turn returned _ { Motor.stop called }
  claim Motor.turn called
  claim Motor.wait_tick.calls.size <= 8 * max_pass_ticks

  unlocking = locking.opposite()
  thrown = confirm_thrown(locking, by_hand, limits)
  in_1 = run_to_stop(unlocking, thrown, limits)
  out_1 = run_to_stop(locking, in_1.end, limits)
  prove Motor.wait_tick.calls.size <= 3 * max_pass_ticks
  in_2 = run_to_stop(unlocking, out_1.end, limits)
  out_2 = run_to_stop(locking, in_2.end, limits)
  prove Motor.wait_tick.calls.size <= 5 * max_pass_ticks
  in_3 = run_to_stop(unlocking, out_2.end, limits)
  out_3 = run_to_stop(locking, in_3.end, limits)
  prove Motor.wait_tick.calls.size <= 7 * max_pass_ticks
  in_4 = run_to_stop(unlocking, out_3.end, limits)

  locked_at = agreed_end(thrown, out_1.end, out_2.end) else fail Problem.ends_differ
  unlocked_at = agreed_end(in_1.end, in_2.end, in_3.end) else fail Problem.ends_differ
  if not (is_near(locked_at, out_3.end) and is_near(unlocked_at, in_4.end)) {
    fail Problem.ends_differ
  }

  // Noise can put the ends of a lock that doesn't turn at all the wrong way round.
  if locking.offset(unlocked_at, locked_at).abs() < travel.min_steps {
    fail Problem.travel_too_short
  }

  if locking.steps(unlocked_at, locked_at) > travel.max_steps { fail Problem.travel_too_long }

  ends = Travel { locking, unlocked_at, locked_at }
  a = round_trip(ends, out_1, in_2)
  b = round_trip(ends, out_2, in_3)
  c = round_trip(ends, out_3, in_4)
  learned = Profile.new(
    ends,
    middle(a.locking, b.locking, c.locking),
    middle(a.unlocking, b.unlocking, c.unlocking),
  )

  // Such a lock would always jam, and what passed for its end may only be a stiffer stretch.
  if not learned.is_within(limits) { fail Problem.too_stiff }
  learned
}

fn round_trip(ends: Travel, out: Pass, back: Pass) -> Profile {
  Profile.from_measured(ends, out.efforts, back.efforts) else fail Problem.too_fast
}

// Checks that the bolt goes no further in the direction that's said to lock it, and returns
// where it rests.
fn confirm_thrown(locking: Direction, by_hand: Angle, limits: Limits) -> Angle {
  claim if succeeds { door_stayed_open() }
  claim Motor.wait_tick.calls.size <= if succeeds { max_pass_ticks } else { 2 * max_pass_ticks }

  (_, ending) = run_once(locking, by_hand, max_wind_steps, limits)
  if ending is :fault(problem) { fail problem }

  end = resting_angle(locking)
  if locking.offset(by_hand, end) <= hand_slack_steps {
    if ending is not :resisted { fail Problem.too_springy }
    return end
  }

  // The bolt goes back further than it came, if it can. Otherwise tries with the wrong direction
  // would walk it to the withdrawn end, and the next one would take that for the locked end.
  _ = run_once(locking.opposite(), end, 2 * max_wind_steps, limits)
  fail Problem.not_thrown
}

fn run_to_stop(direction: Direction, from: Angle, limits: Limits) -> Pass {
  claim if succeeds { door_stayed_open() }
  claim Motor.wait_tick.calls.size <= max_pass_ticks
  claim before Motor.wait_tick { force.is_within(limits.max_current) }
  claim after Motor.engage_clutch returned _ { Motor.release_clutch called }
  claim after Motor.turn returned _ { Motor.stop called }
  claim Motor.turn.calls.size == 1 and Motor.stop called and Motor.release_clutch called
  claim if succeeds { force.has_come_to_rest() }

  // A stop that's met at full speed is wound up further than in `confirm_thrown`.
  (pass, ending) = run_once(direction, from, travel.max_steps + 2 * max_wind_steps, limits)
  match ending {
    :resisted => Pass { end: resting_angle(direction), efforts: pass.efforts }
    :completed => fail Problem.travel_too_long
    :fault(problem) => fail problem
  }
}

fn run_once(direction: Direction, from: Angle, max_steps: Int, limits: Limits) -> (Stroke, Ending) {
  require max_steps <= stroke.max_stroke_steps
  claim before Motor.wait_tick { force.is_within(limits.max_current) }
  claim Motor.wait_tick.calls.size <= stroke.max_stroke_ticks

  Motor.engage_clutch()
  plan = Plan { direction, from, max_steps, door: :must_be_open, allows_miss: false }
  outcome = stroke.run(plan, _ => limits.max_current)
  stroke.let_go()
  outcome
}

// Returns the least far that the sensor reads, once the thumb turn has sprung back from a stop.
fn resting_angle(direction: Direction) -> Angle {
  claim if succeeds { door_stayed_open() }
  claim Motor.wait_tick.calls.size <= stroke.settle_ticks + rest_readings - 1

  stroke.settle()
  var nearest = read_open_door().angle
  for _ in 1..rest_readings {
    Motor.wait_tick()
    angle = read_open_door().angle
    if direction.offset(nearest, angle) < 0 { nearest = angle }
  }

  nearest
}

pub fn read_open_door() -> Reading {
  reading = Motor.read() else fail Problem.no_reading
  if DoorRule.must_be_open.refusal(reading) is some(problem) { fail problem }
  reading
}

pub spec fn door_stayed_open() -> Bool {
  every Motor.read returned answer { answer is some(seen) and not seen.is_door_shut }
}

// Two visits have to agree exactly, and the other has to be within a step of them.
fn agreed_end(a: Angle, b: Angle, c: Angle) -> Angle? {
  if a != b and a != c and b != c { return none }
  end = if a == b { a } else { c }
  if [a, b, c].all(visit => is_near(end, visit)) { end } else { none }
}

fn is_near(end: Angle, visit: Angle) -> Bool { Direction.clockwise.offset(end, visit).abs() <= 1 }
