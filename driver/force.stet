// What it means not to force a jam, in terms of the calls to the motor. Only claims use this. Its
// numbers are written out again on purpose, so that a slip in the code's can't change them too.

import ../motor { Angle, Direction, Motor, Reading, tick_ms }
import ./profile { Limits, Profile, Push }

// If the motor is running, it answered at every tick, and its latest effort is at most this.
pub spec fn is_within(most: Int) -> Bool {
  after Motor.turn returned _ {
    Motor.stop called
      or (is_watched()
        and Motor.read never returned none
        and latest_effort(Motor.read.calls) <= most)
  }
}

// Like `is_within`, but the effort is judged by the profile, for its direction and its angle.
// One reading may be missed, and the one before it was judged at its own tick.
pub spec fn is_gentle(push: Push, learned: Profile, limits: Limits) -> Bool {
  after Motor.turn(direction) returned _ {
    Motor.stop called
      or (is_watched()
        and (Motor.read.calls.size == 0
          or ends_in_miss(Motor.read.calls)
          or (last Motor.read returned some(seen)
            and is_allowed(
              latest_effort(Motor.read.calls),
              seen.angle,
              direction,
              push,
              learned,
              limits,
            ))))
  }
}

// There was a reading at every tick, and the latest two weren't both missed.
pub spec fn is_watched() -> Bool {
  reads = Motor.read.calls
  reads.size == Motor.wait_tick.calls.size
    and not (reads.size >= 2 and is_missed(reads[reads.size - 2]) and ends_in_miss(reads))
}

pub spec fn has_missed_twice_running() -> Bool {
  reads = Motor.read.calls
  any at in 1..reads.size { is_missed(reads[at - 1]) and is_missed(reads[at]) }
}

pub spec fn is_missed(call: CallOf<Motor.read>) -> Bool { call.result is some(none) }

pub spec fn ends_in_miss(reads: [CallOf<Motor.read>]) -> Bool {
  reads.size > 0 and is_missed(reads[reads.size - 1])
}

// The current that has lasted for the latest reading of a start and the answered one before it.
pub spec fn latest_effort(reads: [CallOf<Motor.read>]) -> Int {
  if reads.size == 0 { return 0 }
  min(current_before(reads, reads.size - 1), current_of(reads[reads.size - 1]))
}

// The current of the reading before this one, or of the one before that if it was missed. A start's
// first three readings are inrush.
pub spec fn current_before(reads: [CallOf<Motor.read>], at: Int) -> Int {
  if not (4 <= at <= reads.size) { return 0 }
  answered = if is_missed(reads[at - 1]) { at - 2 } else { at - 1 }
  if answered < 3 { 0 } else { current_of(reads[answered]) }
}

spec fn current_of(call: CallOf<Motor.read>) -> Int {
  if call.result is some(some(seen)) { seen.current } else { 0 }
}

// The normal effort may be that of an angle up to a step behind, or three ahead: the sensor is
// coarse, and may have slipped back two steps from the furthest that it showed. Unlocking may use
// the effort that's normal for locking, from up to two steps behind. A firm unlock may use more
// than is normal, but only in unlocking, and not once the angle is at the end. A refit always may.
spec fn is_allowed(
  effort: Int,
  angle: Angle,
  direction: Direction,
  push: Push,
  learned: Profile,
  limits: Limits,
) -> Bool {
  is_locking = direction == learned.travel.locking
  normal = if is_locking { learned.locking } else { learned.unlocking }
  reserve = if is_locking { limits.max_current / 8 } else { 0 }
  sign = if direction is :clockwise { 1 } else { -1 }
  is_at_end = (sign * (angle - learned.travel.unlocked_at)).floor_mod(256) <= 3
  may_exceed_normal = push is :refitting or (push is :firm and not is_locking and not is_at_end)

  is_normal = any ahead in -2..=3 {
    near = (angle + sign * ahead).floor_mod(256)
    (ahead >= -1 and effort <= normal[near] * 5 / 4 + limits.margin)
      or (not is_locking and effort <= learned.locking[near] * 5 / 4 + limits.margin)
  }

  effort <= limits.max_current - reserve and (is_normal or may_exceed_normal)
}

// If the motor has run, it has had 20 ms to come to rest since it was last stopped.
pub spec fn has_come_to_rest() -> Bool {
  not Motor.turn called
    or (after Motor.stop returned _ { Motor.wait_tick.calls.size * tick_ms >= 20 })
}

// The motor never goes the same way twice running, and only its first or second start is toward
// the goal. So it pushes that way once, with at most a run-up before and a retreat after.
pub spec fn is_no_retry(direction: Direction, toward_goal: Direction) -> Bool {
  starts = Motor.turn.calls
  (starts.size == 0 or starts[starts.size - 1].args.direction != direction)
    and starts.size <= if direction == toward_goal { 1 } else { 2 }
}

// Some normal effort is at least this percentage of the most that its direction may use.
pub spec fn is_strained(percent: Int, learned: Profile, limits: Limits) -> Bool {
  any angle in 0..256 {
    learned.locking[angle] * 100 >= percent * (limits.max_current - limits.max_current / 8)
      or learned.unlocking[angle] * 100 >= percent * limits.max_current
  }
}
