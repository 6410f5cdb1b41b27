// What makes a lock a retry, and how a retry keeps the bolt near its first jam.
//
// A lock is a retry if an earlier one jammed, the motor has run only for retries since then, none
// of those succeeded, and the bolt is still where the last try left it.

import ../motor { Angle }
import ./problem { Problem }
import ./stroke { inrush_ticks }
import ./travel { End, Travel }

// A bolt that's further than this from where it was left has been turned by hand.
const flicker_steps = 1

// Where a lock's first jam left the bolt, and where the latest try since then did.
pub type Jam { first_left_at: Angle, last_left_at: Angle }

// Remembers a jam for as long as it can be retried. It has to be told whenever the motor runs.
pub type Retries { jam: Jam? }

pub fn Retries.new() -> Retries { Retries { jam: none } }

// A lock or an unlock is about to move the bolt. Returns the jam that it retries, if any.
pub fn Retries.begin(edit self, goal: End, from: Angle, ends: Travel) -> Jam? {
  is_retry = goal is :locked
    and @jam is some(jam)
    and ends.locking.offset(jam.last_left_at, from).abs() <= flicker_steps
  if not is_retry { @forget() }
  @jam
}

// A lock has ended, with the motor stopping at this angle.
pub fn Retries.end_lock(edit self, problem: Problem?, left_at: Angle) {
  @jam = match @jam {
    some(jam) if problem is not none => Jam { ..jam, last_left_at: left_at }
    none if problem is some(:jammed) => Jam { first_left_at: left_at, last_left_at: left_at }
    _ => none
  }
}

// The motor is about to run for something other than a retry.
pub fn Retries.forget(edit self) { @jam = none }

// How far an angle is beyond where the first jam left the bolt. A retry that jams gives back just
// this much, since any fixed distance would work the bolt one way or the other.
pub fn Jam.steps_gained(self, angle: Angle, ends: Travel) -> Int {
  ends.locking.offset(@first_left_at, angle)
}

// The inrush hides a jam, and could carry a fast motor through one that's just ahead. So a retry
// first goes back for a tick longer than the inrush lasts. It takes a tick less for each step that
// the bolt has lost since the first jam, or these run-ups could work the door open.
pub fn Jam.run_up_ticks(self, from: Angle, ends: Travel) -> Size {
  steps_lost = ends.locking.offset(from, @first_left_at)
  inrush_ticks + 1 - steps_lost.clamp(0, inrush_ticks)
}
