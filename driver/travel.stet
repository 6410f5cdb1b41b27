// Where the bolt's two ends are, and which way it moves between them.

import ../motor { Angle, Direction }

// An eighth of a turn. The sensor is too coarse to follow less.
pub const min_steps = 8

// Three and a half turns. With more, the sensor would wrap around to near the other end.
pub const max_steps = 224

// An end is learned at rest, and the motor can wind the thumb turn up past it by this many steps.
// There's no such allowance on the near side, where the frame could be what stopped the bolt.
pub const overshoot_steps = 3

pub type End = locked | unlocked

pub data Travel { locking: Direction, unlocked_at: Angle, locked_at: Angle }
  where min_steps <= locking.steps(unlocked_at, locked_at) <= max_steps

pub fn End.opposite(self) -> End {
  if self is :locked { :unlocked } else { :locked }
}

pub fn Travel.steps(self) -> Int { @locking.steps(@unlocked_at, @locked_at) }

pub fn Travel.angle_of(self, end: End) -> Angle {
  if end is :locked { @locked_at } else { @unlocked_at }
}

pub fn Travel.direction_to(self, end: End) -> Direction {
  if end is :locked { @locking } else { @locking.opposite() }
}

pub fn Travel.is_at(self, end: End, angle: Angle) -> Bool {
  @direction_to(end).steps(@angle_of(end), angle) <= overshoot_steps
}

// Returns how far an angle is from an end, which is negative if it's past that end, or none if the
// bolt can't be at that angle at all.
pub fn Travel.steps_to(self, end: End, angle: Angle) -> Int? {
  direction = @direction_to(end)
  limit = direction.advance(@angle_of(end), overshoot_steps)
  steps = direction.steps(angle, limit) - overshoot_steps
  if steps <= @steps() + overshoot_steps { steps } else { none }
}
