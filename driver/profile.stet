// What the driver has learned about a lock: its travel, and the normal effort at each angle.

import ../motor { Angle, Milliamps }
import ./stroke { Efforts }
import ./travel { End, Travel, overshoot_steps }

// These depend on the motor. The defaults suit the simulated one.
pub data Limits {
  // No effort above this is kept up, whatever has been learned. Learning finds an end by reaching
  // it, so it has to be below what the motor draws when it stalls on a tired battery.
  max_current: Milliamps = 900,

  // A jam is an effort that's more than a quarter above normal, by more than this.
  margin: Milliamps = 150,
}

pub data Profile { travel: Travel, locking: Efforts, unlocking: Efforts }

// Makes a profile from measured efforts, or returns none if a direction has no measurements.
pub fn Profile.from_measured(travel: Travel, locking: Efforts, unlocking: Efforts) -> Profile? {
  Profile {
    travel,
    locking: try fill_gaps(travel, :locked, locking),
    unlocking: try fill_gaps(travel, :unlocked, unlocking),
  }
}

// Returns the most effort that isn't a jam. The sensor is coarse, so a stiff spot may show up a
// step early or late, and the neighboring angles count too.
pub fn Profile.limit_at(self, goal: End, angle: Angle, limits: Limits) -> Milliamps {
  efforts = if goal is :locked { @locking } else { @unlocking }
  normal = Int(max(efforts[angle], max(efforts[angle -% 1], efforts[angle +% 1])))
  u16(min(normal + normal / 4 + limits.margin, Int(limits.max_current)))
}

// Some angles have no measurement, because the inrush hid them or the motor passed them between
// readings. Each takes that of the next angle toward the goal. What was measured at the goal itself
// is the motor pressing on the stop, so the last measurement before it is used there.
fn fill_gaps(travel: Travel, goal: End, measured: Efforts) -> Efforts? {
  direction = travel.direction_to(goal)
  end = travel.angle_of(goal)

  var effort: Milliamps = 0
  for before in reverse 1..=travel.steps() {
    angle = direction.advance(end, -before)
    if measured[angle] > 0 { effort = measured[angle] }
  }

  if effort == 0 { return none }

  var efforts: Efforts = [0; 256]
  for before in -overshoot_steps..=travel.steps() + overshoot_steps {
    angle = direction.advance(end, -before)
    if before > 0 and measured[angle] > 0 { effort = measured[angle] }
    efforts[angle] = effort
  }

  efforts
}
