// What the driver has learned about a lock: its travel, and the normal effort at each angle.

import ../motor { Angle, Milliamps }
import ./stroke { Efforts }
import ./travel { End, Travel, overshoot_steps }

// These depend on the motor. The defaults suit the simulated one.
pub data Limits {
  // No effort above this is kept up, whatever has been learned. Learning finds an end by reaching
  // it, so it has to be below what the motor draws when it stalls on a tired battery.
  max_current: Milliamps = 900,

  // A jam is an effort that's more than a quarter above normal, by more than this.
  margin: Milliamps = 150,
}

// How hard a movement may push. A firm one is an unlock, or a refit putting the bolt back.
pub type Push = ordinary | firm | refitting

// A helping hand makes a movement light. If that were soon learned as normal on a door that has
// swollen, the next movement without help would be a jam. Jams teach nothing, so every later one
// would be too.
const max_drop: Milliamps = 2

// `locking` and `unlocking` are the normal efforts. They never fall below what learning measured,
// so no amount of help makes the lock's own effort a jam.
pub type Profile {
  pub readonly travel: Travel,
  pub readonly locking: Efforts,
  pub readonly unlocking: Efforts,
  pub readonly learned_locking: Efforts,
  pub readonly learned_unlocking: Efforts,
}
  claim every angle in 0..256 {
    @locking[angle] >= @learned_locking[angle] and @unlocking[angle] >= @learned_unlocking[angle]
  }

// Makes the profile of a lock that has just been learned.
pub fn Profile.new(travel: Travel, locking: Efforts, unlocking: Efforts) -> Profile {
  Profile { travel, locking, unlocking, learned_locking: locking, learned_unlocking: unlocking }
}

// Returns this profile with other normal efforts, or none if any is below the learned one.
pub fn Profile.with_normal(self, locking: Efforts, unlocking: Efforts) -> Profile? {
  for angle in 0..256 {
    if locking[angle] < @learned_locking[angle] { return none }
    if unlocking[angle] < @learned_unlocking[angle] { return none }
  }

  Profile { ..self, locking, unlocking }
}

// Makes a profile from measured efforts, or returns none if a direction has no measurements.
pub fn Profile.from_measured(travel: Travel, locking: Efforts, unlocking: Efforts) -> Profile? {
  Profile.new(
    travel,
    try fill_gaps(travel, :locked, locking),
    try fill_gaps(travel, :unlocked, unlocking),
  )
}

fn Profile.normal_toward(self, goal: End) -> edit Efforts {
  if goal is :locked { @locking } else { @unlocking }
}

fn Profile.learned_toward(self, goal: End) -> Efforts {
  if goal is :locked { @learned_locking } else { @learned_unlocking }
}

// Returns the most effort that isn't a jam in an ordinary movement.
pub fn Profile.ordinary_limit(self, goal: End, angle: Angle, limits: Limits) -> Milliamps {
  claim result <= limits.max_current

  var normal = highest_near(@locking, angle)
  if goal is :unlocked {
    // If a hand does all the unlocking, only the locking effort follows a door that swells. An
    // effort takes two readings, so locking records the start of a stiff stretch a step late.
    late = @locking[@travel.locking.advance(angle, 2)]
    normal = max(max(normal, late), highest_near(@unlocking, angle))
  }

  u16(min(normal + normal / 4 + limits.margin, Int(ceiling(goal, limits))))
}

// Returns the most effort that isn't a jam for this push, which may be above the ordinary limit.
pub fn Profile.limit_for_push(
  self,
  push: Push,
  goal: End,
  angle: Angle,
  limits: Limits,
) -> Milliamps {
  if push is :refitting { return ceiling(goal, limits) }

  // A firm unlock eases off at the end, since a tired battery may never reach the ceiling.
  is_on_its_way = @travel.steps_to(goal, angle) is some(steps) and steps > 0
  if push is :firm and is_on_its_way { return ceiling(goal, limits) }
  @ordinary_limit(goal, angle, limits)
}

// Whether the motor may use the normal effort at every angle, with a little to spare for noise.
pub fn Profile.is_within(self, limits: Limits) -> Bool {
  spare = limits.max_current / 24
  @locking.all(effort => effort <= ceiling(:locked, limits) - spare)
    and @unlocking.all(effort => effort <= ceiling(:unlocked, limits) - spare)
}

// How much of the motor's force the normal effort takes, as a percentage, in the worse direction.
pub fn Profile.strain(self, limits: Limits) -> Int {
  max(
    percent_used(@locking, ceiling(:locked, limits)),
    percent_used(@unlocking, ceiling(:unlocked, limits)),
  )
}

fn percent_used(efforts: Efforts, most: Milliamps) -> Int {
  claim 0 <= result <= 100
  claim any angle in 0..256 { efforts[angle] * 100 >= result * most }
  claim result == 100 or every angle in 0..256 { efforts[angle] * 100 < (result + 1) * most }

  highest: Int = efforts.max() else panic("there's an effort for each angle")
  if highest >= most { 100 } else { highest * 100 / most }
}

// Locking keeps some force in reserve, so that the motor doesn't lock a door it can't unlock.
fn ceiling(goal: End, limits: Limits) -> Milliamps {
  limits.max_current - if goal is :locked { limits.max_current / 8 } else { 0 }
}

// The sensor is coarse, so a stiff spot may show up a step early or late.
fn highest_near(efforts: Efforts, angle: Angle) -> Int {
  max(efforts[angle], max(efforts[angle -% 1], efforts[angle +% 1]))
}

// Whatever has been learned, an effort that the motor would use to lock a door is one that it would
// use to unlock it.
pub proof fn unlocks_as_hard_as_it_locks(profile: Profile, angle: Angle, limits: Limits) {
  claim profile.ordinary_limit(:unlocked, angle, limits)
    >= profile.ordinary_limit(:locked, angle, limits)
}

// Whatever has happened since, an effort that wasn't a jam straight after learning isn't one now.
pub proof fn allows_what_it_learned(profile: Profile, goal: End, angle: Angle, limits: Limits) {
  claim profile.ordinary_limit(goal, angle, limits)
    >= profile.as_learned().ordinary_limit(goal, angle, limits)
}

pub spec fn Profile.as_learned(self) -> Profile {
  Profile.new(@travel, @learned_locking, @learned_unlocking)
}

// Moves the normal effort toward that of a movement that reached its goal, so that the profile
// follows wear and weather. The ends never change.
pub fn Profile.adapt(edit self, goal: End, steps_moved: Int, measured: Efforts) {
  claim @as_learned() == (old self).as_learned()

  // The angles that the inrush hid have to keep up too, since a slower start would measure them.
  filled = fill_gaps(@travel, goal, measured) else return
  direction = @travel.direction_to(goal)
  end = @travel.angle_of(goal)
  furthest_back = min(steps_moved, @travel.steps()) + overshoot_steps

  learned = @learned_toward(goal)
  edit efforts = @normal_toward(goal)
  for before in -overshoot_steps..=furthest_back {
    angle = direction.advance(end, -before)
    efforts[angle] = max(adapted(efforts[angle], filled[angle]), learned[angle])
  }
}

fn adapted(normal: Milliamps, measured: Milliamps) -> Milliamps {
  if measured > normal { return normal + (measured - normal) / 4 }
  normal - min(normal - measured, max_drop)
}

// Returns this profile with the normal efforts that three passes each way measured.
pub fn Profile.refitted(self, throws: [Efforts; 3], withdrawals: [Efforts; 3]) -> Profile {
  claim result.as_learned() == @as_learned()

  Profile {
    ..self,
    locking: @normal_from(:locked, throws),
    unlocking: @normal_from(:unlocked, withdrawals),
  }
}

fn Profile.normal_from(self, goal: End, passes: [Efforts; 3]) -> Efforts {
  normal = @normal_toward(goal)
  learned = @learned_toward(goal)

  // A fast motor on a short lock can finish a pass within its inrush, which teaches nothing.
  var efforts = middle(
    fill_gaps(@travel, goal, passes[0]) else normal,
    fill_gaps(@travel, goal, passes[1]) else normal,
    fill_gaps(@travel, goal, passes[2]) else normal,
  )

  for angle in 0..256 { efforts[angle] = max(efforts[angle], learned[angle]) }
  efforts
}

// Takes the middle effort at each angle, so that neither drag nor help on one pass is learned.
pub fn middle(a: Efforts, b: Efforts, c: Efforts) -> Efforts {
  var efforts = a
  for angle in 0..256 {
    efforts[angle] = a[angle].clamp(min(b[angle], c[angle]), max(b[angle], c[angle]))
  }

  efforts
}

// Some angles have no measurement, because the inrush hid them or the motor passed them between
// readings. Each takes that of the next angle toward the goal. What was measured at the goal itself
// is the motor pressing on the stop, so the last measurement before it is used there.
fn fill_gaps(travel: Travel, goal: End, measured: Efforts) -> Efforts? {
  direction = travel.direction_to(goal)
  end = travel.angle_of(goal)

  var effort: Milliamps = 0
  for before in reverse 1..=travel.steps() {
    angle = direction.advance(end, -before)
    if measured[angle] > 0 { effort = measured[angle] }
  }

  if effort == 0 { return none }

  var efforts: Efforts = [0; 256]
  for before in -overshoot_steps..=travel.steps() + overshoot_steps {
    angle = direction.advance(end, -before)
    if before > 0 and measured[angle] > 0 { effort = measured[angle] }
    efforts[angle] = effort
  }

  efforts
}
