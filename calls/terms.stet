// The terms in which the calls' claims are written. Only claims use these. They repeat the code's
// tests and numbers on purpose, so that a slip in the code can't change them too.

part of carelock

// What `lock`, `unlock` and `unlock_firmly` promise of their report. `was` is the driver before.
spec fn Driver.has_attempted(self, goal: End, report: Report, was: Driver) -> Bool {
  problem = report.problem
  @is_true_report(goal, report, was)
    and @doubt_follows(problem, was.doubt, goal)
    and stroke.reports_doubt(problem)
    and (problem is not some(:no_movement) or @has_turned_toward(goal))
    and (problem is not some(:jammed) or movement.has_backed_off())
    and (problem is not some(:no_reading) or force.has_missed_twice_running())
}

// The state is what the latest reading shows, and is never "locked" after a withdrawal. With no
// problem it's the goal, and with one the profile is as it was.
spec fn Driver.is_true_report(self, goal: End, report: Report, was: Driver) -> Bool {
  wanted: State = if goal is :locked { :locked } else { :unlocked }
  @is_borne_out(report.state)
    and not (report.state is :locked and @last_turned_from(:locked))
    and if report.problem is none { report.state == wanted } else { @profile == was.profile }
}

// The motor was stopped after each start, and the clutch was released after each time it engaged.
// It's released even if it never did.
spec fn has_let_go() -> Bool {
  Motor.release_clutch called
    and (after Motor.engage_clutch returned _ { Motor.release_clutch called })
    and (after Motor.turn returned _ { Motor.stop called })
}

// The angle is in doubt if it never followed the motor, or is at the end that the motor left.
spec fn Driver.doubts_a_stuck_sensor(self) -> Bool {
  (@doubt is not :trusted or not Motor.turn called or stroke.angle_changed())
    and @doubts_end_motor_left()
}

// If the clutch was released after a movement, the thumb turn has had 20 ms to spring back.
spec fn has_sprung_back() -> Bool {
  not Motor.turn called
    or (after Motor.release_clutch returned _ { Motor.wait_tick.calls.size * tick_ms >= 20 })
}

// The motor isn't left running against a jam. With no profile to judge by, it doesn't run at all.
spec fn Driver.is_gentle(self, push: Push) -> Bool {
  if @profile is some(learned) {
    force.is_gentle(push, learned, @limits)
  } else {
    not Motor.turn called
  }
}

spec fn Driver.may_start(self, direction: Direction, goal: End) -> Bool {
  @profile is some(learned) and force.is_no_retry(direction, learned.travel.direction_to(goal))
}

// A run-up wasn't all that the motor did.
spec fn Driver.has_turned_toward(self, goal: End) -> Bool {
  @profile is some(learned) and movement.has_turned(learned.travel.direction_to(goal))
}

// An angle that stood still is in doubt until a movement reaches its end. One that jumped or left
// the travel is until a movement goes from end to end, and rests there. `unconfirmed` is a movement
// that reached its end, though the check afterward failed, perhaps by showing the other end.
spec fn Driver.doubt_follows(self, problem: Problem?, was: Doubt, goal: End) -> Bool {
  match problem {
    none => @doubt is :trusted and (was is not :may_have_shifted or @was_seen_at(goal.opposite()))
    some(:unconfirmed) => @doubt is not :may_have_shifted and was is not :may_have_shifted
    some(:sensor_jumped | :out_of_range) => @doubt is :may_have_shifted
    some(:sensor_in_doubt) => @doubt is :may_have_shifted and was is :may_have_shifted
    some(:no_movement) => @doubt == if was is :trusted { :may_be_frozen } else { was }
    _ => @doubt == was or (was is :trusted and @doubt is :may_be_frozen and Motor.turn called)
  }
}

// The angle is in doubt if the latest reading is at the end that the motor last turned away from.
spec fn Driver.doubts_end_motor_left(self) -> Bool {
  every end: End {
    if @last_turned_from(end) and last Motor.read returned some(seen) and @is_at(end, seen) {
      @doubt is not :trusted
    }
  }
}

// The code goes by its record of that turn. So the rule above is proved from two halves: that it
// holds of the record, and that the record is right.
spec fn Driver.doubts_end_on_record(self) -> Bool {
  if @last_turn is some(turn)
      and last Motor.read returned some(seen)
      and @is_at(turn.away_from, seen) {
    @doubt is not :trusted
  }
}

// The record is of the motor's latest turn. Without one, the angle is in doubt anyway.
spec fn Driver.record_matches_motor(self) -> Bool {
  if @last_turn is some(turn) { @last_turned_from(turn.away_from) } else { @doubt is not :trusted }
}

spec fn Driver.last_turned_from(self, end: End) -> Bool {
  @profile is some(learned)
    and last Motor.turn(direction) returned _
    and direction != learned.travel.direction_to(end)
}

// The latest reading is at this end, unless it was missed.
spec fn Driver.may_be_at(self, end: End) -> Bool {
  not (last Motor.read returned some(seen) and not @is_at(end, seen))
}

spec fn Driver.was_seen_at(self, end: End) -> Bool {
  any Motor.read returned some(seen) { @is_at(end, seen) }
}

spec fn Driver.is_at(self, end: End, seen: Reading) -> Bool {
  @profile is some(learned)
    and has_reached(
      seen.angle,
      learned.travel.angle_of(end),
      learned.travel.direction_to(end) is :clockwise,
    )
}

spec fn door_stayed_shut() -> Bool {
  every Motor.read returned answer {
    if answer is some(seen) { seen.is_door_shut }
  }
}

// The problems that a snag or a hand gives.
spec fn may_be_a_snag(problem: Problem?) -> Bool {
  problem is some(:jammed | :turned_back | :no_movement | :unconfirmed)
}

spec fn has_made_passes(count: Int) -> Bool {
  Driver.pass never failed and Driver.pass.calls.size == count
}

spec fn Driver.is_saved_in(self, block: [u8]) -> Bool {
  @profile is some(learned) and saved.keeps_state(block, learned.travel, @doubt)
}

// The state is what the latest reading shows.
spec fn Driver.is_borne_out(self, state: State) -> Bool {
  match state {
    :locked => last Motor.read returned some(seen) and @shows_locked(seen)
    :unlocked => last Motor.read returned some(seen) and @shows_unlocked(seen)
    :uncertain =>
      not (last Motor.read returned some(seen) and (@shows_locked(seen) or @shows_unlocked(seen)))
  }
}

spec fn Driver.shows_locked(self, seen: Reading) -> Bool {
  seen.is_door_shut
    and @doubt is :trusted
    and @profile is some(learned)
    and has_reached(seen.angle, learned.travel.locked_at, learned.travel.locking is :clockwise)
}

spec fn Driver.shows_unlocked(self, seen: Reading) -> Bool {
  @doubt is :trusted
    and @profile is some(learned)
    and has_reached(
      seen.angle,
      learned.travel.unlocked_at,
      learned.travel.locking is :counterclockwise,
    )
}

// The angle is at the end or up to three steps past it, and not even one step short.
spec fn has_reached(angle: Int, end: Int, is_clockwise: Bool) -> Bool {
  (if is_clockwise { angle - end } else { end - angle }).floor_mod(256) <= 3
}
