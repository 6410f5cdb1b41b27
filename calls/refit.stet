// A refit's six passes.

part of carelock

// Why a refit's passes didn't all succeed, and whether the motor may still withdraw the bolt.
data Setback { report: Report, may_put_back: Bool }

// Makes a refit's six passes, and returns the profile that they give. It succeeds only with the
// state unlocked.
fn Driver.measure_afresh(edit self) -> Profile fails Setback {
  // These are only for the proof of `refit`.
  claim before Motor.wait_tick { (old self).is_gentle(:refitting) }
  claim before Motor.turn { force.has_come_to_rest() }
  claim before Motor.turn { last Motor.read returned some(_) }
  claim @has_ended_passes(old self)
  claim if succeeds { @has_made_all_passes() }
  claim if fails setback { @has_met_setback(setback, old self) }

  learned = @profile else fail @refuse(:not_learned)
  var from = @start_of_refit() catch problem { fail @refuse(problem) }

  var throws: [Efforts; 3] = [[0; 256]; 3], withdrawals: [Efforts; 3] = [[0; 256]; 3]
  for trip in 0..3 {
    invariant @has_made_trips(trip, from, old self)

    out = @pass(:locked, from, learned)
    prove stroke.angle_changed() and @is_stopped_and_unchanged(old self)
    back = @pass(:unlocked, out.end, learned)
    throws[trip] = out.efforts
    withdrawals[trip] = back.efforts
    from = back.end
  }

  learned.refitted(throws, withdrawals)
}

// Returns the angle, if the door is shut and unlocked.
fn Driver.start_of_refit(self) -> Angle fails Problem {
  claim if succeeds { door_stayed_shut() }
  claim if succeeds {
    last Motor.read returned some(seen)
      and seen.angle == result
      and seen.is_door_shut
      and @shows_unlocked(seen)
  }

  claim if fails :no_reading { force.has_missed_twice_running() }
  claim if fails problem { problem is :no_reading | :door_open | :not_unlocked }
  claim Motor.wait_tick.calls.size <= most_looks

  var seen = movement.read_at_rest() else fail :no_reading
  if seen.is_door_shut and @state_at(seen) is :uncertain {
    seen = @look_for_state(:must_be_shut) else seen
  }

  if not seen.is_door_shut { fail :door_open }
  if @state_at(seen) is not :unlocked { fail :not_unlocked }
  seen.angle
}

fn Driver.refuse(edit self, problem: Problem) -> Setback {
  proved require problem is :not_learned | :no_reading | :door_open | :not_unlocked
  claim result.report.problem == problem and not result.may_put_back
  claim Motor.read called and @is_borne_out(result.report.state)
  claim @doubt == old @doubt
  claim Motor.wait_tick.calls.size < most_looks

  report = @finish(:unlocked, Drive.refused(problem), :either).report
  Setback { report, may_put_back: false }
}

// Moves the bolt from one end to the other, and checks it there as a lock or unlock would.
fn Driver.pass(edit self, goal: End, from: Angle, learned: Profile) -> Pass fails Setback {
  proved require learned.travel.is_at(goal.opposite(), from) and @doubt is :trusted
  proved require @profile is some(kept) and kept.travel == learned.travel

  // It goes toward its goal once, and succeeds only if the bolt is seen to rest there.
  claim before Motor.turn(direction) {
    force.is_no_retry(direction, learned.travel.direction_to(goal))
  }

  claim if succeeds {
    @is_borne_out(if goal is :locked { :locked } else { :unlocked })
      and last Motor.read returned some(seen)
      and seen.angle == result.end
      and seen.is_door_shut
  }

  // If it fails, it does so as a lock or unlock would.
  claim if fails Setback { report, .. } {
    report.problem is not (none | some(:not_learned | :not_unlocked))
      and @doubt_follows(report.problem, old @doubt, goal)
      and stroke.reports_doubt(report.problem)
      and (report.problem is not some(:jammed) or movement.has_backed_off())
      and (report.problem is not some(:no_reading) or force.has_missed_twice_running())
  }

  // Only a withdrawal that a snag or a hand may have ended rules out putting the bolt back.
  claim if fails Setback { may_put_back, .. } {
    may_put_back == (goal is :locked or movement.was_interrupted())
  }

  claim if fails Setback { report, may_put_back, .. } {
    if goal is :unlocked and may_be_a_snag(report.problem) { not may_put_back }
  }

  // These are only for the proof of `refit`.
  claim before Motor.wait_tick { force.is_gentle(:refitting, learned, old @limits) }
  claim before Motor.turn { force.has_come_to_rest() }
  claim before Motor.turn { Motor.read never called or last Motor.read returned some(_) }
  claim @has_ended_pass(from, old self)
  claim if succeeds { @has_passed_to(goal, result.end) } else { @record_matches_motor() }

  @retries.forget()
  drive = movement.pass_to(goal, from, learned, @limits)
  Check { report, seen } = @finish(goal, drive, :must_be_shut)
  if report.problem is none and drive.outcome is :arrived(arrival) and seen is some(rest) {
    return Pass { end: rest.angle, efforts: arrival.efforts }
  }

  // Putting the bolt back would push just as hard against whatever stopped a withdrawal.
  may_put_back = goal is :locked or drive.was_interrupted

  // An open door cuts the check short, so a flicker may have hidden a bolt that's home.
  if not may_put_back and report.state is :uncertain and report.problem is some(:door_open) {
    fail Setback { report: @conclude(report.problem, @look_for_state(:either)), may_put_back }
  }

  fail Setback { report, may_put_back }
}
