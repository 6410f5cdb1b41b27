// A refit's passes, and putting the bolt back after one that failed.

part of carelock

// Why a refit's passes didn't all succeed, and whether the motor may still withdraw the bolt.
data Setback { report: Report, may_put_back: Bool }

// A refit's pass takes less than this, with backing off and the check afterward.
const most_pass_ticks = 1100

// Makes a refit's six passes, and returns the profile that they give. It succeeds only with the
// state unlocked.
fn Driver.measure_afresh(edit self) -> Profile fails Setback {
  claim @limits == old @limits and @profile == old @profile
  claim @doubt is not :trusted or not Motor.turn called or stroke.angle_changed()
  claim before Motor.wait_tick { (old self).is_gentle(:refitting) }
  claim after Motor.turn returned _ { Motor.stop called }
  claim Motor.wait_tick.calls.size <= 4 + 6 * most_pass_ticks
  claim @doubts_end_motor_left()
  claim if succeeds { @last_turned_from(:locked) and @is_borne_out(:unlocked) }
  claim if succeeds { Driver.pass never failed }
  claim if fails Setback { report, .. } { stroke.reports_doubt(report.problem) }
  claim if fails Setback { may_put_back: true, .. } {
    Motor.turn called and @record_matches_motor()
  }

  claim if fails Setback { report, .. } {
    @is_borne_out(report.state) and @doubt_follows(report.problem, old @doubt, :unlocked)
  }

  claim if fails Setback { report, .. } {
    match report.problem {
      some(:not_learned | :not_unlocked) => Motor.engage_clutch never called
      some(:jammed) => movement.has_backed_off()
      some(:no_reading) => force.has_missed_twice_running()
      _ => true
    }
  }

  learned = @profile else fail @refuse(:not_learned)
  var from = @start_of_refit() catch problem { fail @refuse(problem) }

  var throws: [Efforts; 3] = [[0; 256]; 3], withdrawals: [Efforts; 3] = [[0; 256]; 3]
  for trip in 0..3 {
    invariant @profile == old @profile and @limits == old @limits and @doubt is :trusted
    invariant not @may_unlock_firmly or old @may_unlock_firmly
    invariant last Motor.read returned some(seen)
      and seen.angle == from
      and seen.is_door_shut
      and @shows_unlocked(seen)
    invariant if trip == 0 {
      (old self).is_borne_out(:unlocked)
    } else {
      Motor.engage_clutch called
    }

    invariant door_stayed_shut() and has_made_passes(2 * trip)
    invariant Motor.wait_tick.calls.size <= 4 + 2 * trip * most_pass_ticks
    invariant after Motor.turn returned _ { Motor.stop called }
    invariant after Motor.engage_clutch returned _ { Motor.release_clutch called }
    invariant after Motor.release_clutch returned _ { Motor.read called }
    invariant has_sprung_back() and force.has_come_to_rest()
    invariant stroke.reports_doubt(none)
    invariant if trip > 0 { Motor.release_clutch called and stroke.angle_changed() }
    invariant if trip == 0 { Motor.turn never called }
    invariant stroke.was_read_at(from)
    invariant if trip > 0 { @last_turned_from(:locked) }

    out = @pass(:locked, from, learned)
    prove stroke.angle_changed()
    prove after Motor.turn returned _ { Motor.stop called }
    back = @pass(:unlocked, out.end, learned)
    throws[trip] = out.efforts
    withdrawals[trip] = back.efforts
    from = back.end
  }

  learned.refitted(throws, withdrawals)
}

// Returns the angle, if the door is shut and unlocked.
fn Driver.start_of_refit(self) -> Angle fails Problem {
  claim if succeeds { door_stayed_shut() }
  claim if succeeds {
    last Motor.read returned some(seen)
      and seen.angle == result
      and seen.is_door_shut
      and @shows_unlocked(seen)
  }

  claim if fails :no_reading { force.has_missed_twice_running() }

  var seen = movement.read_at_rest() else fail :no_reading
  if seen.is_door_shut and @state_at(seen) is :uncertain {
    seen = @look_for_state(:must_be_shut) else seen
  }

  if not seen.is_door_shut { fail :door_open }
  if @state_at(seen) is not :unlocked { fail :not_unlocked }
  seen.angle
}

fn Driver.refuse(edit self, problem: Problem) -> Setback {
  proved require problem is :not_learned | :no_reading | :door_open | :not_unlocked
  claim result.report.problem == problem and not result.may_put_back
  claim @is_borne_out(result.report.state)
  claim @doubt == old @doubt
  claim Motor.wait_tick.calls.size < most_looks

  report = @finish(:unlocked, Drive.refused(problem), :either).report
  Setback { report, may_put_back: false }
}

// Moves the bolt from one end to the other, and checks it there as a lock or unlock would.
fn Driver.pass(edit self, goal: End, from: Angle, learned: Profile) -> Pass fails Setback {
  proved require learned.travel.is_at(goal.opposite(), from) and @doubt is :trusted
  proved require @profile is some(kept) and kept.travel == learned.travel

  // It goes toward its goal once, and succeeds only if the bolt is seen to rest there.
  claim before Motor.turn(direction) {
    force.is_no_retry(direction, learned.travel.direction_to(goal))
  }

  claim if succeeds {
    @is_borne_out(if goal is :locked { :locked } else { :unlocked })
      and last Motor.read returned some(seen)
      and seen.angle == result.end
      and seen.is_door_shut
  }

  // If it fails, it does so as a lock or unlock would.
  claim if fails Setback { report, .. } {
    report.problem is not (none | some(:not_learned | :not_unlocked))
      and @doubt_follows(report.problem, old @doubt, goal)
      and stroke.reports_doubt(report.problem)
      and (report.problem is not some(:jammed) or movement.has_backed_off())
  }

  // Only a withdrawal that a snag or a hand may have ended rules out putting the bolt back.
  claim if fails Setback { may_put_back, .. } {
    may_put_back == (goal is :locked or movement.was_interrupted())
  }

  claim if fails Setback { report, may_put_back, .. } {
    if goal is :unlocked and may_be_a_snag(report.problem) { not may_put_back }
  }

  // The rest is for the claims of `refit`.
  claim Motor.turn called and Motor.release_clutch called and has_sprung_back()
  claim if succeeds { door_stayed_shut() and @last_turned_from(goal.opposite()) }
  claim if succeeds { stroke.reports_doubt(none) }
  claim @doubts_end_motor_left()
  claim if fails { @record_matches_motor() }
  claim if fails Setback { report: Report { problem: some(:no_reading), .. }, .. } {
    force.has_missed_twice_running()
  }

  claim @doubt is not :trusted
    or not Motor.turn called
    or stroke.was_read_far_from(from)
    or stroke.angle_changed()
  claim Motor.wait_tick.calls.size <= most_pass_ticks
  claim after Motor.release_clutch returned _ { Motor.read called }
  claim before Motor.wait_tick { force.is_gentle(:refitting, learned, old @limits) }
  claim after Motor.turn returned _ { Motor.stop called }
  claim @limits == old @limits and @profile == old @profile

  @retries.forget()
  drive = movement.pass_to(goal, from, learned, @limits)
  Check { report, seen } = @finish(goal, drive, :must_be_shut)
  if report.problem is none and drive.outcome is :arrived(arrival) and seen is some(rest) {
    return Pass { end: rest.angle, efforts: arrival.efforts }
  }

  // Putting the bolt back would push just as hard against whatever stopped a withdrawal.
  may_put_back = goal is :locked or drive.was_interrupted

  // An open door cuts the check short, so a flicker may have hidden a bolt that's home.
  if not may_put_back and report.state is :uncertain and report.problem is some(:door_open) {
    fail Setback { report: @conclude(report.problem, @look_for_state(:either)), may_put_back }
  }

  fail Setback { report, may_put_back }
}

// Withdraws the bolt if a pass that failed has left it out, and returns the refit's report.
fn Driver.put_back(edit self, failed: Report) -> Report {
  proved require if failed.problem is some(:sensor_in_doubt) { @doubt is :may_have_shifted }

  // It moves the bolt only if that's seen to be out, and then it does.
  claim before Motor.engage_clutch {
    failed.state is not :unlocked
      and every Motor.read returned answer {
        not (answer is some(seen) and (old self).is_at(:unlocked, seen))
      }
  }

  claim Driver.withdraw called
    or @profile is none
    or failed.state is :unlocked
    or force.has_missed_twice_running()
    or @was_seen_at(:unlocked)
  claim before Driver.withdraw(_, from) {
    last Motor.read returned some(seen) and seen.angle == from
  }

  // It makes one try, with the limits of a firm unlock.
  claim before Motor.turn(direction) { (old self).may_start(direction, :unlocked) }
  claim before Motor.wait_tick { (old self).is_gentle(:firm) }

  // The first problem stands, unless there's a new one that casts doubt.
  claim every Driver.withdraw(left) returned report {
    is_new_doubt = report.problem is some(:no_movement | :sensor_jumped | :out_of_range)
    @doubt == left.doubt
      and result.problem == if is_new_doubt { report.problem } else { failed.problem }
  }

  claim Driver.withdraw called or (result.problem == failed.problem and Motor.turn never called)
  claim Driver.withdraw called
    or @doubt == old @doubt
    or (old @doubt is :trusted
      and @doubt is :may_be_frozen
      and old @last_turn is some(turn)
      and @may_be_at(turn.away_from))

  // The rest is for the claims of `refit`.
  claim Motor.wait_tick.calls.size * tick_ms <= 11_200
  claim Motor.turn called or @doubt is not :trusted or @last_turn == old @last_turn
  claim @doubts_end_on_record() or Motor.read never called
  claim Driver.withdraw called or stroke.run never called
  claim @doubts_end_motor_left()
  claim old @doubt is :trusted or @doubt is not :trusted or stroke.angle_changed()
  claim result.problem is not some(:no_reading) or failed.problem is some(:no_reading)
  claim before Motor.wait_tick { (old self).is_gentle(:refitting) }
  claim @is_borne_out(result.state) or (result == failed and Motor.read never called)

  learned = @profile else return failed
  if failed.state is :unlocked { return failed }

  seen = look_for_bolt(learned.travel)
  if seen is some(rest) and not learned.travel.is_at(:unlocked, rest.angle) {
    report = @withdraw(rest.angle, learned)
    is_new_doubt = report.problem is some(problem) and problem.casts_doubt()
    return if is_new_doubt { report } else { Report { ..failed, state: report.state } }
  }

  @conclude(failed.problem, seen)
}

// The door may rub, so this has the limits of a firm unlock.
fn Driver.withdraw(edit self, from: Angle, learned: Profile) -> Report {
  proved require @profile is some(kept) and kept.travel == learned.travel
  claim Motor.turn called or result.problem is some(:out_of_range)
  claim old @doubt is :trusted
    or @doubt is not :trusted
    or stroke.was_read_far_from(from)
    or stroke.angle_changed()

  // The reading that showed the other end may be the one that `from` came from.
  claim @doubt_follows(result.problem, old @doubt, :unlocked)
    or (result.problem is none and @doubt is :trusted and learned.travel.is_at(:locked, from))
  claim stroke.reports_doubt(result.problem)
  claim @doubts_end_motor_left()
  claim if result.problem is some(:no_movement) { @has_turned_toward(:unlocked) }
  claim if result.problem is some(:jammed) { movement.has_backed_off() }

  // A pass that left no doubt has shown that the sensor works. A run-up could meet the frame again.
  must_test_sensor = @doubt is not :trusted
  drive = movement.move_from(from, :unlocked, :firm, learned, @limits, must_test_sensor)
  @finish(:unlocked, drive, :either).report
}
