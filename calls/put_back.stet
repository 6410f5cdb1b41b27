// What a refit does with a bolt that a failed pass has left out.

part of carelock

// Withdraws the bolt if a pass that failed has left it out, and returns the refit's report.
fn Driver.put_back(edit self, failed: Report) -> Report {
  proved require if failed.problem is some(:sensor_in_doubt) { @doubt is :may_have_shifted }

  // It moves the bolt only if that's seen to be out, and then it does.
  claim before Motor.engage_clutch {
    failed.state is not :unlocked
      and every Motor.read returned answer {
        not (answer is some(seen) and (old self).is_at(:unlocked, seen))
      }
  }

  claim Driver.withdraw called
    or @profile is none
    or failed.state is :unlocked
    or force.has_missed_twice_running()
    or @was_seen_at(:unlocked)
  claim before Driver.withdraw(_, from) {
    last Motor.read returned some(seen) and seen.angle == from
  }

  // It makes one try, with the limits of a firm unlock.
  claim before Motor.turn(direction) { (old self).may_start(direction, :unlocked) }
  claim before Motor.wait_tick { (old self).is_gentle(:firm) }

  // The first problem stands, unless there's a new one that casts doubt.
  claim every Driver.withdraw(left) returned report {
    is_new_doubt = report.problem is some(:no_movement | :sensor_jumped | :out_of_range)
    @doubt == left.doubt
      and result.problem == if is_new_doubt { report.problem } else { failed.problem }
  }

  claim result.problem is not some(:no_reading) or failed.problem is some(:no_reading)
  claim Driver.withdraw called or (result.problem == failed.problem and Motor.turn never called)
  claim Driver.withdraw called
    or @doubt == old @doubt
    or (old @doubt is :trusted
      and @doubt is :may_be_frozen
      and old @last_turn is some(turn)
      and @may_be_at(turn.away_from))

  // These are only for the proof of `refit`.
  claim before Motor.wait_tick {
    old @profile is some(learned) and force.is_gentle(:refitting, learned, old @limits)
  }

  claim @has_ended_put_back(failed, result, old self)

  learned = @profile else return failed
  if failed.state is :unlocked { return failed }

  seen = look_for_bolt(learned.travel)
  if seen is some(rest) and not learned.travel.is_at(:unlocked, rest.angle) {
    report = @withdraw(rest.angle, learned)
    is_new_doubt = report.problem is some(problem) and problem.casts_doubt()
    return if is_new_doubt { report } else { Report { ..failed, state: report.state } }
  }

  @conclude(failed.problem, seen)
}

// The door may rub, so this has the limits of a firm unlock.
fn Driver.withdraw(edit self, from: Angle, learned: Profile) -> Report {
  proved require @profile is some(kept) and kept.travel == learned.travel
  claim Motor.turn called or result.problem is some(:out_of_range)
  claim old @doubt is :trusted
    or @doubt is not :trusted
    or stroke.was_read_far_from(from)
    or stroke.angle_changed()

  // The reading that showed the other end may be the one that `from` came from.
  claim @doubt_follows(result.problem, old @doubt, :unlocked)
    or (result.problem is none and @doubt is :trusted and learned.travel.is_at(:locked, from))
  claim stroke.reports_doubt(result.problem)
  claim @doubts_end_motor_left()
  claim if result.problem is some(:no_movement) { @has_turned_toward(:unlocked) }
  claim if result.problem is some(:jammed) { movement.has_backed_off() }

  // A pass that left no doubt has shown that the sensor works. A run-up could meet the frame again.
  must_test_sensor = @doubt is not :trusted
  drive = movement.move_from(from, :unlocked, :firm, learned, @limits, must_test_sensor)
  @finish(:unlocked, drive, :either).report
}
