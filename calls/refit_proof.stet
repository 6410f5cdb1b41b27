// The facts that carry the proof of `refit` from one of its helpers to the next. None is a rule of
// its own, so a reader can skip this file. In each, `was` is the driver as that helper found it.

part of carelock

// A refit's pass takes less than this, with backing off and the check afterward.
const most_pass_ticks = 1100

// The motor is stopped, and the profile and the limits are as they were.
spec fn Driver.is_stopped_and_unchanged(self, was: Driver) -> Bool {
  (after Motor.turn returned _ { Motor.stop called })
    and @limits == was.limits
    and @profile == was.profile
}

// What holds once `measure_afresh` has ended, in any way.
spec fn Driver.has_ended_passes(self, was: Driver) -> Bool {
  @is_stopped_and_unchanged(was)
    and @doubts_a_stuck_sensor()
    and force.has_come_to_rest()
    and Motor.wait_tick.calls.size <= 4 + 6 * most_pass_ticks
}

// What holds if it succeeded.
spec fn Driver.has_made_all_passes(self) -> Bool {
  @last_turned_from(:locked) and @is_borne_out(:unlocked) and Driver.pass never failed
}

// What holds if it failed.
spec fn Driver.has_met_setback(self, setback: Setback, was: Driver) -> Bool {
  problem = setback.report.problem
  @is_borne_out(setback.report.state)
    and @doubt_follows(problem, was.doubt, :unlocked)
    and stroke.reports_doubt(problem)
    and (not setback.may_put_back or (Motor.turn called and @record_matches_motor()))
    and match problem {
      some(:not_learned | :not_unlocked) => Motor.engage_clutch never called
      some(:jammed) => movement.has_backed_off()
      some(:no_reading) => force.has_missed_twice_running()
      _ => true
    }
}

// What holds after this many good round trips, with the bolt resting at `from`.
spec fn Driver.has_made_trips(self, trips: Int, from: Angle, was: Driver) -> Bool {
  @is_stopped_and_unchanged(was)
    and @doubt is :trusted
    and (not @may_unlock_firmly or was.may_unlock_firmly)
    and (last Motor.read returned some(seen)
      and seen.angle == from
      and seen.is_door_shut
      and @shows_unlocked(seen))
    and (@profile is some(learned) and learned.travel.is_at(:unlocked, from))
    and stroke.was_read_at(from)
    and door_stayed_shut()
    and has_made_passes(2 * trips)
    and Motor.wait_tick.calls.size <= 4 + 2 * trips * most_pass_ticks
    and (after Motor.engage_clutch returned _ { Motor.release_clutch called })
    and (after Motor.release_clutch returned _ { Motor.read called })
    and has_sprung_back()
    and force.has_come_to_rest()
    and stroke.reports_doubt(none)
    and if trips == 0 {
      was.is_borne_out(:unlocked)
        and Motor.turn never called
        and Motor.stop never called
        and Motor.release_clutch never called
    } else {
      Motor.engage_clutch called
        and Motor.release_clutch called
        and stroke.angle_changed()
        and @last_turned_from(:locked)
    }
}

// What holds once `pass` has ended, in any way.
spec fn Driver.has_ended_pass(self, from: Angle, was: Driver) -> Bool {
  @is_stopped_and_unchanged(was)
    and Motor.turn called
    and Motor.release_clutch called
    and (after Motor.release_clutch returned _ { Motor.read called })
    and has_sprung_back()
    and force.has_come_to_rest()
    and @doubts_end_motor_left()
    and (@doubt is not :trusted or stroke.was_read_far_from(from) or stroke.angle_changed())
    and Motor.wait_tick.calls.size <= most_pass_ticks
}

// What holds if it succeeded, with the bolt resting at `end`.
spec fn Driver.has_passed_to(self, goal: End, end: Angle) -> Bool {
  (@profile is some(learned) and learned.travel.is_at(goal, end))
    and door_stayed_shut()
    and @last_turned_from(goal.opposite())
    and stroke.reports_doubt(none)
}

// What holds once `put_back` has turned the report `failed` into `report`.
spec fn Driver.has_ended_put_back(self, failed: Report, report: Report, was: Driver) -> Bool {
  (@is_borne_out(report.state) or (report == failed and Motor.read never called))
    and (Driver.withdraw called or stroke.run never called)
    and (Motor.turn called or @doubt is not :trusted or @last_turn == was.last_turn)
    and (@doubts_end_on_record() or Motor.read never called)
    and @doubts_end_motor_left()
    and (was.doubt is :trusted or @doubt is not :trusted or stroke.angle_changed())
    and Motor.wait_tick.calls.size * tick_ms <= 11_200
}
