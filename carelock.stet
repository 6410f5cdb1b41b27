// A driver for a motor that's fitted over a door's thumb turn. It learns the bolt's travel, and
// tells a locked door from a bolt that's pressing on the frame.
//
// It reaches the hardware through the port in motor.stet, and only during a call. Between calls the
// motor is stopped and the clutch is open, so the processor can sleep.

pub module

// This rules out a failed index or sum, and proved.stet rules out a `panic` as well. The stricter
// `must not panic` would also cover the simulator, which panics on purpose.
must only panic explicitly

import ./driver/doubt { Doubt }
import ./driver/force
import ./driver/learning
import ./driver/movement { Drive, Jam, LastTurn }
import ./driver/problem
import ./driver/profile { Profile, Push }
import ./driver/saved { Saved }
import ./driver/stroke { DoorRule, Efforts }
import ./driver/travel { End, Travel }
import ./motor { Angle, Direction, Motor, Reading, tick_ms }

pub type Limits = profile.Limits
pub type Problem = problem.Problem
pub type Block = saved.Block

// The bytes aren't a whole, undamaged block from `save`.
pub data Damaged {}

pub Damaged is Shown {
  fn text(self) -> Text { "the saved profile is damaged: learn the lock again" }
}

pub type State = locked | unlocked | uncertain

// How an attempt ended. The state is read after letting go, so it holds whatever went wrong, and
// there's no problem only if it's the state that was asked for.
pub data Report { state: State, problem: Problem? }

// How a movement ended, and the reading that its state was taken from, if any was answered.
data Check { report: Report, seen: Reading? }

// One pass of a refit, and where the thumb turn came to rest after it.
data Pass { end: Angle, efforts: Efforts }

// Why a refit's passes didn't all succeed, and whether the motor may still withdraw the bolt.
data Setback { report: Report, may_put_back: Bool, last_turn: LastTurn? = none }

// A sensor may flicker at an end, or miss a reading, so "uncertain" takes this many looks.
const status_readings = 4

// A refit's pass takes less than this, with backing off and the check afterward.
const most_pass_ticks = 1100

pub type Driver {
  limits: Limits,
  profile: Profile? = none,
  doubt: Doubt = :trusted,
  may_unlock_firmly: Bool = false,  // The latest attempt was an ordinary unlock that jammed.
  jam: Jam? = none,                 // A lock has jammed, and the motor has only retried it since.
}
  claim every pub method { @limits == old @limits }

// Makes a driver that hasn't learned its lock yet.
pub fn Driver.new(limits: Limits = Limits {}) -> Driver {
  claim result.limits == limits and result.profile is none and not result.may_unlock_firmly

  Driver { limits }
}

// Makes a driver that carries on from where `save` was called.
pub fn Driver.restore(block: [u8], limits: Limits = Limits {}) -> Driver fails Damaged {
  claim if succeeds { result.limits == limits and result.is_saved_in(block) }
  claim if succeeds { not result.may_unlock_firmly }
  claim never allocates

  found = saved.decode(block) else fail Damaged {}
  Driver { limits, profile: found.profile, doubt: found.doubt }
}

// Returns 2,057 bytes to keep through a change of battery, or none if nothing has been learned.
pub fn Driver.save(self) -> Block? {
  claim if result is some(block) { @is_saved_in(block) } else { @profile is none }
  claim never allocates

  Saved { profile: try @profile, doubt: @doubt }.encode()
}

// Learns the lock, and returns its travel in degrees. Open the door and throw the bolt fully by
// hand first. The bolt ends up withdrawn. If this fails, what was learned before is kept.
pub fn Driver.learn(edit self, locking: Direction) -> Int fails Problem uses Motor {
  claim has_let_go()
  claim not @may_unlock_firmly
  claim if fails { @profile == old @profile }
  claim if succeeds { learning.door_stayed_open() and @doubt is :trusted }
  claim if fails :no_movement | :sensor_jumped { @doubt is :may_have_shifted }
  claim if fails {
    @doubt == if Motor.turn called { :may_have_shifted } else { old @doubt }
  }

  claim before Motor.wait_tick { force.is_within(old @limits.max_current) }
  claim before Motor.turn { force.has_come_to_rest() }
  claim Motor.wait_tick.calls.size * tick_ms <= 81_360
  claim terminates

  @may_unlock_firmly = false
  stroke.let_go()
  by_hand = learning.read_open_door().angle

  // A frozen sensor can make learning fail in many ways, and a shifted one may be why it's needed.
  @doubt = :may_have_shifted
  @jam = none
  learned = learning.measure(locking, by_hand, @limits)
  @profile = learned
  @doubt = :trusted
  learned.travel.steps() * 360 / motor.steps_per_turn
}

// Throws the bolt, if the door is shut. It backs off from a jam, and doesn't try again.
pub fn Driver.lock(edit self) -> Report uses Motor {
  claim has_let_go()
  claim @is_borne_out(result.state)
  claim @doubts_end_left_behind()
  claim if result.state is :locked { not @last_turned_from(:locked) }
  claim after Motor.release_clutch returned _ { Motor.read called }
  claim before Motor.read { has_sprung_back() }
  claim if result.problem is none { result.state == :locked } else { @profile == old @profile }
  claim @profile?.as_learned() == (old @profile)?.as_learned()
  claim @doubt_follows(result.problem, old @doubt, :locked)
  claim stroke.reports_doubt(result.problem)
  claim @doubt is not :trusted or not Motor.turn called or stroke.angle_changed()
  claim before Motor.wait_tick { (old self).is_gentle(:ordinary) }
  claim before Motor.turn { force.has_come_to_rest() }
  claim before Motor.turn { last Motor.read returned some(_) }
  claim before Motor.turn(direction) { (old self).may_start(direction, :locked) }
  claim if result.problem is some(:no_movement) { @has_turned_toward(:locked) }
  claim if result.problem is some(:jammed) { movement.has_backed_off() }
  claim if result.problem is some(:no_reading) { force.has_missed_twice_running() }
  claim Motor.wait_tick.calls.size * tick_ms <= 11_130
  claim terminates
  claim before Motor.engage_clutch { last Motor.read returned some(seen) and seen.is_door_shut }
  claim not @may_unlock_firmly

  @attempt(:locked, :ordinary)
}

// Withdraws the bolt. It backs off from a jam, and doesn't try again.
pub fn Driver.unlock(edit self) -> Report uses Motor {
  claim has_let_go()
  claim @is_borne_out(result.state)
  claim @doubts_end_left_behind()
  claim if result.state is :locked { not @last_turned_from(:locked) }
  claim after Motor.release_clutch returned _ { Motor.read called }
  claim before Motor.read { has_sprung_back() }
  claim if result.problem is none { result.state == :unlocked } else { @profile == old @profile }
  claim @profile?.as_learned() == (old @profile)?.as_learned()
  claim @doubt_follows(result.problem, old @doubt, :unlocked)
  claim stroke.reports_doubt(result.problem)
  claim @doubt is not :trusted or not Motor.turn called or stroke.angle_changed()
  claim before Motor.wait_tick { (old self).is_gentle(:ordinary) }
  claim before Motor.turn { force.has_come_to_rest() }
  claim before Motor.turn { last Motor.read returned some(_) }
  claim before Motor.turn(direction) { (old self).may_start(direction, :unlocked) }
  claim if result.problem is some(:no_movement) { @has_turned_toward(:unlocked) }
  claim if result.problem is some(:jammed) { movement.has_backed_off() }
  claim if result.problem is some(:no_reading) { force.has_missed_twice_running() }
  claim Motor.wait_tick.calls.size * tick_ms <= 11_130
  claim terminates
  claim @may_unlock_firmly == (result.problem is some(:jammed))

  @attempt(:unlocked, :ordinary)
}

// Tries once more after an `unlock` that jammed, with all the force that's allowed. It learns
// nothing, since what it overcomes may be a jam.
pub fn Driver.unlock_firmly(edit self) -> Report uses Motor {
  claim not @may_unlock_firmly
  claim old @may_unlock_firmly or (Motor.engage_clutch never called and Motor.turn never called)
  claim (result.problem is some(:not_learned)) == (@profile is none)
  claim (result.problem is some(:not_jammed))
    == (@profile is not none and not old @may_unlock_firmly)
  claim @profile == old @profile
  claim before Motor.wait_tick { (old self).is_gentle(:firm) }

  // The rest is as in `unlock`.
  claim has_let_go()
  claim @is_borne_out(result.state)
  claim @doubts_end_left_behind()
  claim if result.state is :locked { not @last_turned_from(:locked) }
  claim after Motor.release_clutch returned _ { Motor.read called }
  claim before Motor.read { has_sprung_back() }
  claim if result.problem is none { result.state == :unlocked }
  claim @doubt_follows(result.problem, old @doubt, :unlocked)
  claim stroke.reports_doubt(result.problem)
  claim @doubt is not :trusted or not Motor.turn called or stroke.angle_changed()
  claim before Motor.turn { force.has_come_to_rest() }
  claim before Motor.turn { last Motor.read returned some(_) }
  claim before Motor.turn(direction) { (old self).may_start(direction, :unlocked) }
  claim if result.problem is some(:no_movement) { @has_turned_toward(:unlocked) }
  claim if result.problem is some(:jammed) { movement.has_backed_off() }
  claim if result.problem is some(:no_reading) { force.has_missed_twice_running() }
  claim Motor.wait_tick.calls.size * tick_ms <= 11_130
  claim terminates

  @attempt(:unlocked, :firm)
}

// Measures the normal effort afresh, on a door that's shut and unlocked. It throws and withdraws
// the bolt three times. The first problem ends that, and leaves the profile as it was. A bolt
// that's then out is put back, if it can be.
pub fn Driver.refit(edit self) -> Report uses Motor {
  claim before Motor.engage_clutch {
    Driver.pass failed _ or (last Motor.read returned some(seen) and seen.is_door_shut)
  }

  claim before Motor.engage_clutch {
    Motor.engage_clutch called or (old self).is_borne_out(:unlocked)
  }

  claim if result.problem is some(:not_learned | :not_unlocked) { Motor.engage_clutch never called }
  claim Driver.pass called or (Motor.engage_clutch never called and Motor.turn never called)
  claim if result.problem is none { result.state == :unlocked } else { @profile == old @profile }
  claim if result.problem is none { door_stayed_shut() and has_made_passes(6) }
  claim if result.problem is none { @profile is some(learned) and learned.is_within(@limits) }
  claim @profile?.as_learned() == (old @profile)?.as_learned()
  claim before Motor.wait_tick { (old self).is_gentle(:refitting) }
  claim before Driver.pass { Driver.pass never failed }
  claim Motor.wait_tick.calls.size * tick_ms <= 80_000
  claim not @may_unlock_firmly

  // A pass that failed is followed only by putting the bolt back, once, if it allows that.
  claim every Driver.pass failed setback { setback.may_put_back == (Driver.put_back called) }
  claim every Driver.pass(_, goal) failed setback {
    if goal is :unlocked and may_be_a_snag(setback.report.problem) { not setback.may_put_back }
  }

  claim before Driver.put_back(_, failed) {
    Driver.put_back never called and any Driver.pass failed setback { setback.report == failed }
  }

  claim every Driver.put_back(left) returned report { result == report and @doubt == left.doubt }
  claim before Driver.put_back {
    after Driver.pass failed _ { Motor.turn never called }
  }

  claim after Driver.put_back returned _ { Motor.turn never called }
  claim Driver.put_back called
    or after Driver.pass failed setback { result == setback.report and Motor.turn never called }

  // The rest is as in `unlock`. Where the bolt was put back, each movement has its own claims.
  claim has_let_go()
  claim @is_borne_out(result.state)
  claim @doubts_end_left_behind()
  claim if result.state is :locked { not @last_turned_from(:locked) }
  claim after Motor.release_clutch returned _ { Motor.read called }
  claim before Motor.read { has_sprung_back() }
  claim Driver.withdraw called or @doubt_follows(result.problem, old @doubt, :unlocked)
  claim Driver.withdraw called or stroke.reports_doubt(result.problem)
  claim @doubt is not :trusted or not Motor.turn called or stroke.angle_changed()
  claim before Motor.turn { force.has_come_to_rest() }
  claim before Motor.turn { last Motor.read returned some(_) }
  claim if result.problem is some(:jammed) { Driver.withdraw called or movement.has_backed_off() }

  // `put_back` reports `no_reading` only if it was given that.
  claim if result.problem is some(:no_reading) {
    Driver.put_back called or force.has_missed_twice_running()
  }

  claim before Driver.put_back(_, failed) {
    failed.problem is not some(:no_reading) or force.has_missed_twice_running()
  }

  claim terminates

  @may_unlock_firmly = false
  refitted = @measure_afresh() catch setback {
    prove after Motor.turn returned _ { Motor.stop called }
    prove @doubt is not :trusted or not Motor.turn called or stroke.angle_changed()
    prove @limits == old @limits and @profile == old @profile
    prove if setback.report.problem is some(:no_reading) { force.has_missed_twice_running() }
    return if setback.may_put_back {
      @put_back(setback.report, setback.last_turn)
    } else {
      setback.report
    }
  }

  if not refitted.is_within(@limits) { return Report { state: :unlocked, problem: :too_stiff } }

  @profile = refitted
  Report { state: :unlocked, problem: none }
}

// Reads the sensors, and doesn't move anything. The resident may have turned the lock by hand since
// the last call, so no earlier answer is remembered.
pub fn Driver.status(self) -> State uses Motor {
  claim @is_borne_out(result)
  claim Motor.engage_clutch never called and Motor.turn never called
  claim Motor.read called and Motor.wait_tick.calls.size * tick_ms <= 30
  claim terminates

  // It's uncertain only after four looks, with a tick for each retry, that all showed neither end.
  claim Motor.read.calls.size == Motor.wait_tick.calls.size + 1
  claim if result is :uncertain {
    Motor.read.calls.size == 4
      and every Motor.read returned answer {
        not (answer is some(seen) and (@shows_locked(seen) or @shows_unlocked(seen)))
      }
  }

  @state_at(@look(:either))
}

// Returns how much of the motor's force the door normally takes, as a percentage, or none if
// nothing has been learned. It tells when to send a joiner.
pub fn Driver.strain(self) -> Int? uses nothing {
  claim (result is none) == (@profile is none)
  claim if result is some(percent) and @profile is some(learned) {
    0 <= percent <= 100
      and force.is_strained(percent, learned, @limits)
      and (percent == 100 or not force.is_strained(percent + 1, learned, @limits))
  }

  @profile?.strain(@limits)
}

fn Driver.attempt(edit self, goal: End, push: Push) -> Report {
  proved require push is not :firm or goal is :unlocked

  drive = match @profile {
    none => Drive.refused(:not_learned)
    some(_) if push is :firm and not @may_unlock_firmly => Drive.refused(:not_jammed)
    some(learned) => movement.move_to(goal, push, learned, @limits, edit @jam)
  }

  report = @finish(goal, drive, :either).report
  if goal is :locked { @note_jam(report.problem, drive.last_turn) }
  @may_unlock_firmly = push is :ordinary and goal is :unlocked and report.problem is some(:jammed)
  if push is :ordinary and report.problem is none and drive.outcome is :arrived(arrival) {
    if edit @profile is some(learned) { learned.adapt(goal, arrival.distance, arrival.efforts) }
  }

  report
}

// Keeps track of where a jam has left the bolt, until a lock succeeds.
fn Driver.note_jam(edit self, problem: Problem?, last_turn: LastTurn?) {
  left_at = last_turn?.angle else return
  @jam = match @jam {
    some(met) if problem is not none => Jam { ..met, last_left_at: left_at }
    none if problem is some(:jammed) => Jam { first_left_at: left_at, last_left_at: left_at }
    _ => none
  }
}

// Makes a refit's six passes, and returns the profile that they give. It succeeds only with the
// state unlocked.
fn Driver.measure_afresh(edit self) -> Profile fails Setback {
  claim @limits == old @limits and @profile == old @profile
  claim @doubt is not :trusted or not Motor.turn called or stroke.angle_changed()
  claim before Motor.wait_tick { (old self).is_gentle(:refitting) }
  claim after Motor.turn returned _ { Motor.stop called }
  claim Motor.wait_tick.calls.size <= 4 + 6 * most_pass_ticks
  claim @doubts_end_left_behind()
  claim if succeeds { @last_turned_from(:locked) and @is_borne_out(:unlocked) }
  claim if succeeds { Driver.pass never failed }
  claim if fails Setback { report, .. } { stroke.reports_doubt(report.problem) }
  claim if fails Setback { may_put_back: true, last_turn, .. } { @has_kept_track_of(last_turn) }
  claim if fails Setback { may_put_back: true, .. } { Motor.turn called }
  claim if fails Setback { report, .. } {
    @is_borne_out(report.state) and @doubt_follows(report.problem, old @doubt, :unlocked)
  }

  claim if fails Setback { report, .. } {
    match report.problem {
      some(:not_learned | :not_unlocked) => Motor.engage_clutch never called
      some(:jammed) => movement.has_backed_off()
      some(:no_reading) => force.has_missed_twice_running()
      _ => true
    }
  }

  learned = @profile else fail @refuse(:not_learned)
  var from = @start_of_refit() catch problem { fail @refuse(problem) }

  var throws: [Efforts; 3] = [[0; 256]; 3], withdrawals: [Efforts; 3] = [[0; 256]; 3]
  for trip in 0..3 {
    invariant @profile == old @profile and @limits == old @limits and @doubt is :trusted
    invariant not @may_unlock_firmly or old @may_unlock_firmly
    invariant last Motor.read returned some(seen)
      and seen.angle == from
      and seen.is_door_shut
      and @shows_unlocked(seen)
    invariant if trip == 0 {
      (old self).is_borne_out(:unlocked)
    } else {
      Motor.engage_clutch called
    }

    invariant door_stayed_shut() and has_made_passes(2 * trip)
    invariant Motor.wait_tick.calls.size <= 4 + 2 * trip * most_pass_ticks
    invariant after Motor.turn returned _ { Motor.stop called }
    invariant after Motor.engage_clutch returned _ { Motor.release_clutch called }
    invariant after Motor.release_clutch returned _ { Motor.read called }
    invariant has_sprung_back() and force.has_come_to_rest()
    invariant stroke.reports_doubt(none)
    invariant if trip > 0 { Motor.release_clutch called and stroke.angle_changed() }
    invariant if trip == 0 { Motor.turn never called }
    invariant stroke.was_read_at(from)
    invariant if trip > 0 { @last_turned_from(:locked) }

    out = @pass(:locked, from, learned)
    prove stroke.angle_changed()
    prove after Motor.turn returned _ { Motor.stop called }
    back = @pass(:unlocked, out.end, learned)
    throws[trip] = out.efforts
    withdrawals[trip] = back.efforts
    from = back.end
  }

  learned.refitted(throws, withdrawals)
}

// Returns the angle, if the door is shut and unlocked.
fn Driver.start_of_refit(self) -> Angle fails Problem {
  claim if succeeds { door_stayed_shut() }
  claim if succeeds {
    last Motor.read returned some(seen)
      and seen.angle == result
      and seen.is_door_shut
      and @shows_unlocked(seen)
  }

  claim if fails :no_reading { force.has_missed_twice_running() }

  var seen = movement.read_at_rest() else fail :no_reading
  if seen.is_door_shut and @state_at(seen) is :uncertain { seen = @look(:must_be_shut) else seen }
  if not seen.is_door_shut { fail :door_open }
  if @state_at(seen) is not :unlocked { fail :not_unlocked }
  seen.angle
}

fn Driver.refuse(edit self, problem: Problem) -> Setback {
  claim result.report.problem == problem and not result.may_put_back
  claim @is_borne_out(result.report.state)
  claim problem.casts_doubt() or @doubt == old @doubt
  claim Motor.wait_tick.calls.size < status_readings

  report = @finish(:unlocked, Drive.refused(problem), :either).report
  Setback { report, may_put_back: false }
}

// Moves the bolt from one end to the other, and checks it there as a lock or unlock would.
fn Driver.pass(edit self, goal: End, from: Angle, learned: Profile) -> Pass fails Setback {
  proved require learned.travel.is_at(goal.opposite(), from) and @doubt is :trusted
  proved require @profile is some(kept) and kept.travel == learned.travel

  // It goes toward its goal once, and succeeds only if the bolt is seen to rest there.
  claim before Motor.turn(direction) {
    force.is_no_retry(direction, learned.travel.direction_to(goal))
  }

  claim if succeeds {
    @is_borne_out(if goal is :locked { :locked } else { :unlocked })
      and last Motor.read returned some(seen)
      and seen.angle == result.end
      and seen.is_door_shut
  }

  // If it fails, it does so as a lock or unlock would.
  claim if fails Setback { report, .. } {
    report.problem is not (none | some(:not_learned | :not_unlocked))
      and @doubt_follows(report.problem, old @doubt, goal)
      and stroke.reports_doubt(report.problem)
      and (report.problem is not some(:jammed) or movement.has_backed_off())
  }

  // Only a withdrawal that a snag or a hand may have ended rules out putting the bolt back.
  claim if fails Setback { may_put_back, .. } {
    may_put_back == (goal is :locked or movement.was_interrupted())
  }

  claim if fails Setback { report, may_put_back, .. } {
    if goal is :unlocked and may_be_a_snag(report.problem) { not may_put_back }
  }

  // The rest is for the claims of `refit`.
  claim Motor.turn called and Motor.release_clutch called and has_sprung_back()
  claim if succeeds { door_stayed_shut() and @last_turned_from(goal.opposite()) }
  claim if succeeds { stroke.reports_doubt(none) }
  claim @doubts_end_left_behind()
  claim if fails Setback { last_turn, .. } { @has_kept_track_of(last_turn) }
  claim if fails Setback { report: Report { problem: some(:no_reading), .. }, .. } {
    force.has_missed_twice_running()
  }

  claim @doubt is not :trusted
    or not Motor.turn called
    or stroke.was_read_far_from(from)
    or stroke.angle_changed()
  claim Motor.wait_tick.calls.size <= most_pass_ticks
  claim after Motor.release_clutch returned _ { Motor.read called }
  claim before Motor.wait_tick { force.is_gentle(:refitting, learned, old @limits) }
  claim after Motor.turn returned _ { Motor.stop called }
  claim @limits == old @limits and @profile == old @profile

  @jam = none
  drive = movement.pass_to(goal, from, learned, @limits)
  Check { report, seen } = @finish(goal, drive, :must_be_shut)
  if report.problem is none and drive.outcome is :arrived(arrival) and seen is some(rest) {
    return Pass { end: rest.angle, efforts: arrival.efforts }
  }

  // Putting the bolt back would push just as hard against whatever stopped a withdrawal.
  may_put_back = goal is :locked or drive.was_interrupted

  // An open door cuts the check short, so a flicker may have hidden a bolt that's home.
  var state = report.state
  if not may_put_back and state is :uncertain and report.problem is some(:door_open) {
    latest = @look(:either)
    @check_against_last_turn(drive.last_turn, latest)
    state = @state_at(latest)
  }

  fail Setback { report: Report { ..report, state }, may_put_back, last_turn: drive.last_turn }
}

// Withdraws the bolt if a pass that failed has left it out, and returns the refit's report.
fn Driver.put_back(edit self, failed: Report, last_turn: LastTurn?) -> Report {
  // It moves the bolt only if that's seen to be out, and then it does.
  claim before Motor.engage_clutch {
    failed.state is not :unlocked
      and every Motor.read returned answer {
        not (answer is some(seen) and (old self).is_at(:unlocked, seen))
      }
  }

  claim Driver.withdraw called
    or @profile is none
    or failed.state is :unlocked
    or force.has_missed_twice_running()
    or @was_seen_at(:unlocked)
  claim before Driver.withdraw(_, from) {
    last Motor.read returned some(seen) and seen.angle == from
  }

  // It makes one try, with the limits of a firm unlock.
  claim before Motor.turn(direction) { (old self).may_start(direction, :unlocked) }
  claim before Motor.wait_tick { (old self).is_gentle(:firm) }

  // The first problem stands, unless there's a new one that casts doubt.
  claim every Driver.withdraw(left) returned report {
    is_new_doubt = report.problem is some(:no_movement | :sensor_jumped | :out_of_range)
    @doubt == left.doubt
      and result.problem == if is_new_doubt { report.problem } else { failed.problem }
  }

  claim Driver.withdraw called or (result.problem == failed.problem and Motor.turn never called)
  claim Driver.withdraw called
    or @doubt == old @doubt
    or (old @doubt is :trusted
      and @doubt is :may_be_frozen
      and last_turn is some(turn)
      and @may_be_at(turn.away_from))

  // The rest is for the claims of `refit`.
  claim Motor.wait_tick.calls.size * tick_ms <= 11_200
  claim Motor.turn called or @heeds(last_turn)
  claim Driver.withdraw called or stroke.run never called
  claim @doubts_end_left_behind()
  claim old @doubt is :trusted or @doubt is not :trusted or stroke.angle_changed()
  claim result.problem is not some(:no_reading) or failed.problem is some(:no_reading)
  claim before Motor.wait_tick { (old self).is_gentle(:refitting) }
  claim @is_borne_out(result.state) or (result == failed and Motor.read never called)

  learned = @profile else return failed
  if failed.state is :unlocked { return failed }

  seen = find_bolt(learned.travel)
  if seen is some(rest) and not learned.travel.is_at(:unlocked, rest.angle) {
    report = @withdraw(rest.angle, learned)
    is_new_doubt = report.problem is some(problem) and problem.casts_doubt()
    return if is_new_doubt { report } else { Report { ..failed, state: report.state } }
  }

  @check_against_last_turn(last_turn, seen)
  Report { ..failed, state: @state_at(seen) }
}

// Returns the first of a few readings that's at the unlocked end, or else the last. Unlike the
// state, this says where the angle is even while that's in doubt.
fn find_bolt(ends: Travel) -> Reading? {
  for _ in 1..status_readings {
    if Motor.read() is some(seen) and ends.is_at(:unlocked, seen.angle) { return seen }
    Motor.wait_tick()
  }

  movement.read_at_rest()
}

// The door may rub, so this has the limits of a firm unlock.
fn Driver.withdraw(edit self, from: Angle, learned: Profile) -> Report {
  proved require @profile is some(kept) and kept.travel == learned.travel
  claim Motor.turn called or result.problem is some(:out_of_range)
  claim old @doubt is :trusted
    or @doubt is not :trusted
    or stroke.was_read_far_from(from)
    or stroke.angle_changed()

  // The reading that showed the other end may be the one that `from` came from.
  claim @doubt_follows(result.problem, old @doubt, :unlocked)
    or (result.problem is none and @doubt is :trusted and learned.travel.is_at(:locked, from))
  claim stroke.reports_doubt(result.problem)
  claim @doubts_end_left_behind()
  claim if result.problem is some(:no_movement) { @has_turned_toward(:unlocked) }
  claim if result.problem is some(:jammed) { movement.has_backed_off() }

  // A pass that left no doubt has shown that the sensor works. A run-up could meet the frame again.
  may_be_frozen = @doubt is not :trusted
  drive = movement.move_from(from, :unlocked, :firm, learned, @limits, may_be_frozen)
  @finish(:unlocked, drive, :either).report
}

// Lets go after a movement, and checks where the bolt has come to rest.
fn Driver.finish(edit self, goal: End, drive: Drive, door: DoorRule) -> Check {
  claim @heeds(drive.last_turn)

  // A movement that reached its end is doubted only if the check may have shown the other one.
  claim if result.report.problem is some(:unconfirmed) and drive.outcome is :arrived(_) {
    @doubt is :trusted or (drive.last_turn is some(turn) and @may_be_at(turn.away_from))
  }

  outcome = drive.outcome
  stroke.let_go()
  if outcome is not :refused(_) { stroke.settle() }
  may_have_shifted = @doubt is :may_have_shifted
  @doubt = outcome.doubt_after(@doubt)

  var seen = @look(door)

  // A bolt that arrived is most likely home, so it's worth staying awake to rule out a flicker.
  if not @is_conclusive(seen, door) and outcome is :arrived(_) and @doubt is :trusted {
    Motor.wait_tick()
    seen = @look(door) else seen
  }

  // A frame with some give can let the thumb turn wind up to the end, and then push it back.
  is_confirmed = @state_at(seen) == if goal is :locked { :locked } else { :unlocked }
  problem: Problem? = match outcome {
    :refused(cause) | :stopped(cause) | :stuck(cause) => cause
    _ if seen is some(rest) and door.refusal(rest) is some(cause) => cause
    _ if @doubt is not :trusted => :sensor_in_doubt

    // Winding up a springy stop can make even a shifted sensor show the second end.
    _ if not is_confirmed and may_have_shifted => {
      @doubt = :may_have_shifted
      :sensor_in_doubt
    }
    _ if not is_confirmed => :unconfirmed
    :arrived(_) => none
  }

  @check_against_last_turn(drive.last_turn, seen)
  Check { report: Report { state: @state_at(seen), problem }, seen }
}

// If the angle is at the end that the motor last turned away from, either a hand has put the bolt
// there or the sensor has stuck there. `seen` is the latest reading since that turn, if any.
fn Driver.check_against_last_turn(edit self, last_turn: LastTurn?, seen: Reading?) {
  turn = last_turn else return
  learned = @profile else return
  if learned.travel.is_at(turn.away_from, seen?.angle else turn.angle) {
    @doubt = @doubt.raised_to(:may_be_frozen)
  }
}

// Returns the first of a few readings that's conclusive, or else the last that was answered.
fn Driver.look(self, door: DoorRule) -> Reading? {
  claim Motor.read called and Motor.wait_tick.calls.size < status_readings
  claim @is_borne_out(@state_at(result))
  claim if last Motor.read returned some(latest) {
    result == latest
  } else {
    not @is_conclusive(result, door)
  }

  claim every Motor.read returned answer {
    answer == result or not (answer is some(seen) and door.refusal(seen) is not none)
  }

  var seen: Reading? = none
  for look in 0..status_readings {
    if look > 0 { Motor.wait_tick() }
    seen = Motor.read() else seen
    if @is_conclusive(seen, door) { break }
  }

  seen
}

// Whether a reading shows a state, or breaks the rule for the door.
fn Driver.is_conclusive(self, seen: Reading?, door: DoorRule) -> Bool {
  @state_at(seen) is not :uncertain or (seen is some(reading) and door.refusal(reading) is not none)
}

fn Driver.state_at(self, seen: Reading?) -> State {
  reading = seen else return :uncertain
  learned = @profile else return :uncertain
  if @doubt is not :trusted { return :uncertain }
  if learned.travel.is_at(:locked, reading.angle) and reading.is_door_shut { return :locked }
  if learned.travel.is_at(:unlocked, reading.angle) { :unlocked } else { :uncertain }
}

// The motor was stopped after each start, and the clutch was released after each time it engaged.
// It's released even if it never did.
spec fn has_let_go() -> Bool {
  Motor.release_clutch called
    and (after Motor.engage_clutch returned _ { Motor.release_clutch called })
    and (after Motor.turn returned _ { Motor.stop called })
}

// If the clutch was released after a movement, the thumb turn has had 20 ms to spring back.
spec fn has_sprung_back() -> Bool {
  not Motor.turn called
    or (after Motor.release_clutch returned _ { Motor.wait_tick.calls.size * tick_ms >= 20 })
}

// The motor isn't left running against a jam. With no profile to judge by, it doesn't run at all.
spec fn Driver.is_gentle(self, push: Push) -> Bool {
  if @profile is some(learned) {
    force.is_gentle(push, learned, @limits)
  } else {
    not Motor.turn called
  }
}

spec fn Driver.may_start(self, direction: Direction, goal: End) -> Bool {
  @profile is some(learned) and force.is_no_retry(direction, learned.travel.direction_to(goal))
}

// A run-up wasn't all that the motor did.
spec fn Driver.has_turned_toward(self, goal: End) -> Bool {
  @profile is some(learned) and movement.has_turned(learned.travel.direction_to(goal))
}

// An angle that stood still is in doubt until a movement reaches its end. One that jumped or left
// the travel is until a movement goes from end to end, and rests there. `unconfirmed` is a movement
// that reached its end, though the check afterward failed, perhaps by showing the other end.
spec fn Driver.doubt_follows(self, problem: Problem?, was: Doubt, goal: End) -> Bool {
  match problem {
    none => @doubt is :trusted and (was is not :may_have_shifted or @was_seen_at(goal.opposite()))
    some(:unconfirmed) => @doubt is not :may_have_shifted and was is not :may_have_shifted
    some(:sensor_jumped | :out_of_range) => @doubt is :may_have_shifted
    some(:sensor_in_doubt) => @doubt is :may_have_shifted and was is :may_have_shifted
    some(:no_movement) => @doubt == if was is :trusted { :may_be_frozen } else { was }
    _ => @doubt == was or (was is :trusted and @doubt is :may_be_frozen and Motor.turn called)
  }
}

// The angle is in doubt if the latest reading is at the end that the motor last turned away from.
spec fn Driver.doubts_end_left_behind(self) -> Bool {
  every end: End {
    if @last_turned_from(end) and last Motor.read returned some(seen) and @is_at(end, seen) {
      @doubt is not :trusted
    }
  }
}

// The same, of a turn that the driver has kept track of.
spec fn Driver.heeds(self, last_turn: LastTurn?) -> Bool {
  if last_turn is some(turn)
      and last Motor.read returned some(seen)
      and @is_at(turn.away_from, seen) {
    @doubt is not :trusted
  }
}

// This is the motor's latest turn. Without one, the angle is in doubt anyway.
spec fn Driver.has_kept_track_of(self, last_turn: LastTurn?) -> Bool {
  if last_turn is some(turn) { @last_turned_from(turn.away_from) } else { @doubt is not :trusted }
}

spec fn Driver.last_turned_from(self, end: End) -> Bool {
  @profile is some(learned)
    and last Motor.turn(direction) returned _
    and direction != learned.travel.direction_to(end)
}

// The latest reading is at this end, unless it was missed.
spec fn Driver.may_be_at(self, end: End) -> Bool {
  not (last Motor.read returned some(seen) and not @is_at(end, seen))
}

spec fn Driver.was_seen_at(self, end: End) -> Bool {
  any Motor.read returned some(seen) { @is_at(end, seen) }
}

spec fn Driver.is_at(self, end: End, seen: Reading) -> Bool {
  @profile is some(learned)
    and has_reached(
      seen.angle,
      learned.travel.angle_of(end),
      learned.travel.direction_to(end) is :clockwise,
    )
}

spec fn door_stayed_shut() -> Bool {
  every Motor.read returned answer {
    if answer is some(seen) { seen.is_door_shut }
  }
}

// The problems that a snag or a hand gives.
spec fn may_be_a_snag(problem: Problem?) -> Bool {
  problem is some(:jammed | :turned_back | :no_movement | :unconfirmed)
}

spec fn has_made_passes(count: Int) -> Bool {
  Driver.pass never failed and Driver.pass.calls.size == count
}

spec fn Driver.is_saved_in(self, block: [u8]) -> Bool {
  @profile is some(learned) and saved.keeps_state(block, learned.travel, @doubt)
}

// The state is what the latest reading shows.
spec fn Driver.is_borne_out(self, state: State) -> Bool {
  match state {
    :locked => last Motor.read returned some(seen) and @shows_locked(seen)
    :unlocked => last Motor.read returned some(seen) and @shows_unlocked(seen)
    :uncertain =>
      not (last Motor.read returned some(seen) and (@shows_locked(seen) or @shows_unlocked(seen)))
  }
}

spec fn Driver.shows_locked(self, seen: Reading) -> Bool {
  seen.is_door_shut
    and @doubt is :trusted
    and @profile is some(learned)
    and has_reached(seen.angle, learned.travel.locked_at, learned.travel.locking is :clockwise)
}

spec fn Driver.shows_unlocked(self, seen: Reading) -> Bool {
  @doubt is :trusted
    and @profile is some(learned)
    and has_reached(
      seen.angle,
      learned.travel.unlocked_at,
      learned.travel.locking is :counterclockwise,
    )
}

// The angle is at the end or up to three steps past it, and not even one step short.
spec fn has_reached(angle: Int, end: Int, is_clockwise: Bool) -> Bool {
  (if is_clockwise { angle - end } else { end - angle }).floor_mod(256) <= 3
}
