// A driver for a motor that's fitted over a door's thumb turn. It learns the bolt's travel, and
// tells a locked door from a bolt that's pressing on the frame.
//
// It reaches the hardware through the port in motor.stet, and only during a call. Between calls the
// motor is stopped and the clutch is open, so the processor can sleep.
//
// This file has the public calls and what they promise. Their workings are in calls/.

pub module

// This rules out a failed index or sum, and proved.stet rules out a `panic` as well. The stricter
// `must not panic` would also cover the simulator, which panics on purpose.
must only panic explicitly

part calls/attempt, calls/check, calls/put_back, calls/refit, calls/refit_proof, calls/terms

import ./driver/doubt { Doubt }
import ./driver/force
import ./driver/learning
import ./driver/movement { Drive, LastTurn }
import ./driver/problem
import ./driver/profile { Profile, Push }
import ./driver/retry { Retries }
import ./driver/saved { Saved }
import ./driver/stroke { DoorRule, Efforts, Pass }
import ./driver/travel { End, Travel }
import ./motor { Angle, Direction, Motor, Reading, tick_ms }

pub type Limits = profile.Limits
pub type Problem = problem.Problem
pub type Block = saved.Block

// The bytes aren't a whole, undamaged block from `save`.
pub data Damaged {}

pub Damaged is Shown {
  fn text(self) -> Text { "the saved profile is damaged: learn the lock again" }
}

pub type State = locked | unlocked | uncertain

// How an attempt ended. The state is read after letting go, so it holds whatever went wrong, and
// there's no problem only if it's the state that was asked for.
pub data Report { state: State, problem: Problem? }

pub type Driver {
  limits: Limits,
  profile: Profile? = none,
  doubt: Doubt = :trusted,
  may_unlock_firmly: Bool = false,  // The latest attempt was an ordinary unlock that jammed.
  retries: Retries = Retries.new(),
  last_turn: LastTurn? = none,  // That of the latest movement, if it ran the motor. See `conclude`.
}
  // Every call that can move the bolt keeps these promises.
  claim every pub method { has_let_go() }
  claim every pub method {
    before Motor.turn { force.has_come_to_rest() }
  }
  claim every pub method { @limits == old @limits }

  // `lock`, `unlock`, `unlock_firmly` and `refit` keep these too.
  claim every pub method except [learn] { @profile?.as_learned() == (old @profile)?.as_learned() }
  claim every pub method except [learn] { @doubts_a_stuck_sensor() }
  claim every pub method except [learn] {
    before Motor.turn { last Motor.read returned some(_) }
  }
  claim every pub method except [learn] {
    before Motor.read { has_sprung_back() }
  }
  claim every pub method except [learn] {
    after Motor.release_clutch returned _ { Motor.read called }
  }

  // Each call that makes just one attempt is over in this time.
  claim every pub method except [learn, refit] { Motor.wait_tick.calls.size * tick_ms <= 11_130 }

// Makes a driver that hasn't learned its lock yet.
pub fn Driver.new(limits: Limits = Limits {}) -> Driver {
  claim result.limits == limits and result.profile is none and not result.may_unlock_firmly

  Driver { limits }
}

// Makes a driver that carries on from where `save` was called.
pub fn Driver.restore(block: [u8], limits: Limits = Limits {}) -> Driver fails Damaged {
  claim if succeeds { result.limits == limits and result.is_saved_in(block) }
  claim if succeeds { not result.may_unlock_firmly }
  claim never allocates

  found = saved.decode(block) else fail Damaged {}
  Driver { limits, profile: found.profile, doubt: found.doubt }
}

// Returns 2,057 bytes to keep through a change of battery, or none if nothing has been learned.
pub fn Driver.save(self) -> Block? {
  claim if result is some(block) { @is_saved_in(block) } else { @profile is none }
  claim never allocates

  Saved { profile: try @profile, doubt: @doubt }.encode()
}

// Learns the lock, and returns its travel in degrees. Open the door and throw the bolt fully by
// hand first. The bolt ends up withdrawn. If this fails, what was learned before is kept.
pub fn Driver.learn(edit self, locking: Direction) -> Int fails Problem uses Motor {
  claim not @may_unlock_firmly
  claim if fails { @profile == old @profile }
  claim if succeeds { learning.door_stayed_open() and @doubt is :trusted }
  claim if fails :no_movement | :sensor_jumped { @doubt is :may_have_shifted }
  claim if fails {
    @doubt == if Motor.turn called { :may_have_shifted } else { old @doubt }
  }

  claim before Motor.wait_tick { force.is_within(old @limits.max_current) }
  claim Motor.wait_tick.calls.size * tick_ms <= 81_360
  claim terminates

  @may_unlock_firmly = false
  stroke.let_go()
  by_hand = learning.read_open_door().angle

  // A frozen sensor can make learning fail in many ways, and a shifted one may be why it's needed.
  @doubt = :may_have_shifted
  @retries.forget()
  learned = learning.measure(locking, by_hand, @limits)
  @profile = learned
  @doubt = :trusted
  learned.travel.steps() * 360 / motor.steps_per_turn
}

// Throws the bolt, if the door is shut. It backs off from a jam, and doesn't try again.
pub fn Driver.lock(edit self) -> Report uses Motor {
  claim before Motor.engage_clutch { last Motor.read returned some(seen) and seen.is_door_shut }
  claim not @may_unlock_firmly

  claim @has_attempted(:locked, result, old self)
  claim before Motor.turn(direction) { (old self).may_start(direction, :locked) }
  claim before Motor.wait_tick { (old self).is_gentle(:ordinary) }
  claim terminates

  @attempt(:locked, :ordinary)
}

// Withdraws the bolt. It backs off from a jam, and doesn't try again.
pub fn Driver.unlock(edit self) -> Report uses Motor {
  claim @may_unlock_firmly == (result.problem is some(:jammed))

  claim @has_attempted(:unlocked, result, old self)
  claim before Motor.turn(direction) { (old self).may_start(direction, :unlocked) }
  claim before Motor.wait_tick { (old self).is_gentle(:ordinary) }
  claim terminates

  @attempt(:unlocked, :ordinary)
}

// Tries once more after an `unlock` that jammed, with all the force that's allowed. It learns
// nothing, since what it overcomes may be a jam.
pub fn Driver.unlock_firmly(edit self) -> Report uses Motor {
  claim not @may_unlock_firmly
  claim old @may_unlock_firmly or (Motor.engage_clutch never called and Motor.turn never called)
  claim (result.problem is some(:not_learned)) == (@profile is none)
  claim (result.problem is some(:not_jammed))
    == (@profile is not none and not old @may_unlock_firmly)
  claim @profile == old @profile

  claim @has_attempted(:unlocked, result, old self)
  claim before Motor.turn(direction) { (old self).may_start(direction, :unlocked) }
  claim before Motor.wait_tick { (old self).is_gentle(:firm) }
  claim terminates

  @attempt(:unlocked, :firm)
}

// Measures the normal effort afresh, on a door that's shut and unlocked. It throws and withdraws
// the bolt three times. The first problem ends that, and leaves the profile as it was. A bolt
// that's then out is put back, if it can be.
pub fn Driver.refit(edit self) -> Report uses Motor {
  // It starts only from unlocked, makes each pass with the door shut, and moves nothing if refused.
  claim before Motor.engage_clutch {
    Motor.engage_clutch called or (old self).is_borne_out(:unlocked)
  }

  claim before Motor.engage_clutch {
    Driver.pass failed _ or (last Motor.read returned some(seen) and seen.is_door_shut)
  }

  claim if result.problem is some(:not_learned | :not_unlocked) { Motor.engage_clutch never called }
  claim Driver.pass called or (Motor.engage_clutch never called and Motor.turn never called)

  // It succeeds only after six good passes, on a door that isn't too stiff.
  claim if result.problem is none { door_stayed_shut() and has_made_passes(6) }
  claim if result.problem is none { @profile is some(learned) and learned.is_within(@limits) }

  // A pass that failed is followed only by putting the bolt back, once, if it allows that.
  claim before Driver.pass { Driver.pass never failed }
  claim every Driver.pass failed setback { setback.may_put_back == (Driver.put_back called) }
  claim every Driver.pass(_, goal) failed setback {
    if goal is :unlocked and may_be_a_snag(setback.report.problem) { not setback.may_put_back }
  }

  claim before Driver.put_back(_, failed) {
    Driver.put_back never called and any Driver.pass failed setback { setback.report == failed }
  }

  claim every Driver.put_back(left) returned report { result == report and @doubt == left.doubt }
  claim before Driver.put_back {
    after Driver.pass failed _ { Motor.turn never called }
  }

  claim after Driver.put_back returned _ { Motor.turn never called }
  claim Driver.put_back called
    or after Driver.pass failed setback { result == setback.report and Motor.turn never called }

  // It reports as `unlock` does. Where the bolt was put back, each movement has its own claims.
  claim @is_borne_out(result.state)
  claim if result.state is :locked { not @last_turned_from(:locked) }
  claim if result.problem is none { result.state == :unlocked } else { @profile == old @profile }
  claim Driver.withdraw called or @doubt_follows(result.problem, old @doubt, :unlocked)
  claim Driver.withdraw called or stroke.reports_doubt(result.problem)
  claim if result.problem is some(:jammed) { Driver.withdraw called or movement.has_backed_off() }

  // `put_back` reports `no_reading` only if it was given that.
  claim if result.problem is some(:no_reading) {
    Driver.put_back called or force.has_missed_twice_running()
  }

  claim before Driver.put_back(_, failed) {
    failed.problem is not some(:no_reading) or force.has_missed_twice_running()
  }

  claim not @may_unlock_firmly
  claim before Motor.wait_tick { (old self).is_gentle(:refitting) }
  claim Motor.wait_tick.calls.size * tick_ms <= 80_000
  claim terminates

  @may_unlock_firmly = false
  refitted = @measure_afresh() catch setback {
    return if setback.may_put_back { @put_back(setback.report) } else { setback.report }
  }

  if not refitted.is_within(@limits) { return Report { state: :unlocked, problem: :too_stiff } }

  @profile = refitted
  Report { state: :unlocked, problem: none }
}

// Reads the sensors, and doesn't move anything. The resident may have turned the lock by hand since
// the last call, so no earlier answer is remembered.
pub fn Driver.status(self) -> State uses Motor {
  claim @is_borne_out(result)
  claim Motor.engage_clutch never called and Motor.turn never called
  claim Motor.read called and Motor.wait_tick.calls.size * tick_ms <= 30
  claim terminates

  // It's uncertain only after four looks, with a tick for each retry, that all showed neither end.
  claim Motor.read.calls.size == Motor.wait_tick.calls.size + 1
  claim if result is :uncertain {
    Motor.read.calls.size == 4
      and every Motor.read returned answer {
        not (answer is some(seen) and (@shows_locked(seen) or @shows_unlocked(seen)))
      }
  }

  @state_at(@look_for_state(:either))
}

// Returns how much of the motor's force the door normally takes, as a percentage, or none if
// nothing has been learned. It tells when to send a joiner.
pub fn Driver.strain(self) -> Int? uses nothing {
  claim (result is none) == (@profile is none)
  claim if result is some(percent) and @profile is some(learned) {
    0 <= percent <= 100
      and force.is_strained(percent, learned, @limits)
      and (percent == 100 or not force.is_strained(percent + 1, learned, @limits))
  }

  @profile?.strain(@limits)
}
