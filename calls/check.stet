// Reads the state, for `status` and for the check after letting go.

part of carelock

// How a movement ended, and the reading that its state was taken from, if any was answered.
data Check { report: Report, seen: Reading? }

// A sensor may flicker at an end, or miss a reading, so a search takes up to this many looks.
const most_looks = 4

// Lets go after a movement, and checks where the bolt has come to rest.
fn Driver.finish(edit self, goal: End, drive: Drive, door: DoorRule) -> Check {
  claim @last_turn == drive.last_turn and @doubts_end_on_record()

  // A movement that reached its end is doubted only if the check may have shown the other one.
  claim if result.report.problem is some(:unconfirmed) and drive.outcome is :arrived(_) {
    @doubt is :trusted or (drive.last_turn is some(turn) and @may_be_at(turn.away_from))
  }

  outcome = drive.outcome
  stroke.let_go()
  if outcome is not :refused(_) { stroke.settle() }
  was_shift_suspected = @doubt is :may_have_shifted
  @doubt = outcome.doubt_after(@doubt)
  @last_turn = drive.last_turn

  var seen = @look_for_state(door)

  // A bolt that arrived is most likely home, so it's worth staying awake to rule out a flicker.
  if not @is_conclusive(seen, door) and outcome is :arrived(_) and @doubt is :trusted {
    Motor.wait_tick()
    seen = @look_for_state(door) else seen
  }

  problem: Problem? = match outcome {
    :refused(cause) | :stopped(cause) | :stuck(cause) => cause
    _ if seen is some(rest) and door.refusal(rest) is some(cause) => cause
    _ if @state_at(seen) == if goal is :locked { :locked } else { :unlocked } => none

    // A frame with some give can let the thumb turn wind up to the end, and then push it back. In
    // that way, even a shifted sensor can show the second end.
    :arrived(_) => if was_shift_suspected { :sensor_in_doubt } else { :unconfirmed }
  }

  Check { report: @conclude(problem, seen), seen }
}

// Turns what was seen after a movement into a report. Each state that follows one comes from here,
// since what was seen may itself cast doubt.
fn Driver.conclude(edit self, problem: Problem?, seen: Reading?) -> Report {
  @doubt = @doubt.raised_to(@doubt_from_check(problem, seen))
  Report { state: @state_at(seen), problem }
}

fn Driver.doubt_from_check(self, problem: Problem?, seen: Reading?) -> Doubt {
  // A movement from end to end rules out a shift only if the check confirms it.
  if problem is some(:sensor_in_doubt) { return :may_have_shifted }

  // If the angle is at the end that the motor last turned away from, either a hand has put the bolt
  // there or the sensor has stuck there.
  turn = @last_turn else return :trusted
  learned = @profile else return :trusted
  angle = seen?.angle else turn.angle
  if learned.travel.is_at(turn.away_from, angle) { :may_be_frozen } else { :trusted }
}

// Returns the first of a few readings that's conclusive, or else the last that was answered.
fn Driver.look_for_state(self, door: DoorRule) -> Reading? {
  claim Motor.read called and Motor.wait_tick.calls.size < most_looks
  claim @is_borne_out(@state_at(result))
  claim if last Motor.read returned some(latest) {
    result == latest
  } else {
    not @is_conclusive(result, door)
  }

  claim every Motor.read returned answer {
    answer == result or not (answer is some(seen) and door.refusal(seen) is not none)
  }

  look(most_looks, seen => @is_conclusive(seen, door))
}

// Returns the first of a few readings that's at the unlocked end, or else the last. Unlike the
// state, this says where the angle is even while that's in doubt.
fn look_for_bolt(ends: Travel) -> Reading? {
  claim Motor.read called and Motor.wait_tick.calls.size <= most_looks
  claim if last Motor.read returned some(latest) {
    result == latest
  } else {
    result is none and force.has_missed_twice_running()
  }

  early = look(most_looks - 1, seen => ends.is_at(:unlocked, seen.angle))
  if early is some(seen) and ends.is_at(:unlocked, seen.angle) { return seen }

  // The motor may start from the last look, so an earlier reading can't stand in for it.
  Motor.wait_tick()
  movement.read_at_rest()
}

// Reads a tick apart. Returns the first reading that's wanted, or else the last that was answered.
fn look(tries: Int, is_wanted: pure fn(Reading) -> Bool) -> Reading? {
  var latest: Reading? = none
  for tried in 0..tries {
    if tried > 0 { Motor.wait_tick() }
    latest = Motor.read() else latest
    if latest is some(seen) and is_wanted(seen) { break }
  }

  latest
}

// Whether a reading shows a state, or breaks the rule for the door.
fn Driver.is_conclusive(self, seen: Reading?, door: DoorRule) -> Bool {
  @state_at(seen) is not :uncertain or (seen is some(reading) and door.refusal(reading) is not none)
}

fn Driver.state_at(self, seen: Reading?) -> State {
  reading = seen else return :uncertain
  learned = @profile else return :uncertain
  if @doubt is not :trusted { return :uncertain }
  if learned.travel.is_at(:locked, reading.angle) and reading.is_door_shut { return :locked }
  if learned.travel.is_at(:unlocked, reading.angle) { :unlocked } else { :uncertain }
}
