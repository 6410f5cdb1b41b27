// A run-up is a short stroke away from the goal, which some movements make before they drive home.

part of movement

// Enough to see that the sensor follows the motor.
const run_up_steps = 3

data RunUp { max_steps: Int, enough_ticks: Size? = none }

// Returns the run-up that a bolt needs when it's this many steps from its goal, if it needs one.
fn choose_run_up(
  from: Angle,
  distance: Int,
  ends: Travel,
  must_test_sensor: Bool,
  retried: Jam?,
) -> RunUp? {
  proved require distance >= -overshoot_steps

  // A sensor that froze at the end would make any jam look like the stop. So it has to be seen
  // following the motor.
  if must_test_sensor and distance < run_up_steps { return RunUp { max_steps: run_up_steps } }

  // A retry has to be past its inrush when it meets the jam.
  jam = try retried
  room = ends.steps() - distance
  if room <= 0 { return none }
  RunUp { max_steps: room, enough_ticks: jam.run_up_ticks(from, ends) }
}

// Returns what a drive home comes to, given the run-up that went before it.
fn Drive.after(self, run_up: Leg) -> Drive {
  outcome: Outcome = match @outcome {
    // A run-up may wind a stop up until even a shifted sensor shows the other end.
    :arrived(arrival) => :arrived(Arrival { ..arrival, is_from_other_end: false })
    :stuck(problem) => failed(problem, run_up.run.has_moved)
    other => other
  }

  Drive { ..self, outcome }
}

// If the sensor is frozen, a run-up has taken the bolt a long way unseen. It comes home in the same
// time, and backing off from whatever it meets would only take it away again.
fn undo_unseen(
  run_up: Leg,
  goal: End,
  push: Push,
  distance: Int,
  learned: Profile,
  limits: Limits,
) -> Drive {
  proved require push is not :firm or goal is :unlocked
  proved require distance <= travel.max_steps + overshoot_steps

  home = run_toward(goal, push, run_up.run.furthest, distance, learned, limits)
  has_jumped = home.ending is :fault(:sensor_jumped)
  problem: Problem = if has_jumped { :sensor_jumped } else { :no_movement }
  home.end_with(failed(problem, run_up.run.has_moved))
}
