// One attempt to lock or unlock.

part of carelock

fn Driver.attempt(edit self, goal: End, push: Push) -> Report {
  proved require push is not :firm or goal is :unlocked

  drive = match @profile {
    none => Drive.refused(:not_learned)
    some(_) if push is :firm and not @may_unlock_firmly => Drive.refused(:not_jammed)
    some(learned) => movement.move_to(goal, push, learned, @limits, edit @jam)
  }

  report = @finish(goal, drive, :either).report
  if goal is :locked { @note_jam(report.problem, drive.last_turn) }
  @may_unlock_firmly = push is :ordinary and goal is :unlocked and report.problem is some(:jammed)
  if push is :ordinary and report.problem is none and drive.outcome is :arrived(arrival) {
    if edit @profile is some(learned) { learned.adapt(goal, arrival.distance, arrival.efforts) }
  }

  report
}

// Keeps track of where a jam has left the bolt, until a lock succeeds.
fn Driver.note_jam(edit self, problem: Problem?, last_turn: LastTurn?) {
  left_at = last_turn?.angle else return
  @jam = match @jam {
    some(met) if problem is not none => Jam { ..met, last_left_at: left_at }
    none if problem is some(:jammed) => Jam { first_left_at: left_at, last_left_at: left_at }
    _ => none
  }
}
