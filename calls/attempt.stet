// One attempt to lock or unlock.

part of carelock

fn Driver.attempt(edit self, goal: End, push: Push) -> Report {
  proved require push is not :firm or goal is :unlocked

  drive = match @profile {
    none => Drive.refused(:not_learned)
    some(_) if push is :firm and not @may_unlock_firmly => Drive.refused(:not_jammed)
    some(learned) => movement.move_to(goal, push, learned, @limits, edit @retries)
  }

  report = @finish(goal, drive, :either).report
  if goal is :locked and drive.last_turn is some(turn) {
    @retries.end_lock(report.problem, turn.angle)
  }

  @may_unlock_firmly = push is :ordinary and goal is :unlocked and report.problem is some(:jammed)
  if push is :ordinary and report.problem is none and drive.outcome is :arrived(arrival) {
    if edit @profile is some(learned) { learned.adapt(goal, arrival.distance, arrival.efforts) }
  }

  report
}
