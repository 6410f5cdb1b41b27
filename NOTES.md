# Notes

## Rules that must always hold
1. I'm told "locked" only when the bolt has reached its learned end and the door is shut.
2. I can always turn my lock by hand afterward: every attempt, even a failed one, ends with the motor stopped and the clutch released.
3. A jammed movement never changes the learned profile.
4. The motor doesn't keep forcing a jam, or my hand. It stops and backs off.
5. Nothing keeps the driver awake for long, whatever the sensors say.
6. A lock that's no stiffer than when it was learned isn't called jammed, however light its movements have been since.
7. The motor never runs on past two missed readings in a row, and a missed reading never lets it keep forcing a jam.
8. The motor unlocks firmly at most once for each jammed unlock, and never as a first try.
9. A refit that reports a problem leaves the profile as it was, so a bolt on the frame is never learned as normal.
10. A refit that fails still reports a problem, even when the bolt is back.
11. A refit that's refused moves nothing, so a door that shows as locked stays locked.
12. A call whose last push was to withdraw the bolt never tells me "locked".
13. Trying to lock again after a jam neither works my door open nor works the bolt through the jam. A rub that measures under the limit on a later try isn't a jam that time, so that try may lock the door.
14. When a snag or a hand ends one of a refit's withdrawals, the motor doesn't push that way again, whatever problem is reported.

They hold for every call, including a firm unlock and a refit.

## Other rules
- The driver relies on a door contact, which is read with the other sensors. A thrown bolt on an open door is uncertain.
- **Doubt.** While the angle is in doubt the state is uncertain, even across a save. Learning the lock again removes any doubt.
  - The sensor *may be frozen* once the thumb turn has failed to follow the motor. That includes any attempt that runs the motor and never sees the angle go two steps with it, as when a hand holds it from the start. It also may be if a call runs the motor, and its last answered reading is at the end that the motor last turned away from, with the door open or shut. That holds even if a hand really put the bolt there, and doesn't change the problem that's reported. Any movement that reaches its end removes this doubt.
  - It *may have shifted* once an attempt has seen the angle jump or leave the learned travel (and not spring back, as below), or learning has failed after the motor ran. Only a movement from one end to the other removes this doubt, and only if the check after letting go confirms it, and the angle never moved more than four steps across a miss. Any other that reaches its end still moves the bolt, and reports `sensor_in_doubt`.
- A bolt that's already within two steps of its end takes a run-up: it's moved three steps away and pressed home again, in about 200 ms. That shows that the sensor works. So unlocking an unlocked door throws the bolt by 17 degrees for a moment. A run-up that's resisted is a jam, and a problem during one can leave the bolt that far from its end.
- A run-up that stops with `no_movement` is still brought home, with the usual limits and rule for the door, but with no backing off. The problem stays `no_movement`, unless the angle jumps on the way home, which is `sensor_jumped`.
- A jam backs the thumb turn off by three steps, unless it's a retry's, or less if that's resisted too. A hand that holds it or forces it back counts as a jam. Any other problem just stops the motor.
- **A retry** is a `lock` after one that jammed, with the angle within a step of where the last try left it. Calls that move nothing may come between them, and so may retries that fail in any way. Once a lock succeeds, any other call runs the motor or the driver is restored, the next jam is a first one. Unlocking has no retries.
  - It first backs away for up to 40 ms, or 10 ms more after a miss, so that the inrush doesn't hide the jam. Within two steps of the locked end it takes the usual run-up instead, and at the unlocked end it takes none.
  - If it jams, it backs off to where the first jam left the bolt, even if it got further this time. That takes at least a tick, and stops if it's resisted or after 500 ms.
  - One that gains less than two steps may cast doubt, as a frozen sensor would. One that took a run-up doesn't count as going from end to end.
- A battery that stalls below a movement's limit can't show it a jam. The motor presses for 250 ms, lets go without backing off, and reports `no_movement`. That goes for a firm unlock and a refit too.
- A bolt that reached its end gets up to eight looks after letting go, before the attempt is called `unconfirmed`. The motor doesn't back off from that.
- The current is ignored for the first 30 ms of each start, when the motor draws an inrush.
- Locking stops an eighth below the most current that's allowed, so that there's force in reserve for unlocking. An effort that's normal for locking is normal for unlocking too, but not the other way round. Unlocking backs off from a jam just as locking does, so a badly pinched bolt keeps a worker out until a firm unlock frees it, the door is eased or a key is used.
- Learning needs the door open, so a door that rubs by some 200 mA more when it's shut jams at every `lock` until it's refitted. So does one that swells that much while only a hand locks it.
- Locking is refused on an open door, and stops if the door opens, though a run-up or backing off finishes first. Unlocking ignores the door.
- A movement stops once it's four steps past its end, and lets go. If the thumb turn rests within a step of the end 20 ms later, it has arrived. Otherwise, or if the sensors don't answer twice, it's `out_of_range`.
- Nothing moves if the angle is more than three steps outside the learned travel. The lock has to be learned again.
- A movement stops after 250 ms without a step, or after 10 s, which is 10 ms longer if it has missed a reading. Two misses in a row while backing off stop the motor, and the problem is still `jammed`.
- The angle has jumped if it moves more than four steps in a tick, or more than eight across a missed reading.
- A good `lock` or `unlock` raises the normal effort by a quarter of the difference, or lowers it by at most 2 mA, but never below what learning measured at that angle, in that direction.
- Learning is refused if the bolt can go further in the direction that's said to lock it. It visits each end four times, and fails unless two of the first three visits agree and the others are within a step. The normal effort is the middle one of three passes each way. It takes any resistance above `max_current` for an end, so it lets go there, and its next pass goes the other way.
- Learning fails as `too_stiff` if a normal effort comes within a 24th of `max_current` of its direction's limit: by default, above 751 mA for locking or 863 mA for unlocking. A lock that stops the motor outright may fail as `travel_too_short` or `ends_differ` first.
- **A firm unlock** is allowed only if the latest lock, unlock, firm unlock, refit or learning was an ordinary unlock that reported `jammed`. Any of those ends that leave, even one that's refused and moves nothing. The leave isn't saved.
  - On its way, only an effort above `max_current` is a jam. The ordinary limit applies at the unlocked end, in a run-up's steps away and in backing off. A run-up's way home is firm. It never changes the profile, and is otherwise an ordinary unlock.
- **A refit** starts only with the door shut and the state unlocked, for which it takes more looks if the first shows neither end. One that's refused casts no doubt, even if the angle is outside the travel.
  - It throws and withdraws the bolt three times, with up to each direction's most, at the ends too. It backs off from a jam with the ordinary limits.
  - Each pass is checked as a lock or unlock is, and the first problem ends the passes.
  - Any reading that shows the door open ends them with `door_open`, even in the check after a pass, unless it has already met another problem.
  - The normal effort becomes the middle one of three passes each way, but never less than what learning measured. A pass that's too quick to measure counts as the normal effort that the lock already had. `too_stiff` is judged on the result, by learning's rule.
- **Putting the bolt back.** After a pass that failed, the refit makes one try at withdrawing a bolt that's out, with the door open or shut. It doesn't after a withdrawal that ends as `jammed`, `turned_back`, `no_movement` or `unconfirmed`, even if a hand has since let go. Nor does it after one that met a jam or seemed to reach its end, and then reported another problem.
  - The bolt is out if four more looks don't show the angle at the unlocked end, whatever the doubt. Nothing moves if the sensors don't answer, or if the angle is outside the travel, which is `out_of_range`.
  - It has the limits of a firm unlock: `max_current` on its way, and the ordinary ones at the unlocked end and in backing off. But it counts as one of the refit's withdrawals, so rule 8 asks for no leave, and it gives none.
  - It takes a run-up only while the angle is in doubt. Otherwise the pass has just shown that the sensor works, and a run-up could meet the frame again.
  - It's checked, and casts or removes doubt, as an unlock does. So a refit may report `no_movement` or `sensor_jumped` with the state unlocked.
  - The refit reports the state afterward, and the pass's problem. Only a new `no_movement`, `sensor_jumped` or `out_of_range` takes its place.
  - With this, a refit waits for at most 80 s.
- **The strain** is the highest normal effort as a percentage of its direction's most, for whichever direction that's greater. It's rounded down, and at most 100, which it also is if `max_current` is 0.
