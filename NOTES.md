# Notes

## Rules that must always hold
These hold for every call, including a firm unlock and a refit.

1. I'm told "locked" only when the bolt has reached its learned end and the door is shut, and never by a call whose last push was to withdraw the bolt.
2. I can always turn my lock by hand afterward: every attempt, even a failed one, ends with the motor stopped and the clutch released.
3. A jammed movement, or a refit that reports any problem, leaves the profile as it was. So a bolt on the frame is never learned as normal.
4. The motor doesn't keep forcing a jam, or my hand, even if a reading is missed. It stops and backs off. It never runs on past two missed readings in a row.
5. Nothing keeps the driver awake for long, whatever the sensors say.
6. A lock that's no stiffer than when it was learned isn't called jammed, however light its movements have been since.
7. The motor unlocks firmly at most once for each jammed unlock, and never as a first try.
8. A refit that fails still reports a problem, even when the bolt is back. One that's refused moves nothing, so a door that shows as locked stays locked.
9. Trying to lock again after a jam neither works my door open nor works the bolt through the jam. A rub that measures under the limit on a later try isn't a jam that time.
10. When a snag or a hand ends one of a refit's withdrawals, the motor doesn't push that way again, whatever problem is reported.

## Other rules
These are the ones that neither SPEC.md nor README.md gives.

### Doubt
- The sensor *may be frozen* once the thumb turn has failed to follow the motor, even if that's because a hand held it from the start. It also may be if a call runs the motor, and its last answered reading is at the end that the motor last turned away from, with the door open or shut. That doesn't change the problem that's reported. Any movement that reaches its end removes this doubt.
- It *may have shifted* once an attempt has seen the angle jump or leave the travel, or learning has failed after the motor ran. Only a movement from one end to the other removes this doubt. The check after letting go has to confirm it, it mustn't have taken a run-up, and the angle mustn't have moved more than four steps across a miss. Any other movement that reaches its end reports `sensor_in_doubt`.

### Movements
- Nothing moves if the angle is more than three steps outside the learned travel, which is `out_of_range`.
- Locking stops if the door opens, though a run-up or backing off finishes first. Unlocking ignores the door.
- A movement stops after 250 ms without a step, or after 10 s, which is 10 ms longer if it has missed a reading. Two misses in a row are `no_reading` if the bolt is still on its way. In backing off they stop the motor, and the problem is still `jammed`.
- A movement stops once it's four steps past its end, and lets go. If the thumb turn rests within a step of the end 20 ms later, it has arrived. Otherwise, or if the sensors don't answer twice, it's `out_of_range`.
- A bolt that reached its end gets up to eight looks after letting go, before the attempt is called `unconfirmed`. The motor doesn't back off from that.
- A jam backs the thumb turn off by three steps, or less if that's resisted too. A hand that holds it or forces it back counts as a jam. Any other problem just stops the motor. Unlocking backs off too, so a badly pinched bolt keeps a worker out until a firm unlock frees it, the door is eased or a key is used.
- A bolt within two steps of its end takes a run-up of three steps, in about 200 ms. So unlocking an unlocked door throws the bolt by 17 degrees for a moment. A run-up that's resisted is a jam, and a problem during one can leave the bolt that far from its end.
- A run-up that stops with `no_movement` is brought home with the usual limits, but with no backing off. The problem stays `no_movement`, unless the angle jumps on the way.

### Retries
- A retry is a `lock` after one that jammed, with the angle within a step of where the last try left it. Calls that move nothing may come between them, and so may retries that fail in any way. Once a lock succeeds or any other call runs the motor, the next jam is a first one. Unlocking has no retries.
- It first backs away for 40 ms, so that the inrush doesn't hide the jam. That's 10 ms less for each step that the bolt has lost since the first jam, down to 10 ms, and may be 10 ms more after a miss. Within two steps of the locked end it takes the usual run-up instead, and at the unlocked end it takes none.
- If it jams, it backs off to where the first jam left the bolt, even if it got further this time. That takes at least a tick, and stops if it's resisted or after 500 ms.

### Learning and the normal effort
- Learning is refused if the bolt can go further in the direction that's said to lock it. It visits each end four times, and fails unless two of the first three visits agree and the others are within a step. It takes any resistance above `max_current` for an end, so it lets go there, and its next pass goes the other way.
- The normal effort is the middle one of three passes each way, in learning and in a refit. Learning again forgets a refit.
- Learning fails as `too_stiff` if a normal effort comes within a 24th of `max_current` of its ceiling: by default, above 751 mA for locking or 863 mA for unlocking. A lock that stops the motor outright may fail as `travel_too_short` or `ends_differ` first.
- A good `lock` or `unlock` raises the normal effort by a quarter of the difference, or lowers it by at most 2 mA. An effort that's normal for unlocking isn't thereby normal for locking.
- Learning needs the door open, so a door that rubs by some 200 mA more when it's shut jams at every `lock` until it's refitted. So does one that swells that much while only a hand locks it.
- `restore` also takes the 1,033 bytes that earlier versions saved, and counts their efforts as the learned ones.
- The strain is 100 if `max_current` is 0.

### A firm unlock
- Any attempt, refit or learning ends the leave to unlock firmly, even one that's refused and moves nothing. `status`, `strain` and `save` don't.
- The way home from its run-up is firm too.

### A refit
- One that can't start reports the first of `not_learned`, `no_reading`, `door_open` and `not_unlocked` that applies. It takes more looks if the first shows neither end. It casts no doubt, even if the angle is outside the travel.
- Its passes may push up to the ceiling, at the ends too. A pass that's too quick to measure counts as the normal effort that the lock already had.
- Any reading that shows the door open ends the passes with `door_open`, even in the check after one, unless it has already met another problem.
- It puts the bolt back with the door open or shut. The bolt is out if four more looks don't show the angle at the unlocked end, whatever the doubt. This counts as one of its withdrawals, so it needs no leave to unlock firmly, and gives none.
- Putting the bolt back is checked, and casts or removes doubt, as an unlock does. So a refit may report `no_movement` or `sensor_jumped` with the state unlocked.
