# Notes

## Rules that must always hold
1. I'm told "locked" only when the bolt has reached its learned end and the door is shut.
2. I can always turn my lock by hand afterward: every attempt, even a failed one, ends with the motor stopped and the clutch released.
3. A jammed movement never changes the learned profile.
4. The motor doesn't keep forcing a jam, or my hand. It stops and backs off.
5. Nothing keeps the driver awake for long, whatever the sensors say.
6. A lock that's no stiffer than when it was learned isn't called jammed, however light its movements have been since.
7. The motor never runs on past two missed readings in a row, and a missed reading never lets it keep forcing a jam.

## Other rules
- The driver relies on a door contact, which is read with the other sensors. A thrown bolt on an open door is uncertain.
- **Doubt.** While the angle is in doubt the state is uncertain, even across a save. Learning the lock again removes any doubt.
  - The sensor *may be frozen* once the thumb turn has failed to follow the motor. That includes any attempt that runs the motor and never sees the angle go two steps with it, as when a hand holds it from the start. Any movement that reaches its end removes this doubt.
  - It *may have shifted* once an attempt has seen the angle jump or leave the learned travel (and not spring back, as below), or learning has failed after the motor ran. Only a movement from one end to the other removes this doubt, and only if the check after letting go confirms it. Any other that reaches its end still moves the bolt, and reports `sensor_in_doubt`.
- A bolt that's already within two steps of its end takes a run-up: it's moved three steps away and pressed home again, in about 200 ms. That shows that the sensor works. So unlocking an unlocked door throws the bolt by 17 degrees for a moment. A run-up that's resisted is a jam, and a problem during one can leave the bolt that far from its end.
- A jam backs the thumb turn off by three steps, or less if that's resisted too. A hand that holds it or forces it back counts as a jam. Any other problem just stops the motor.
- A bolt that reached its end gets up to eight looks after letting go, before the attempt is called `unconfirmed`. The motor doesn't back off from that.
- The current is ignored for the first 30 ms of each start, when the motor draws an inrush.
- Locking stops an eighth below the most current that's allowed, so that there's force in reserve for unlocking. An effort that's normal for locking is normal for unlocking too, but not the other way round. Unlocking backs off from a jam just as locking does, so a badly pinched bolt keeps a worker out until the door is eased or a key is used.
- Learning needs the door open, so a door that rubs by some 200 mA more when it's shut jams at every `lock`, and learning again doesn't help. So does one that swells that much while only a hand locks it.
- Locking is refused on an open door, and stops if the door opens, though a run-up or backing off finishes first. Unlocking ignores the door.
- A movement stops once it's four steps past its end, and lets go. If the thumb turn rests within a step of the end 20 ms later, it has arrived. Otherwise, or if the sensors don't answer twice, it's `out_of_range`.
- Nothing moves if the angle is more than three steps outside the learned travel. The lock has to be learned again.
- A movement stops after 250 ms without a step, or after 10 s, which is 10 ms longer if it has missed a reading. Two misses in a row while backing off stop the motor, and the problem is still `jammed`.
- The angle has jumped if it moves more than four steps in a tick, or more than eight across a missed reading.
- A good movement raises the normal effort by a quarter of the difference, or lowers it by at most 2 mA, but never below what learning measured at that angle, in that direction.
- Learning is refused if the bolt can go further in the direction that's said to lock it. It visits each end four times, and fails unless two of the first three visits agree and the others are within a step. The normal effort is the middle one of three passes each way. It takes any resistance above `max_current` for an end, so it lets go there, and its next pass goes the other way.
- Learning fails as `too_stiff` if a normal effort comes within a 24th of `max_current` of its direction's limit: by default, above 751 mA for locking or 863 mA for unlocking. A lock that stops the motor outright may fail as `travel_too_short` or `ends_differ` first.
