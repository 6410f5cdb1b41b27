# Reviews

## 2027-01-08, at e96b8da

Tried through a caller that isn't committed, on the simulator, in over 300,000 runs on generated locks: refits that meet frames, snags, hands, an opening door, silence, a slipping clutch or a tired battery; sensors that freeze during a call; and a change of battery or of misses after learning or a refit. Also every cut and every flipped bit of a saved block, which were all refused. Nothing panicked, and with a working sensor no refit reported a false state.

Each case starts from `Door.new()` with any changes given, learned clockwise and then shut. The bolt is withdrawn at 0 and thrown at 90.

### Bugs, worst first

**1. A sensor that sticks at the locked end early in an unlock gives a lasting false "locked".**
- Input: `lock()`, then `door.schedule(80, :sensor(:frozen(16)))`, then `unlock()`. The reading goes back three or four steps and stays there. Any time from 60 to 90 ms does it.
- Right: uncertain, as it is at 50 and at 100 ms. Rule 1 allows "locked" only with the bolt at its end, and README.md excuses only a sensor that freezes during sleep.
- Seen: locked and `turned_back`, with the bolt at about 69. `status()` says locked too, even once a hand has turned the bolt to 0. A refit does the same with `:frozen(15)` at 500 ms, and leaves the bolt at 64.

**2. With a frozen sensor, `lock` unlocks a locked door, and `unlock` locks an unlocked one.**
- Input: `lock()`, then `door.sensor = :frozen(16)`, then `lock()` three times. Or, unlocked, `door.sensor = :frozen(0)` and `unlock()` three times.
- Right: uncertain, with the bolt near where it was. NOTES.md says that a run-up moves it 17 degrees, that a problem can leave it "that far from its end", and that a jam backs off "three steps, or less". README.md warns only of backing off, under a refit's limits.
- Seen: the locks leave the bolt at 24, 63 and 0, so the house is open. The unlocks leave it at 66, 27 and 90, so the worker is shut out of a door that wasn't locked, and `unlock_firmly` has no leave. Each call does report uncertain and `no_movement`.
- Likewise, if the sensor freezes at the end of a refit's first throw (`:frozen(15)` at 400 ms), the refit ends with the bolt thrown to 62, though nothing was in its way.

**3. After a good refit, a door that hasn't changed can jam at every `lock`.** It needs a fast motor. With the first input's battery, about 1 in 400 generated locks jammed, and a third of those did every time.
- Input: `degrees_per_second` 900, learned, then `rubbing` 350. `refit()` succeeds, with a strain of 78. Then `stall_current` falls to 1000, which is still above `max_current`. Call `lock()` and `unlock()` ten times.
- Or, on a full battery: `degrees_per_second` 500 and `sensor_zero` 1, learned, then `rubbing` 300. Every second reading is missed during the refit, which succeeds, and none afterward.
- Right: locked each time. Nothing is in the way, and README.md says that a door that takes up to 735 mA "is refitted and then works", and that a lock works through single misses.
- Seen: all ten locks report `jammed`, and leave the bolt at about 30. After misses in a refit, a few short locks lock and then jam in `unlock` (`travel` 60, 900 degrees a second, `rubbing` 350).

### For the owner to decide

These look deliberate, but could hurt a user.
- **A refit can leave the door locked.** A hand that holds the thumb turn from 400 to 500 ms stops the first withdrawal. The refit reports `jammed`, and leaves the bolt at 90 though the hand has gone. The ticket asks for it to be withdrawn. This is the open question in NOTES.md.
- **A snag that isn't recognized as a jam is pushed twice,** which is what that choice is meant to prevent. With `snag_at` 30 on a battery that stalls at 850 mA, a refit presses for 600 ms in all. On a lock learned with a stiffness of 30, and `snag_at` 20, the withdrawal is `unconfirmed`, and putting the bolt back pushes the snag again with a firm unlock's limit.
- **A shifted sensor gives a false "locked",** as README.md warns. With `:shifted(30.0)` and the frame at 60, `lock()` reports locked and no problem. Rarely, so does one that freezes just as a springy frame near the end is wound up.
- **A lock can be learned backward,** as README.md warns. After `learn(:counterclockwise)` with the bolt withdrawn, `lock()` reports locked with the bolt at 0.
- **A flat battery leaves the bolt on the frame,** as the owner has settled. With a stall at 350 mA and the frame at 60, `lock()` reports `no_movement` and leaves it at 60.

## 2027-01-08, a second review, at 54008e6

Looked where the first didn't, through a caller in another package that isn't committed, on the simulator, with over 500,000 generated locks. Tried: learning that meets hands, a slipping clutch, a frozen sensor, a shutting door, the wrong direction or a bolt that's not quite thrown; very stiff locks; other `Limits`; calls repeated after a jam; hundreds of run-ups and partial movements; small shifts of the sensor; README.md's example; and a block that an earlier version really saved, which restored and worked. Nothing panicked, and no retry made a frame or a snag pass for an end.

Cases start as in the first review. In all three bugs the sensor works and the battery is full.

### Bugs, worst first

**1. On a door that has swollen further since its refit, `lock` withdraws a thrown bolt, and each retry withdraws more.**
- Input: `rubbing` 400, `refit()` and `lock()`, which both succeed. Then `rubbing` 600, so that the door takes up to 880 mA. `status()` says locked. Call `lock()` seven times.
- Right: locked, or `jammed` with the bolt still near its end. NOTES.md says that a problem in a run-up can leave it 17 degrees from there. Asking to lock a door shouldn't work it open.
- Seen: the first call reports locked. The rest report uncertain and `jammed`, and leave the bolt at 67, 61, 56, 50, 42 and 33. Further calls don't throw it again. With each of 200 seeds for the noise, twelve calls left it more than half withdrawn. A door that swells by 10 mA a visit until it jams, and then to 570, does the same with no refit, once a hand has locked it.

**2. Learning takes a stiff stretch for the unlocked end, and `unlock` then reports unlocked with the bolt two thirds out.** It needs a fast motor and a low limit. Of generated locks that were too stiff for the limit, about 1 in 130 was learned this way at a `max_current` of 500, 1 in 580 at 600, and none at 700, 800 or the default 900.
- Input: `travel` 140, `friction` 236 and `degrees_per_second` 800, with `Limits { max_current: 500 }`. Throw the bolt by hand, `learn(:clockwise)`, shut the door, `lock()` and `unlock()`.
- Right: learning fails, as it does at 300 or 600 degrees a second. The middle of the travel takes 552 mA, and README.md and NOTES.md say that a lock that's too stiff is refused.
- Seen: learning returns a travel of 45. `unlock()` reports unlocked and no problem with the bolt at 94, and `status()` agrees. Once a hand really withdraws the bolt, `lock()` reports `out_of_range`. The installer's look at the bolt, which README.md asks for, would catch it.

**3. With a fast motor, retrying `lock` works the bolt through a jam, and locks a door that two tries can't open.**
- Input: `degrees_per_second` 1000, learned, then `rubbing` 700, so that the door takes up to 980 mA. Call `lock()` eight times, and then `unlock()` and `unlock_firmly()`.
- Right: `jammed` at every `lock`, as at 300 degrees a second. NOTES.md says that such a door "jams at every `lock` until it's refitted", and that locking keeps force in reserve for unlocking. README.md lists as tested that the motor can unlock a swelling door that it has locked.
- Seen: seven jams leave the bolt at 35, 44, 49, 53, 57, 61 and 64, and the eighth call reports locked and no problem. `unlock` and `unlock_firmly` then both report `jammed`, and it takes four such pairs to open the door. All of 200 seeds locked, and then failed the first pair. With `rubbing` 300 the third `lock` succeeds, and the firm unlock opens it.

### For the owner to decide

These look deliberate, but could hurt a user.
- **A shift of a step or two can stop the lock working, and nothing points to the sensor.** With `:shifted(12.0)`, `unlock` backs off from the real end, reports `jammed`, and leaves the bolt at 12. So does a firm unlock, and a refit is refused as `not_unlocked`. Three degrees can be enough to fail every visit: with `sensor_zero` 1 and `:shifted(-3.0)`, `lock` reports `unconfirmed` with the bolt at 90. README.md describes only shifts of five steps or more.
- **An installer who helps for more than a pass of learning leaves a lock that jams.** With `:helping` from 900 to 2,200 ms, learning succeeds and the bolt is withdrawn, but `lock` reports `jammed` until a refit. README.md says to keep hands off during a refit, but not during learning.
