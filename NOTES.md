# Notes

## Open questions
- **How does the driver know that the door is shut?** SPEC.md lists no door sensor, and angle and current can't tell. The driver assumes a door contact, which is read with the other sensors.
- **What is a thrown bolt on an open door?** It isn't locked, and the door can't be shut on it either, so it's reported as uncertain.
- **How hard may the motor push to let a worker in?** Unlocking backs off from a jam just as locking does, and isn't retried. So a badly pinched bolt keeps a worker out until the door is eased or a key is used.

## Rules that must always hold
1. I'm told "locked" only when the bolt has reached its learned end and the door is shut.
2. I can always turn my lock by hand afterward: every attempt, even a failed one, ends with the motor stopped and the clutch released.
3. A jammed movement never changes the learned profile.
4. The motor doesn't keep forcing a jam, or my hand. It stops and backs off.
5. Nothing keeps the driver awake for long, whatever the sensors say.
