// The hardware that the driver runs: a motor with a clutch, an angle sensor, a current reading and
// a door contact.

pub module

// The sensor is on the thumb turn's side of the clutch, so it follows a hand too. It counts up
// clockwise, and is geared to wrap around once in four turns. Its zero can be anywhere.
pub type Angle = u8
pub const steps_per_turn = 64

pub type Milliamps = u16

// As seen from inside the house.
pub type Direction = clockwise | counterclockwise

pub data Reading { angle: Angle, current: Milliamps, is_door_shut: Bool }

// The time between two readings while the motor turns.
pub const tick_ms = 10

// Each operation has to return. A reset or a loss of power has to stop the motor and open the
// clutch, since the driver isn't running then.
pub port Motor {
  // Each of these returns once the clutch has moved. Releasing an open clutch does nothing.
  engage_clutch()
  release_clutch()

  // Starts the motor, which runs until `stop`. Stopping a stopped motor does nothing.
  turn(direction: Direction)
  stop()

  // Returns none if the sensors didn't answer.
  read() -> Reading?

  // Returns after `tick_ms`. The processor can sleep meanwhile.
  wait_tick()
}

pub fn Direction.opposite(self) -> Direction {
  if self is :clockwise { :counterclockwise } else { :clockwise }
}

// Counts the steps from one angle to another, going this way round.
pub fn Direction.steps(self, from: Angle, to: Angle) -> Int {
  if self is :clockwise { to -% from } else { from -% to }
}

// Like `steps`, but goes the shorter way round, and is negative if that's backward.
pub fn Direction.offset(self, from: Angle, to: Angle) -> Int {
  steps = @steps(from, to)
  if steps < 128 { steps } else { steps - 256 }
}

// Returns the angle that's some steps on from another, or back from it if they're negative.
pub fn Direction.advance(self, from: Angle, steps: Int) -> Angle {
  if self is :clockwise { from +% u8.wrap(steps) } else { from -% u8.wrap(steps) }
}
