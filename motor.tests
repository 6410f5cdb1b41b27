test "angles wrap around the sensor's zero" {
  expect Direction.clockwise.steps(250, 4) == 10
  expect Direction.counterclockwise.steps(250, 4) == 246
  expect Direction.counterclockwise.offset(250, 4) == -10
  expect Direction.counterclockwise.advance(4, 10) == 250
  expect Direction.clockwise.advance(4, -10) == 250
}

test "advancing by the steps between two angles gives the second" (
  direction: Direction,
  from: Angle,
  to: Angle,
) {
  expect direction.advance(from, direction.steps(from, to)) == to
  expect direction.advance(from, direction.offset(from, to)) == to
  expect direction.opposite().steps(to, from) == direction.steps(from, to)
}
