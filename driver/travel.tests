const across_zero = Travel { locking: :counterclockwise, unlocked_at: 10, locked_at: 250 }

test "an end includes a little overshoot, and nothing short of it" {
  angles = List.filled_by(256, n => u8(n))
  expect angles.filter(angle => across_zero.is_at(:locked, angle)) == [247, 248, 249, 250]
  expect angles.filter(angle => across_zero.is_at(:unlocked, angle)) == [10, 11, 12, 13]
}

test "an angle outside the travel has no distance to an end" {
  distances = [u8(14), 13, 10, 0, 250, 247, 246].map(angle => across_zero.steps_to(:locked, angle))
  expect distances == [none, 19, 16, 6, 0, -3, none]
}
