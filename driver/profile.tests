const short = Travel { locking: :clockwise, unlocked_at: 10, locked_at: 18 }

fn measured(from: Size, values: [Milliamps]) -> Efforts {
  var efforts: Efforts = [0; 256]
  for at, value in values { efforts[from + at] = value }
  efforts
}

fn sample() -> Profile {
  Profile.from_measured(
    short,
    measured(10, [0, 0, 200, 0, 400, 240, 220, 0, 1300, 1500]),
    measured(10, [1400, 100, 110, 120, 130, 140, 150, 0, 0]),
  ) else panic("both directions were measured")
}

test "gaps are filled, and pressing on the stop isn't learned as normal" {
  expect sample().locking
    == measured(7, [200, 200, 200, 200, 200, 200, 400, 400, 240, 220, 220, 220, 220, 220, 220])
  expect sample().unlocking
    == measured(7, [100, 100, 100, 100, 100, 110, 120, 130, 140, 150, 150, 150, 150, 150, 150])
}

test "a direction with no measurements makes no profile" {
  expect Profile.from_measured(short, measured(18, [1300]), sample().unlocking) is none
}

test "the limit follows the angle and the direction, up to the most that's allowed" {
  expect sample().ordinary_limit(:locked, 15, Limits {}) == 650
  expect sample().ordinary_limit(:locked, 16, Limits {}) == 450
  expect sample().ordinary_limit(:unlocked, 9, Limits {}) == 400
  expect sample().ordinary_limit(:unlocked, 11, Limits {}) == 650
  expect sample().ordinary_limit(:locked, 15, Limits { max_current: 640 }) == 560
  expect sample().ordinary_limit(:unlocked, 15, Limits { margin: 65_535 }) == 900
}

test "a latch that only unlocking has to pull doesn't raise the limit for locking" {
  var profile = sample()
  profile.unlocking[10] = 400
  expect profile.ordinary_limit(:unlocked, 10, Limits {}) == 650
  expect profile.ordinary_limit(:locked, 10, Limits {}) == 400
}

test "a profile has to leave a little room below the most that each direction may use" {
  (locking, unlocking, is_within) = each((751, 863, true), (752, 863, false), (751, 864, false))
  var profile = sample()
  profile.locking[12] = u16(locking)
  profile.unlocking[12] = u16(unlocking)
  expect profile.is_within(Limits {}) == is_within
}

test "the strain is the worse direction's share of its own most, rounded down and up to 100" {
  (locking, unlocking, strain) =
    each((400, 150, 50), (400, 467, 51), (600, 680, 76), (787, 899, 99), (400, 65_535, 100))

  var profile = sample()
  profile.locking[12] = u16(locking)
  profile.unlocking[12] = u16(unlocking)
  expect profile.strain(Limits {}) == strain
}

test adapted {
  200, 280 => 220
  200, 199 => 199
  200, 80  => 198
}

test "adapting changes one direction, around the part that was moved through" {
  var profile = sample()
  profile.locking[13] = 500
  profile.adapt(:locked, 2, measured(17, [300, 1300]))
  expect profile.locking[11..23] == [200, 200, 498, 400, 255, 240, 240, 240, 240, 240, 240, 0]
  expect profile.unlocking == sample().unlocking and profile.travel == short
}

test "no movements bring a limit below what it was after learning" (
  movements: List<(End, u8, Milliamps)>,
) {
  learned = sample()
  var profile = sample()
  for (goal, steps, effort) in movements { profile.adapt(goal, steps, [effort; 256]) }
  for goal in End.all {
    for angle in u8(7)..=21 {
      expect profile.ordinary_limit(goal, angle, Limits {})
        >= learned.ordinary_limit(goal, angle, Limits {})
    }
  }
}

test "the middle pass counts, whichever it is" {
  var a: Efforts = [0; 256], b: Efforts = [0; 256], c: Efforts = [0; 256]
  a[..4].copy_from([200, 700, 80, 80])
  b[..4].copy_from([700, 210, 700, 80])
  c[..4].copy_from([80, 80, 220, 230])
  expect middle(a, b, c)[..5] == [200, 210, 220, 80, 0]
}

test "a refit takes the middle pass, but never less than was learned" {
  passes = [measured(12, [300, 900]), measured(12, [700, 100]), measured(12, [500, 300])]
  refitted = sample().refitted(passes, [[125; 256]; 3])
  expect refitted.locking
    == measured(7, [500, 500, 500, 500, 500, 500, 400, 400, 300, 300, 300, 300, 300, 300, 300])
  expect refitted.unlocking
    == measured(7, [125, 125, 125, 125, 125, 125, 125, 130, 140, 150, 150, 150, 150, 150, 150])
  expect refitted.learned_locking == sample().locking
  expect refitted.learned_unlocking == sample().unlocking and refitted.travel == short
}

test "a pass that measured nothing counts as the normal effort that there was" {
  swollen = sample().refitted([[600; 256]; 3], [[600; 256]; 3])
  passes: [Efforts; 3] = [[0; 256], [500; 256], [700; 256]]
  expect swollen.refitted(passes, [[0; 256]; 3]) == swollen
}
