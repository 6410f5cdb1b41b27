// Readings that go unanswered.

import ../motor { Motor }
import ./generators { Build, Percent, Run, resolution, share, single_misses }
import ./helpers { Misses, fitted, installed, locked, uncertain, unlocked }

test "a locked door is locked again or unlocked, whichever one reading is missed" {
  var home = installed()
  expect home.lock() == locked
  for missed in 0..60 {
    var locking = copy home, unlocking = copy home
    locking.misses = Misses { at: [missed] }
    expect locking.lock() == locked and locking.door.bolt == 90.0
    unlocking.misses = Misses { at: [missed] }
    expect unlocking.unlock() == unlocked and unlocking.door.bolt == 0.0
    expect unlocking.misses.reads < 60
  }
}

test "sensors that fall silent stop the motor at the second missed reading" {
  var home = installed()
  expect home.lock() == locked
  before = home.driver.profile
  home.door.schedule(200, :sensor(:silent))
  start = home.door.awake_ms
  expect home.unlock() == uncertain(:no_reading) and home.driver.profile == before

  // It ran for 210 ms, rested for 20 and looked for 30.
  expect home.door.awake_ms - start == 260
}

test "a jam is found and backed off from with every second reading missed" {
  var home = installed()
  before = home.driver.profile
  home.door.frame_at = 60.0
  home.misses = Misses { at: [each(0, 1)], period: 2 }
  expect home.lock() == uncertain(:jammed)
  expect 40.0 < home.door.bolt < 52.0 and home.driver.profile == before
}

test "two misses before the motor starts move nothing" {
  var home = installed()
  home.misses = Misses { at: [0, 1] }
  report = home.lock()
  expect report.state == :unlocked and report.problem == :no_reading and home.door.bolt == 0.0
}

test "one missed reading fails learning, wherever it falls" {
  var home = fitted(), misses = Misses { at: [each(0, 3, 15, 40)] }
  with Motor = edit home.door {
    with Motor = edit misses { expect home.driver.learn(:clockwise) fails :no_reading }
  }
}

test "any lock in good order works through any misses that come singly" (
  build: Build,
  start: Percent,
  answers: List<Run>,
) {
  var home = build.install()
  home.misses = single_misses(answers)
  home.door.turn_by_hand(share(home.door.travel, start))
  for _ in 0..2 {
    expect home.lock() == locked and home.door.bolt > home.door.travel - resolution
  }

  for _ in 0..2 { expect home.unlock() == unlocked and home.door.bolt == 0.0 }
}

test "misses that come singly hide no frame, and cost it at most three ticks of pressing" (
  build: Build,
  part: Percent,
  answers: List<Run>,
) {
  var home = build.install()
  frame = 20.0 + share(home.door.travel - 35.0, part)
  home.door.frame_at = frame
  var unmissed = copy home
  expect unmissed.lock().problem == :jammed

  before = home.driver.profile
  home.misses = single_misses(answers)
  expect home.lock().problem == :jammed and home.driver.profile == before
  expect home.door.bolt < frame - 5.0

  // Each of the two high readings may come a tick late. And one that's just at the limit may count
  // in one run and not the other, by noise or by being judged at the next angle.
  expect home.door.pressing_ms <= unmissed.door.pressing_ms + 30
}
