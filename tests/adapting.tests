// How the normal effort follows wear and weather.

import ../simulator { Door }
import ./generators { Build, Percent, share, shortened }
import ./helpers { installed, locked, uncertain, unlocked }

test "a door that swells slowly keeps working, where a sudden change is a jam" {
  var home = installed()
  home.door.rubbing = 400.0
  expect home.lock() == uncertain(:jammed) and home.unlock() == unlocked

  for day in 1..=40 {
    home.door.rubbing = 10.0 * F64(day)
    expect home.lock() == locked and home.unlock() == unlocked
  }

  // A tired motor is still at its first angle when the inrush is over.
  home.door.degrees_per_second = 120.0
  expect home.lock() == locked and home.unlock() == unlocked
}

test "however slowly it swells, the motor never forces it, or locks what it can't unlock" {
  var home = installed()
  while home.lock() == locked {
    expect home.door.rubbing < 530.0  // The lock's own 280 mA takes that past the 788 allowed.
    expect home.unlock() == unlocked
    home.door.rubbing += 10.0
  }

  expect home.door.rubbing > 480.0
}

test "a door that swells while only the resident unlocks it still lets a worker in" {
  var home = installed()
  for day in 1..=40 {
    home.door.turn_by_hand(0.0)
    home.door.rubbing = 10.0 * F64(day)
    expect home.lock() == locked
  }

  expect home.unlock() == unlocked
}

test "a fast motor unlocks right through a stretch that only locking has learned" {
  var door = Door.new()
  door.travel = 1250.8  // The rubbing starts just where the sensor flickers.
  door.locking = :counterclockwise
  door.sensor_zero = 0.4
  door.friction = 22.0
  door.degrees_per_second = 450.0
  var home = installed(door)
  for day in 1..=30 {
    home.door.rubbing += 10.0
    expect home.lock() == locked

    var with_worker = copy home
    expect with_worker.unlock() == unlocked
    if day % 11 == 0 { home = with_worker } else { home.door.turn_by_hand(0.0) }
  }
}

test "a jam that's met again and again never becomes normal" {
  var home = installed()
  before = home.driver.profile
  home.door.rubbing = 100.0  // This would be learned, if the movement weren't jammed.
  (frame, stiffness) = each((70.0, 250.0), (82.0, 20.0))
  home.door.frame_at = frame
  home.door.stiffness = stiffness
  for _ in 0..50 {
    home.door.turn_by_hand(0.0)
    expect home.lock().state == :uncertain
  }

  expect home.driver.profile == before
}

test "a month of helping hands doesn't make the lock's own effort a jam" {
  var home = installed()
  home.door.rubbing = 100.0
  home.door.hand = :helping
  for _ in 0..30 { expect home.lock() == locked and home.unlock() == unlocked }
  home.door.hand = :away
  expect home.lock() == locked and home.unlock() == unlocked
}

test "200 helped visits don't make the lock's own effort a jam, or hide a real one" {
  var home = installed()
  home.door.hand = :helping
  for _ in 0..200 {
    expect home.lock() == locked and home.unlock() == unlocked
    home.change_battery()
  }

  home.door.hand = :away
  expect home.lock() == locked and home.unlock() == unlocked

  before = home.driver.profile
  home.door.frame_at = 60.0
  expect home.lock() == uncertain(:jammed) and home.driver.profile == before
}

test "the normal effort comes back down once a door stops rubbing" {
  var home = installed()
  for visit in 0..=60 {
    home.door.rubbing = 5.0 * F64(visit)
    expect home.lock() == locked and home.unlock() == unlocked
  }

  home.door.rubbing = 0.0
  for _ in 0..300 { expect home.lock() == locked and home.unlock() == unlocked }
  home.door.rubbing = 300.0
  expect home.lock().problem == :jammed
}

test "a short movement changes the profile only near its own path" {
  var home = installed()
  before = home.profile()
  home.door.rubbing = 100.0
  home.door.turn_by_hand(70.0)
  expect home.lock() == locked

  after = home.profile()
  expect after.locking[..8] == before.locking[..8] and after.locking[15] > before.locking[15]
}

test "run-ups alone don't wear down the profile of a lock in good order" (build: Build) {
  var home = build.install()
  for _ in 0..150 { expect home.unlock() == unlocked }
  for _ in 0..150 { expect home.lock() == locked }
  expect home.unlock() == unlocked and home.lock() == locked
}

// The lock's own friction is lowered by this much, a hand may help, and the battery may be changed.
data LightSpell { eased_by: Percent, is_helped: Bool, changes_battery: Bool }

test "a lock that's as it was learned works, however light its movements have been" (
  build: Build,
  first: LightSpell,
  second: LightSpell,
) {
  door = shortened(build.door())
  var home = installed(door)
  for spell in [first, second] {
    home.door.friction = door.friction - share(door.friction, spell.eased_by)
    home.door.hand = if spell.is_helped { :helping } else { :away }
    for _ in 0..80 { expect home.lock() == locked and home.unlock() == unlocked }
    if spell.changes_battery { home.change_battery() }
  }

  home.door.friction = door.friction
  home.door.hand = :away
  expect home.lock() == locked and home.unlock() == unlocked
}

test "a swelling door that the motor has locked is one that it can unlock, whoever usually does" (
  build: Build,
  growth: Percent,
  days_by_hand: Percent,
) {
  var home = build.install()
  for day in 1..=30 {
    home.door.rubbing += 10.0 + share(40.0, growth)
    if home.lock() != locked { return }

    var with_worker = copy home
    expect with_worker.unlock() == unlocked
    if day % (days_by_hand + 1) == 0 { home = with_worker } else { home.door.turn_by_hand(0.0) }
  }
}
