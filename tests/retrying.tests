// Locking again after a jam.

import ../carelock { Report }
import ../simulator { Door }
import ./generators { Build, Percent, Springs, installed_if_learned, share, shortened, swell }
import ./helpers {
  Home, Misses, Start, idle_current, installed, locked, own_effort, step_degrees, uncertain,
  unlocked,
}

fn swollen_while_locked() -> Home {
  var home = installed()
  home.door.rubbing = 400.0
  expect home.refit() == unlocked and home.lock() == locked
  home.door.rubbing = 600.0
  home
}

// A first lock has met the frame, and backed off.
fn jammed_on_frame() -> Home {
  var home = installed()
  home.door.frame_at = 60.0
  expect home.lock().problem == :jammed and 46.0 < home.door.bolt < 50.0
  home
}

fn any_misses() -> Misses {
  if each(false, true) { Misses { at: [1], period: each(2..=15) } } else { Misses {} }
}

test "locking a door that has swollen since it was locked doesn't work it open" {
  var home = swollen_while_locked()
  home.misses = any_misses()
  for _ in 0..20 {
    report = home.lock()
    expect (report == locked or report == uncertain(:jammed)) and home.door.bolt >= 50.0
  }

  expect home.unlock() == unlocked
}

test "a fast motor doesn't work the bolt through a jam" {
  var door = Door.new()
  door.degrees_per_second = 1000.0
  var home = installed(door)
  before = home.driver.profile
  home.door.rubbing = 700.0
  home.misses = any_misses()
  for _ in 0..20 {
    expect home.lock() == uncertain(:jammed) and 15.0 <= home.door.bolt <= 55.0
  }

  expect home.driver.profile == before and home.unlock() == unlocked
}

test "each try backs off from the frame, even if a hand first put the bolt on it" {
  var home = installed()
  home.door.frame_at = 60.0
  home.door.turn_by_hand(each(0.0, 60.0))
  for _ in 0..3 {
    expect home.lock() == uncertain(:jammed) and 35.0 <= home.door.bolt <= 55.0
  }
}

test "a retry locks the door once the jam has gone, for at most 100 ms more than a first try" {
  var home = installed()
  home.door.frame_at = each(10.0, 30.0, 60.0, 80.0)
  expect home.lock().problem == :jammed
  home.door.frame_at = none
  var restored = copy home
  restored.change_battery()
  expect home.lock() == locked and restored.lock() == locked
  expect home.door.bolt == 90.0 and home.door.awake_ms <= restored.door.awake_ms + 100
}

test "a jam is a first one again once a hand or another call has moved the bolt" {
  var home = installed()
  home.door.frame_at = 15.0
  expect home.lock().problem == :jammed and home.door.bolt < step_degrees
  home.door.frame_at = none
  match each(0..5) {
    0 => home.door.turn_by_hand(30.0)
    1 => expect home.unlock() == unlocked
    2 => expect home.refit() == unlocked
    3 => {
      expect home.lock() == locked
      home.door.turn_by_hand(0.0)
    }
    _ => {
      home.door.is_shut = false
      home.door.turn_by_hand(90.0)
      expect home.learning_problem() is none
      home.door.is_shut = true
    }
  }

  home.door.frame_at = 60.0
  expect home.lock() == uncertain(:jammed) and 40.0 < home.door.bolt < 52.0
}

test "calls that move nothing, or that are cut short, don't let retries work the door open" {
  var home = swollen_while_locked()
  while home.lock() == locked {}
  first = home.door.bolt
  between = each(0..4)
  for _ in 0..20 {
    match between {
      0 => expect home.refit().problem == :not_unlocked
      1 => expect home.unlock_firmly().problem == :not_jammed
      2 => {
        home.door.is_shut = false
        expect home.lock().problem == :door_open
        home.door.is_shut = true
      }
      _ => {
        home.misses = Misses { at: [8, 9] }
        expect home.lock().problem == :no_reading
      }
    }

    expect home.lock() == uncertain(:jammed)
      and (home.door.bolt - first).abs() <= 3.0 * step_degrees
  }
}

test "a retry stops at two misses in a row, even where its run-up ends" {
  var home = jammed_on_frame()
  first = each(3..=7)
  home.misses = Misses { at: [1, first, first + 1] }
  expect home.lock() == uncertain(:no_reading)
}

test "a retry's run-up doesn't wind a shifted sensor up to the unlocked end, and so clear it" {
  var door = Door.new()
  door.degrees_per_second = 1050.0
  door.friction = 20.0
  var home = installed(door)
  home.door.stiffness = F64(each(24..=34))
  home.door.sensor = :shifted(28.2)
  expect home.lock() == uncertain(:out_of_range)

  home.door.turn_by_hand(0.0)
  home.door.frame_at = F64(each(0..=12))
  expect home.lock() == uncertain(:jammed)
  home.door.frame_at = 64.0  // The sensor shows the locked end here.
  expect home.lock().state == :uncertain
}

test "a lock is a first try once a hand has turned the bolt two steps back" {
  var home = jammed_on_frame()
  home.door.turn_by_hand(36.0)
  expect home.lock() == uncertain(:jammed) and home.starts.size == 2
}

test "a retry's run-up lasts 40 ms, or 30 ms if the bolt is a step further back" {
  var home = jammed_on_frame()
  (turned_to, ms) = each((none, 40), (some(42.0), 30))
  if turned_to is some(position) { home.door.turn_by_hand(position) }
  _ = home.lock()
  expect home.starts.size == 3 and home.starts[0] == Start { direction: :counterclockwise, ms }
}

test "a retry takes no run-up at the unlocked end" {
  var home = installed()
  home.door.frame_at = 14.0
  for _ in 0..3 {
    expect home.lock() == Report { state: :unlocked, problem: :jammed }
    expect home.door.bolt < 6.0 and home.starts.size == 2
  }
}

test "a lock that didn't jam has no retry" {
  var home = installed()
  home.door.schedule(100, :door_opens)
  expect home.lock() == uncertain(:door_open)

  home.door.is_shut = true
  home.door.frame_at = 60.0
  expect home.lock() == uncertain(:jammed) and home.starts.size == 2
  expect 40.0 < home.door.bolt < 55.0
}

test "a restored driver takes its next lock for a first try" {
  var home = jammed_on_frame()
  home.change_battery()
  expect home.lock() == uncertain(:jammed) and home.starts.size == 2
}

test "a lock is still a retry after learning that's refused" {
  var home = jammed_on_frame()
  expect home.learn() fails :door_shut
  expect home.lock() == uncertain(:jammed) and home.starts.size == 3
}

// Locks until that first jams, and then twenty times more.
fn expect_retries_stay_put(edit home: Home) {
  if not [1, 2, 3].any(_ => home.lock().problem == :jammed) { return }
  first = home.door.bolt
  for _ in 0..20 {
    _ = home.lock()
    expect (home.door.bolt - first).abs() <= 3.0 * step_degrees
  }
}

test "retries leave the bolt near its first jam, on any door that has plainly swollen" (
  build: Build,
  springs: Springs,
  is_short: Bool,
  refitted_at: Percent?,
  start: Percent,
  growth: Percent,
) {
  var door = build.springy_door(springs)
  if is_short { door = shortened(door) }
  var home = installed_if_learned(door) else return
  if refitted_at is some(part) {
    swell(edit home, part, 735.0)
    expect home.refit() == unlocked
  }

  // A rub that's within noise of the limit may not be a jam on the next try. This one is clear of
  // it even at the locked end, where the lock's own friction is least. It takes up to 1,400 mA,
  // since a motor that's all but stalled can't back off.
  highest = own_effort(home.door) + home.door.rubbing
  least = 1.25 * highest + 200.0 - (idle_current + home.door.friction)
  most = 1400.0 - own_effort(home.door)
  home.door.rubbing = least + share(most - least, growth)
  home.door.turn_by_hand(share(home.door.travel, start))
  expect_retries_stay_put(edit home)
}

test "retries leave the bolt near its first jam on any frame" (
  build: Build,
  springs: Springs,
  part: Percent,
  start: Percent,
) {
  var home = build.install_springy(springs) else return
  home.door.frame_at = share(home.door.travel - 20.0, part)
  home.door.turn_by_hand(share(home.door.travel, start))
  expect_retries_stay_put(edit home)
}
