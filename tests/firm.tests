// The firm unlock that may follow a jam.

import ../carelock { Limits, Report }
import ../motor { Motor }
import ../simulator { Door, Hand }
import ./generators { Build, Percent, Run, Springs, resolution, single_misses, swell }
import ./helpers { Home, Misses, fitted, installed, locked, uncertain, unlocked }

// The resident has locked a swollen door by hand, and the worker's first try has failed.
fn locked_out(rubbing: F64 = 300.0) -> Home {
  var home = installed()
  home.door.rubbing = rubbing
  home.door.turn_by_hand(90.0)
  expect home.unlock().problem == :jammed
  home
}

test "a firm unlock opens a swollen door, even on a tired battery, and learns nothing" {
  (rubbing, stall_current) = each((300.0, 1600.0), (550.0, 1600.0), (300.0, 800.0))
  var home = installed()
  before = home.driver.profile
  home.door.rubbing = rubbing
  home.door.stall_current = stall_current
  home.door.turn_by_hand(90.0)
  expect home.unlock().problem == :jammed

  _ = home.status()
  _ = home.driver.strain()
  _ = home.driver.save()
  expect home.unlock_firmly() == unlocked
  expect home.door.bolt == 0.0 and home.driver.profile == before
}

test "a firm unlock is never a first try, or a third" {
  var home = installed()
  expect home.lock() == locked
  expect home.unlock_firmly() == Report { state: :locked, problem: :not_jammed }

  home.door.snag_at = 30.0
  expect home.unlock() == uncertain(:jammed)
  expect home.unlock_firmly() == uncertain(:jammed) and home.door.bolt > 30.0

  bolt = home.door.bolt
  expect home.unlock_firmly() == uncertain(:not_jammed) and home.door.bolt == bolt
}

test "a firm unlock that's refused never engages the clutch" {
  var home = installed(), new = fitted()
  expect home.lock() == locked
  with Motor = edit home.door {
    engaged = Motor.engage_clutch.calls.size
    expect home.driver.unlock_firmly().problem == :not_jammed
    expect new.driver.unlock_firmly() == uncertain(:not_learned)
    expect Motor.engage_clutch.calls.size == engaged
  }
}

test "a restored driver has to jam again before it unlocks firmly" {
  var home = locked_out()
  home.change_battery()
  expect home.unlock_firmly().problem == :not_jammed
  expect home.unlock().problem == :jammed and home.unlock_firmly() == unlocked
}

test "any other attempt ends the leave, even one that jams or moves nothing" {
  var home = locked_out()
  match each(0..5) {
    0 => {
      home.door.turn_by_hand(0.0)
      expect home.lock().problem == :jammed
    }
    1 => expect home.learn() fails :door_shut
    2 => {
      home.misses = Misses { at: [0, 1] }
      expect home.unlock().problem == :no_reading
    }
    3 => expect home.refit().problem == :not_unlocked
    _ => {
      home.misses = Misses { at: [0, 1] }
      expect home.unlock_firmly().problem == :no_reading
    }
  }

  expect home.unlock_firmly().problem == :not_jammed
}

test "a firm unlock stops at the most current that's allowed" {
  (max_current, rubbing) = each((900, 700.0), (560, 350.0))
  var home = installed(Door.new(), Limits { max_current: u16(max_current) })
  home.door.rubbing = rubbing
  home.door.turn_by_hand(90.0)
  expect home.unlock().problem == :jammed
  expect home.unlock_firmly().problem == :jammed and home.door.bolt > 45.0
}

test "a firm unlock yields to a resident who holds the thumb turn, or turns it back" {
  var home = locked_out()
  home.door.schedule(200, :hand(each(Hand.holding, :forcing_back)))
  pressed = home.door.pressing_ms
  expect home.unlock_firmly().problem == :jammed
  expect home.door.pressing_ms - pressed <= 100
}

test "a firm unlock backs off no harder than an ordinary one" {
  var home = locked_out(400.0)
  home.door.turn_by_hand(43.0)
  home.door.snag_at = 42.0
  expect home.unlock_firmly() == uncertain(:jammed)
  expect 45.0 < home.door.bolt < 50.0  // The rubbing starts at 45 degrees.
}

test "a firm unlock's run-up is no harder than an ordinary one" {
  var home = locked_out()
  home.door.turn_by_hand(0.0)
  home.door.friction = 350.0
  expect home.unlock_firmly().problem == :jammed
}

test "a firm unlock bears any one missed reading" {
  var home = locked_out()
  home.misses = Misses { at: [each(0..60)] }
  expect home.unlock_firmly() == unlocked and home.misses.reads < 60
}

test "a battery that can't show a firm unlock a jam presses for a moment, and lets go" {
  var home = locked_out()
  home.door.stall_current = 800.0
  home.door.snag_at = 30.0
  pressed = home.door.pressing_ms
  expect home.unlock_firmly() == uncertain(:no_movement)
  expect home.door.pressing_ms - pressed <= 300
}

test "a firm unlock keeps its force right up to the end" {
  var home = installed()
  home.door.turn_by_hand(90.0)
  home.door.friction = 350.0
  expect home.unlock() == Report { state: :locked, problem: :jammed }
  expect home.unlock_firmly() == unlocked and home.door.bolt < 7.0
}

test "a firm unlock carries on when the door is pushed open" {
  var home = locked_out()
  home.door.schedule(250, :door_opens)
  expect home.unlock_firmly() == unlocked and home.door.bolt == 0.0
}

test "two tries open any door that takes less than the most current" (
  build: Build,
  springs: Springs,
  rubbing: Percent,
  answers: List<Run>?,
) {
  var home = build.install_springy(springs) else return
  if answers is some(runs) { home.misses = single_misses(runs) }
  swell(edit home, rubbing, 880.0)
  home.door.turn_by_hand(home.door.travel)
  var report = home.unlock()
  if report.problem == :jammed { report = home.unlock_firmly() }
  expect report == unlocked and home.door.bolt < resolution
}
