// Measuring the normal effort afresh.

import ../carelock { Report }
import ../motor { Motor, Reading }
import ../simulator { Door, Hand }
import ./generators { Build, Percent, Run, Springs, resolution, share, single_misses, swell }
import ./helpers {
  Home, Misses, failed_refit, fast_springy_door, fitted, installed, locked, longest_and_slowest,
  springy_door, swollen, uncertain, unlocked,
}

// Checks that the clutch never engages, and that the bolt stays where it is.
fn refused_refit(edit home: Home) -> Report {
  engaged = Motor.engage_clutch.calls.size
  bolt = home.door.bolt
  report = failed_refit(edit home)
  expect Motor.engage_clutch.calls.size == engaged and home.door.bolt == bolt
  report
}

// The sensors fall silent once the clutch is released, so the bolt stays where a pass left it.
data OnePass { has_let_go: Bool = false }

OnePass is Motor {
  forward engage_clutch, turn, stop, wait_tick

  fn release_clutch(edit self) {
    @has_let_go = true
    Motor.release_clutch()
  }

  fn read(edit self) -> Reading? {
    if @has_let_go { none } else { Motor.read() }
  }
}

fn first_pass_alone(edit home: Home) -> Report {
  before = home.driver.profile
  report = with Motor = edit home.door {
    with Motor = OnePass {} { home.driver.refit() }
  }

  expect home.driver.profile == before and not home.door.is_clutch_engaged
  report
}

test "a refit makes a swollen door work again, and a frame is still a jam" {
  var home = swollen()
  expect home.driver.strain() is some(33..=38)
  expect home.lock().problem == :jammed and home.unlock() == unlocked
  expect home.refit() == unlocked and home.door.bolt == 0.0
  expect home.driver.strain() is some(70..=76)

  home.change_battery()
  for _ in 0..20 { expect home.lock() == locked and home.unlock() == unlocked }
  home.door.turn_by_hand(90.0)
  expect home.unlock() == unlocked

  home.door.frame_at = 60.0
  expect home.lock() == uncertain(:jammed)
}

test "a refit that's helped all through goes down to the learned efforts, and no further" {
  var home = swollen()
  learned = home.driver.profile
  expect home.refit() == unlocked

  home.door.rubbing = 0.0
  home.door.hand = :helping
  expect home.refit() == unlocked and home.driver.profile == learned

  home.door.hand = :away
  expect home.lock() == locked and home.unlock() == unlocked
}

test "a refit backs off from the frame" {
  var home = installed()
  home.door.frame_at = 60.0
  expect first_pass_alone(edit home) == uncertain(:jammed) and 30.0 < home.door.bolt < 60.0
}

test "a refit backs off no harder than a lock does" {
  var home = installed()
  home.door.rubbing = 400.0
  home.door.frame_at = 80.0
  expect first_pass_alone(edit home) == uncertain(:jammed)
  expect 68.0 < home.door.bolt < 80.0  // Three steps would take it further, through the rubbing.
}

test "a door that rubs too hard isn't refitted" {
  var home = installed()
  home.door.rubbing = 490.0
  expect failed_refit(edit home) == Report { state: :unlocked, problem: :too_stiff }

  home.door.rubbing = 560.0  // Unlocking may use the 840 mA that this takes, and locking may not.
  expect failed_refit(edit home) == Report { state: :unlocked, problem: :jammed }
}

test "a springy frame that the thumb turn winds past isn't learned as normal" {
  var home = installed(springy_door())
  home.door.frame_at = 78.0
  report = failed_refit(edit home)
  expect report.problem is some(:jammed | :unconfirmed) and report.state != :locked
}

test "a refit needs a learned lock that answers, and a door that's shut and unlocked" {
  var home = fitted()
  expect refused_refit(edit home) == uncertain(:not_learned)

  home = installed()
  home.door.is_shut = false
  expect refused_refit(edit home) == Report { state: :unlocked, problem: :door_open }
  home.door.turn_by_hand(90.0)
  expect refused_refit(edit home) == uncertain(:door_open)
  home.door.sensor = :silent
  expect refused_refit(edit home) == uncertain(:no_reading)

  home.door.sensor = :working
  home.door.is_shut = true
  expect refused_refit(edit home) == Report { state: :locked, problem: :not_unlocked }
  home.door.turn_by_hand(45.0)
  expect refused_refit(edit home) == uncertain(:not_unlocked)
}

test "a refit casts doubt as a lock does, and doesn't start while there's any" {
  var home = installed()
  home.door.is_clutch_slipping = true
  expect failed_refit(edit home) == uncertain(:no_movement)

  home.door.is_clutch_slipping = false
  expect refused_refit(edit home) == uncertain(:not_unlocked)
  expect home.unlock() == unlocked

  home.door.schedule(700, :sensor(:shifted(60.0)))
  expect failed_refit(edit home) == uncertain(:sensor_jumped)
  expect home.driver.doubt == :may_have_shifted
}

test "a flicker at the unlocked end doesn't refuse a refit" {
  var home = installed()
  home.door.sensor = :shifted(9.0)
  home.door.schedule(30, :sensor(:working))
  expect home.refit() == unlocked
}

test "a refit bears any one missed reading" {
  home = swollen()
  for missed in 0..home.rehearse(:refit, unlocked).reads {
    var tried = copy home
    tried.misses = Misses { at: [missed] }
    expect tried.refit() == unlocked
  }
}

test "a refit stops if the door opens or the sensors fall silent" {
  var opened = swollen(), silent = swollen()
  opened.door.schedule(1000, :door_opens)
  expect failed_refit(edit opened).problem == :door_open
  silent.door.schedule(200, :sensor(:silent))
  expect failed_refit(edit silent) == uncertain(:no_reading)
}

test "a door that opens for a moment ends a refit, whenever that is" {
  home = installed(if each(true, false) { Door.new() } else { fast_springy_door() })

  // The longest time between two readings is 20 ms.
  for opens_ms in 10..=home.rehearse(:refit, unlocked).ms by 10 {
    var tried = copy home
    tried.door.schedule(opens_ms, :door_opens)
    tried.door.schedule(opens_ms + 20, :door_shuts)
    expect failed_refit(edit tried).problem == :door_open
  }
}

test "a refit yields to a resident's hand, in any pass" {
  var home = swollen()
  rehearsal = home.rehearse(:refit, unlocked)
  pass_ms = rehearsal.ms / 6
  on_stop_ms = rehearsal.pressing_ms / 6

  // Each of the passes before the hand comes presses on its stop too.
  passes = each(0..6)
  home.door.schedule(200 + passes * pass_ms, :hand(each(Hand.holding, :forcing_back)))
  pressed = home.door.pressing_ms + passes * on_stop_ms
  expect failed_refit(edit home).problem == :jammed

  // After a throw, putting the bolt back meets the hand once more.
  expect home.door.pressing_ms - pressed <= if passes % 2 == 0 { 200 } else { 100 }
}

test "a snag ends a refit with the bolt partly thrown, and gives no leave to unlock firmly" {
  var home = swollen()
  home.door.snag_at = 30.0
  expect failed_refit(edit home) == uncertain(:jammed) and home.door.bolt > 30.0
  expect home.unlock_firmly() == uncertain(:not_jammed)
}

test "the longest lock is refitted by a motor that only just has time" {
  var home = longest_and_slowest()
  start = home.door.awake_ms
  expect home.refit() == unlocked
  expect 58_000 < home.door.awake_ms - start <= 70_000

  home.door.degrees_per_second = 140.0
  expect failed_refit(edit home) == Report { state: :unlocked, problem: :too_slow }
}

test "learning forgets a refit" {
  var home = swollen()
  expect home.refit() == unlocked and home.driver.strain() is some(70..=76)

  home.door.is_shut = false
  home.door.turn_by_hand(90.0)
  expect home.learning_problem() is none and home.driver.strain() is some(33..=38)

  home.door.is_shut = true
  expect home.lock() == uncertain(:jammed)
}

test "any swollen door that isn't too stiff is refitted, and then works" (
  build: Build,
  springs: Springs,
  rubbing: Percent,
  answers: List<Run>?,
) {
  var home = build.install_springy(springs) else return
  if answers is some(runs) { home.misses = single_misses(runs) }
  swell(edit home, rubbing, 735.0)
  expect home.refit() == unlocked and home.door.bolt < resolution
  for _ in 0..2 { expect home.lock() == locked and home.unlock() == unlocked }
}

test "help for up to a pass, at any time in a refit, isn't learned" (build: Build, from: Percent) {
  var home = build.install()
  swell(edit home, 100, 735.0)
  refit_ms = home.rehearse(:refit, unlocked).ms
  from_ms = refit_ms * from / 100
  home.door.schedule(from_ms, :hand(:helping))
  home.door.schedule(from_ms + refit_ms / 6, :hand(:away))
  expect home.refit() == unlocked

  with Motor = edit home.door {
    for _ in 0..refit_ms / 10 { Motor.wait_tick() }
  }

  expect home.lock() == locked and home.unlock() == unlocked
}

test "no refit learns a frame that the sensor can tell from the end" (
  build: Build,
  springs: Springs,
  rubbing: Percent,
  part: Percent,
) {
  var home = build.install_springy(springs) else return
  swell(edit home, rubbing, 735.0)
  before = home.driver.profile
  for short_by in [resolution, resolution + share(30.0, part), share(home.door.travel, part)] {
    var tried = copy home
    tried.door.frame_at = home.door.travel - max(short_by, resolution)
    report = tried.refit()
    expect report.problem is not none and report.state != :locked
    expect tried.driver.profile == before
  }
}
