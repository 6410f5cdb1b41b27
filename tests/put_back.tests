// What a refit does with a bolt that a failed pass has left out.

import ../carelock { Problem, Report }
import ../motor { Motor, Reading }
import ../simulator { Hand }
import ./generators { Build, Percent, Run, Springs, resolution, share, single_misses, swell }
import ./helpers {
  Home, Misses, Recorder, failed_refit, installed, longest_and_slowest, own_effort, springy_door,
  step_degrees, swollen, uncertain, unlocked,
}

fn expect_put_back(edit home: Home, problem: Problem) {
  expect failed_refit(edit home) == Report { state: :unlocked, problem }
  expect home.door.bolt == 0.0 and home.status() == :unlocked
}

test "a bolt that met the frame is put back, so the next refit can start" {
  var home = installed()
  home.door.frame_at = 60.0
  expect_put_back(edit home, :jammed)

  home.door.frame_at = none
  expect home.refit() == unlocked
}

test "the bolt is put back from a frame anywhere, without meeting it again" {
  home = installed()
  for frame_at in 12..=82 {
    var tried = copy home
    tried.door.frame_at = F64(frame_at)

    // From the last two, the thumb turn winds up to the end and springs back.
    problem: Problem = if frame_at < 81 { :jammed } else { :unconfirmed }
    expect failed_refit(edit tried) == Report { state: :unlocked, problem }
    expect tried.door.bolt < step_degrees + 0.5  // Backing off may have left it at the end already.
    expect tried.door.presses - home.door.presses <= 2
  }
}

test "a bolt that's barely out takes a run-up if the sensor hasn't been seen to work" {
  var home = installed()
  home.door.schedule(30, :door_opens)
  expect failed_refit(edit home) == Report { state: :unlocked, problem: :door_open }
    and home.starts.size == 3
  expect home.door.bolt == 0.0
}

test "the bolt is put back through rubbing that would jam an ordinary unlock" {
  var home = installed()
  (rubbing, frame_at) = each((300.0, some(80.0)), (550.0, none), (550.0, some(80.0)))
  home.door.rubbing = rubbing
  home.door.frame_at = frame_at
  expect_put_back(edit home, :jammed)
}

test "the bolt is put back if the door opens during a throw or a withdrawal" {
  var home = swollen()
  home.door.schedule(each(300, 700), :door_opens)
  expect_put_back(edit home, :door_open)
}

test "a tired battery puts the bolt back, which removes the doubt that its stall cast" {
  var home = installed()
  home.door.rubbing = 250.0
  home.door.stall_current = 700.0
  expect_put_back(edit home, :no_movement)
}

test "the bolt is put back from a springy frame" {
  var home = installed(springy_door())
  home.door.frame_at = 78.0
  expect_put_back(edit home, :unconfirmed)
}

test "the bolt is put back if the sensors answer again after two misses" {
  var home = swollen()
  first = each(20, 70)
  home.misses = Misses { at: [first, first + 1] }
  expect_put_back(edit home, :no_reading)
}

test "putting the bolt back bears any one missed reading" {
  var home = swollen()
  home.door.frame_at = 80.0
  var rehearsal = copy home
  expect_put_back(edit rehearsal, :jammed)
  for missed in 0..rehearsal.misses.reads {
    var tried = copy home
    tried.misses = Misses { at: [missed] }
    expect_put_back(edit tried, :jammed)
  }
}

test "a door that's too stiff takes six starts, since its bolt ends up withdrawn" {
  var home = installed()
  home.door.rubbing = 490.0
  expect failed_refit(edit home) == Report { state: :unlocked, problem: :too_stiff }
    and home.starts.size == 6
}

test "a bolt that shows as withdrawn isn't moved again, even if the angle is in doubt" {
  var slipping = installed(), tired = installed()
  slipping.door.is_clutch_slipping = true
  expect failed_refit(edit slipping) == uncertain(:no_movement) and slipping.starts.size == 1

  tired.door.stall_current = 850.0  // It can show a throw its stop, but not a withdrawal.
  expect failed_refit(edit tired) == uncertain(:no_movement) and tired.starts.size == 2
}

test "a jam on the way back doesn't hide the first problem, or give leave to unlock firmly" {
  var home = swollen()
  home.door.snag_at = 30.0
  home.door.schedule(300, :door_opens)
  expect failed_refit(edit home) == uncertain(:door_open)
    and home.starts.size == 3
    and home.door.bolt > 35.0
  expect home.unlock_firmly() == uncertain(:not_jammed)
}

test "a new problem that casts doubt is reported in place of the first" {
  var home = installed()
  home.door.frame_at = 60.0
  match each(0..3) {
    0 => {
      home.door.schedule(500, :clutch_slips(true))
      expect failed_refit(edit home) == uncertain(:no_movement)
      expect home.driver.doubt == :may_be_frozen
    }
    1 => {
      home.door.schedule(500, :sensor(:shifted(60.0)))
      expect failed_refit(edit home) == uncertain(:sensor_jumped)
      expect home.driver.doubt == :may_have_shifted
    }
    _ => {
      home.door.schedule(420, :sensor(:shifted(90.0)))  // The motor is at rest then.
      expect failed_refit(edit home) == uncertain(:out_of_range) and home.starts.size == 2
      expect home.driver.doubt == :may_have_shifted
    }
  }
}

test "after a jump, putting the bolt back from partway leaves the angle in doubt" {
  var home = installed()
  home.door.schedule(200, :sensor(:shifted(60.0)))
  home.door.schedule(210, :sensor(:working))
  expect failed_refit(edit home) == uncertain(:sensor_jumped)
  expect home.door.bolt == 0.0 and home.status() == :uncertain
}

test "a withdrawal that met a snag or a hand isn't tried again" {
  var home = swollen()
  match each(0..4) {
    0 => {
      home.door.snag_at = 30.0
      expect failed_refit(edit home) == uncertain(:jammed) and home.starts.size == 3
    }
    1 => {
      home.door.schedule(700, :hand(each(Hand.holding, :forcing_back)))
      expect failed_refit(edit home) == uncertain(:jammed) and home.starts.size == 3
    }
    2 => {
      home.door.stall_current = 850.0
      home.door.schedule(800, :hand(:forcing_back))
      expect failed_refit(edit home) == uncertain(:turned_back) and home.starts.size == 2
      expect home.door.bolt == 90.0
    }
    _ => {
      // A fault in backing off hides the jam from the report.
      home.door.schedule(700, :hand(:holding))
      home.door.schedule(750, :clutch_slips(true))
      expect failed_refit(edit home) == uncertain(:no_movement) and home.starts.size == 3
    }
  }
}

test "a snag that a tired battery can't show as a jam is pushed once" {
  var home = installed()
  home.door.snag_at = 30.0
  home.door.stall_current = 850.0
  expect failed_refit(edit home) == uncertain(:no_movement)
    and home.starts.size == 2
    and home.door.bolt == 30.0
}

test "a springy snag that the thumb turn winds past is pushed once" {
  var home = installed(springy_door())
  home.door.snag_at = 20.0
  expect failed_refit(edit home) == uncertain(:unconfirmed)
    and home.starts.size == 2
    and home.door.bolt == 20.0
}

test "a flicker as the door opens doesn't hide a bolt that a withdrawal has brought home" {
  var home = installed()
  check_ms = home.rehearse(:refit, unlocked).ms
  home.door.schedule(check_ms, :door_opens)
  home.door.schedule(check_ms, :sensor(:shifted(6.5)))
  home.door.schedule(check_ms + 10, :sensor(:working))
  expect failed_refit(edit home) == Report { state: :unlocked, problem: :door_open }
    and home.starts.size == 6
}

test "the longest lock is put back from its last throw, by a motor that only just has time" {
  var home = longest_and_slowest()
  refit_ms = home.rehearse(:refit, unlocked).ms
  start = home.door.awake_ms
  home.door.schedule(refit_ms * 5 / 6 - 100, :door_opens)
  expect_put_back(edit home, :door_open)
  expect 58_000 < home.door.awake_ms - start <= 80_000
}

test "a refit that meets a frame puts the bolt back, on any door that it could unlock" (
  build: Build,
  springs: Springs,
  rubbing: Percent,
  part: Percent,
  answers: List<Run>?,
) {
  var home = build.install_springy(springs) else return
  if answers is some(runs) { home.misses = single_misses(runs) }
  swell(edit home, rubbing, 880.0)
  home.door.frame_at = 15.0 + share(home.door.travel - 15.0 - resolution, part)
  report = home.refit()
  expect report.problem is some(:jammed | :unconfirmed)
  expect report.state == :unlocked and home.door.bolt < resolution
}

// The door opens just as the motor lets go after a refit's first withdrawal.
data OpensAfterWithdrawal { releases: Int = 0 }

OpensAfterWithdrawal is Motor {
  forward engage_clutch, turn, stop, wait_tick

  fn release_clutch(edit self) {
    @releases += 1
    Motor.release_clutch()
  }

  fn read(edit self) -> Reading? {
    Motor.read().map(seen => Reading { ..seen, is_door_shut: @releases < 2 })
  }
}

test "a refit pushes once on any snag, however the driver comes to notice it" (
  build: Build,
  springs: Springs,
  battery: Percent,
  part: Percent,
  does_door_open: Bool,
) {
  var home = build.install_springy(springs) else return
  home.door.stall_current = 1600.0 - share(790.0, battery)

  // A withdrawal that runs out of time wasn't ended by the snag, so another follows it.
  load = own_effort(home.door) / home.door.stall_current
  if home.door.travel > 9.0 * home.door.degrees_per_second * (1.0 - load) { return }

  for out_by in [share(30.0, part), share(home.door.travel - resolution, part)] {
    var tried = copy home
    tried.door.snag_at = resolution + out_by
    var recorder = Recorder {}
    report = with Motor = edit tried.door {
      with Motor = edit recorder {
        if does_door_open {
          with Motor = OpensAfterWithdrawal {} { tried.driver.refit() }
        } else {
          tried.driver.refit()
        }
      }
    }

    pushes = recorder.starts.count(start => start.direction != build.locking)
    expect report.problem is not none and pushes == 1
  }
}

test "a door that opens at any time in a refit can be shut again" (
  build: Build,
  springs: Springs,
  rubbing: Percent,
  when: Percent,
  answers: List<Run>?,
) {
  var home = build.install_springy(springs) else return
  if answers is some(runs) { home.misses = single_misses(runs) }
  swell(edit home, rubbing, 735.0)
  home.door.schedule(home.rehearse(:refit, unlocked).ms * when / 100, :door_opens)
  expect home.refit().problem == :door_open and home.door.bolt < resolution
}
