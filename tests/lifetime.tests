// Generated locks and histories, judged by where the simulated bolt really is.

import ../carelock { State }
import ../driver/travel { End }
import ../motor { Motor, Reading }
import ../simulator { Door, Hand }
import ./generators {
  Build, Percent, Run, Springs, installed_if_learned, resolution, share, shortened, single_misses,
  swell,
}
import ./helpers {
  Call, Home, Recorder, fitted, idle_current, installed, locked, own_effort, step_degrees,
  uncertain, unlocked,
}
import ./history { History, Shift, Step, plain_shift }

test "any lock in good order is learned, locked and unlocked" (build: Build, start: Percent) {
  var home = build.install()
  home.door.turn_by_hand(home.door.travel * F64(start) / 100.0)
  for _ in 0..2 {
    expect home.lock() == locked and home.door.bolt > home.door.travel - resolution
    expect home.unlock() == unlocked and home.door.bolt == 0.0
  }
}

test "any lock in good order works through any misses that come singly" (
  build: Build,
  start: Percent,
  answers: List<Run>,
) {
  var home = build.install()
  home.misses = single_misses(answers)
  home.door.turn_by_hand(share(home.door.travel, start))
  for _ in 0..2 {
    expect home.lock() == locked and home.door.bolt > home.door.travel - resolution
  }

  for _ in 0..2 { expect home.unlock() == unlocked and home.door.bolt == 0.0 }
}

test "misses that come singly hide no frame, and cost it at most three ticks of pressing" (
  build: Build,
  part: Percent,
  answers: List<Run>,
) {
  var home = build.install()
  frame = 20.0 + share(home.door.travel - 35.0, part)
  home.door.frame_at = frame
  var unmissed = copy home
  expect unmissed.lock().problem == :jammed

  before = home.driver.profile
  home.misses = single_misses(answers)
  expect home.lock().problem == :jammed and home.driver.profile == before
  expect home.door.bolt < frame - 5.0

  // Each of the two high readings may come a tick late. And one that's just at the limit may count
  // in one run and not the other, by noise or by being judged at the next angle.
  expect home.door.pressing_ms <= unmissed.door.pressing_ms + 30
}

test "however stiff a lock is, it works if it was learned" (build: Build, stiffness: Percent) {
  var door = build.door()
  door.friction += share(500.0, stiffness)
  var home = fitted(door)
  if home.learning_problem() is not none {
    expect door.friction > 320.0  // Up to there, it takes no more than 720 mA.
    return
  }

  expect home.door.bolt == 0.0
  home.door.is_shut = true
  for _ in 0..2 { expect home.lock() == locked and home.unlock() == unlocked }
}

test "however fast the motor and springy the stops, a lock works if it was learned" (
  build: Build,
  springs: Springs,
  starts: List<Percent>,
  answers: List<Run>?,
) {
  var home = fitted(build.springy_door(springs))
  if home.learning_problem() is some(problem) {
    is_crossed_in_60_ms = home.door.travel < home.door.degrees_per_second * 0.06
    expect (problem is :too_springy and home.door.stiffness < 50.0)
      or (problem is :too_fast and is_crossed_in_60_ms)
    return
  }

  home.door.is_shut = true
  if answers is some(runs) { home.misses = single_misses(runs) }
  for start in [0] + starts {
    home.door.turn_by_hand(share(home.door.travel, start))
    for _ in 0..2 {
      expect home.lock() == locked and home.door.bolt > home.door.travel - resolution
    }

    home.door.turn_by_hand(share(home.door.travel, 100 - start))
    for _ in 0..2 {
      expect home.unlock() == unlocked and home.door.bolt < resolution
    }
  }
}

test "help for up to a pass, at any time in learning, isn't learned" (build: Build, from: Percent) {
  var home = fitted(build.door()), unhelped = fitted(build.door())
  _ = unhelped.learn()
  learning_ms = unhelped.door.awake_ms
  from_ms = learning_ms * from / 100
  home.door.schedule(from_ms, :hand(:helping))
  home.door.schedule(from_ms + learning_ms / 8, :hand(:away))
  _ = home.learn()

  // The hand may still be there, or yet to come.
  with Motor = edit home.door {
    for _ in 0..learning_ms / 10 { Motor.wait_tick() }
  }

  home.door.is_shut = true
  expect home.lock() == locked and home.unlock() == unlocked
}

test "run-ups alone don't wear down the profile of a lock in good order" (build: Build) {
  var home = build.install()
  for _ in 0..150 { expect home.unlock() == unlocked }
  for _ in 0..150 { expect home.lock() == locked }
  expect home.unlock() == unlocked and home.lock() == locked
}

// The lock's own friction is lowered by this much, a hand may help, and the battery may be changed.
data LightSpell { eased_by: Percent, is_helped: Bool, changes_battery: Bool }

test "a lock that's as it was learned works, however light its movements have been" (
  build: Build,
  first: LightSpell,
  second: LightSpell,
) {
  door = shortened(build.door())
  var home = installed(door)
  for spell in [first, second] {
    home.door.friction = door.friction - share(door.friction, spell.eased_by)
    home.door.hand = if spell.is_helped { :helping } else { :away }
    for _ in 0..80 { expect home.lock() == locked and home.unlock() == unlocked }
    if spell.changes_battery { home.change_battery() }
  }

  home.door.friction = door.friction
  home.door.hand = :away
  expect home.lock() == locked and home.unlock() == unlocked
}

test "a swelling door that the motor has locked is one that it can unlock, whoever usually does" (
  build: Build,
  growth: Percent,
  days_by_hand: Percent,
) {
  var home = build.install()
  for day in 1..=30 {
    home.door.rubbing += 10.0 + share(40.0, growth)
    if home.lock() != locked { return }

    var with_worker = copy home
    expect with_worker.unlock() == unlocked
    if day % (days_by_hand + 1) == 0 { home = with_worker } else { home.door.turn_by_hand(0.0) }
  }
}

test "two tries open any door that takes less than the most current" (
  build: Build,
  springs: Springs,
  rubbing: Percent,
  answers: List<Run>?,
) {
  var home = build.install_springy(springs) else return
  if answers is some(runs) { home.misses = single_misses(runs) }
  swell(edit home, rubbing, 880.0)
  home.door.turn_by_hand(home.door.travel)
  var report = home.unlock()
  if report.problem == :jammed { report = home.unlock_firmly() }
  expect report == unlocked and home.door.bolt < resolution
}

test "any swollen door that isn't too stiff is refitted, and then works" (
  build: Build,
  springs: Springs,
  rubbing: Percent,
  answers: List<Run>?,
) {
  var home = build.install_springy(springs) else return
  if answers is some(runs) { home.misses = single_misses(runs) }
  swell(edit home, rubbing, 735.0)
  expect home.refit() == unlocked and home.door.bolt < resolution
  for _ in 0..2 { expect home.lock() == locked and home.unlock() == unlocked }
}

test "help for up to a pass, at any time in a refit, isn't learned" (build: Build, from: Percent) {
  var home = build.install()
  swell(edit home, 100, 735.0)
  refit_ms = home.rehearse(:refit, unlocked).ms
  from_ms = refit_ms * from / 100
  home.door.schedule(from_ms, :hand(:helping))
  home.door.schedule(from_ms + refit_ms / 6, :hand(:away))
  expect home.refit() == unlocked

  with Motor = edit home.door {
    for _ in 0..refit_ms / 10 { Motor.wait_tick() }
  }

  expect home.lock() == locked and home.unlock() == unlocked
}

test "no refit learns a frame that the sensor can tell from the end" (
  build: Build,
  springs: Springs,
  rubbing: Percent,
  part: Percent,
) {
  var home = build.install_springy(springs) else return
  swell(edit home, rubbing, 735.0)
  before = home.driver.profile
  for short_by in [resolution, resolution + share(30.0, part), share(home.door.travel, part)] {
    var tried = copy home
    tried.door.frame_at = home.door.travel - max(short_by, resolution)
    report = tried.refit()
    expect report.problem is not none and report.state != :locked
    expect tried.driver.profile == before
  }
}

test "a refit that meets a frame puts the bolt back, on any door that it could unlock" (
  build: Build,
  springs: Springs,
  rubbing: Percent,
  part: Percent,
  answers: List<Run>?,
) {
  var home = build.install_springy(springs) else return
  if answers is some(runs) { home.misses = single_misses(runs) }
  swell(edit home, rubbing, 880.0)
  home.door.frame_at = 15.0 + share(home.door.travel - 15.0 - resolution, part)
  report = home.refit()
  expect report.problem is some(:jammed | :unconfirmed)
  expect report.state == :unlocked and home.door.bolt < resolution
}

// The door opens just as the motor lets go after a refit's first withdrawal.
data OpensAfterWithdrawal { releases: Int = 0 }

OpensAfterWithdrawal is Motor {
  forward engage_clutch, turn, stop, wait_tick

  fn release_clutch(edit self) {
    @releases += 1
    Motor.release_clutch()
  }

  fn read(edit self) -> Reading? {
    Motor.read().map(seen => Reading { ..seen, is_door_shut: @releases < 2 })
  }
}

test "a refit pushes once on any snag, however the driver comes to notice it" (
  build: Build,
  springs: Springs,
  battery: Percent,
  part: Percent,
  does_door_open: Bool,
) {
  var home = build.install_springy(springs) else return
  home.door.stall_current = 1600.0 - share(790.0, battery)

  // A withdrawal that runs out of time wasn't ended by the snag, so another follows it.
  load = own_effort(home.door) / home.door.stall_current
  if home.door.travel > 9.0 * home.door.degrees_per_second * (1.0 - load) { return }

  for out_by in [share(30.0, part), share(home.door.travel - resolution, part)] {
    var tried = copy home
    tried.door.snag_at = resolution + out_by
    var recorder = Recorder {}
    report = with Motor = edit tried.door {
      with Motor = edit recorder {
        if does_door_open {
          with Motor = OpensAfterWithdrawal {} { tried.driver.refit() }
        } else {
          tried.driver.refit()
        }
      }
    }

    pushes = recorder.starts.count(start => start.direction != build.locking)
    expect report.problem is not none and pushes == 1
  }
}

test "a door that opens at any time in a refit can be shut again" (
  build: Build,
  springs: Springs,
  rubbing: Percent,
  when: Percent,
  answers: List<Run>?,
) {
  var home = build.install_springy(springs) else return
  if answers is some(runs) { home.misses = single_misses(runs) }
  swell(edit home, rubbing, 735.0)
  home.door.schedule(home.rehearse(:refit, unlocked).ms * when / 100, :door_opens)
  expect home.refit().problem == :door_open and home.door.bolt < resolution
}

test "no frame that the sensor can tell from the end passes for it" {
  for seed in 0..60 {
    var door = Door.new(seed)
    door.sensor_zero = F64(seed) * step_degrees / 60.0
    var home = installed(door)
    for short_by in [resolution, 8.0, 12.0, 45.0, 89.0] {
      home.door.frame_at = 90.0 - short_by
      for stiffness in [20.0, 80.0, 250.0] {
        home.door.stiffness = stiffness
        home.door.turn_by_hand(0.0)
        expect home.lock().state != :locked and home.status() != :locked
      }
    }
  }
}

test "whenever a sensor sticks in a call, it can't show the end that the motor turned away from" (
  build: Build,
  call: Call,
  frame: Percent?,
  snag: Percent?,
  is_shut: Bool,
  stuck_at: End,
) {
  var home = installed(shortened(build.door()))
  if call is :unlock | :unlock_firmly {
    home.door.turn_by_hand(home.door.travel)
    home.door.is_shut = is_shut
  }

  home.door.frame_at = frame.map(part => share(home.door.travel, part))
  home.door.snag_at = snag.map(part => share(home.door.travel, part))

  // A firm unlock that has no leave doesn't run the motor.
  if call is :unlock_firmly and home.unlock().problem != :jammed { return }

  learned = home.profile()
  call_ms = home.rehearse(call, expected: none).ms
  for ms in 10..=min(call_ms, 1000) by 10 {
    var tried = copy home
    tried.door.schedule(ms, :sensor(:frozen(learned.travel.angle_of(stuck_at))))
    report = tried.call(call)
    pushed = tried.starts.last() else panic("the motor has run")
    left_behind: State = if pushed.direction == build.locking { :unlocked } else { :locked }
    tried.door.is_shut = true
    expect report.state != left_behind and tried.status() != left_behind
  }
}

test "with a sensor that's frozen near its end, a bolt that's asked to stay there does" (
  build: Build,
  springs: Springs,
  rubbing: Percent?,
  goal: End,
) {
  var home = build.install_springy(springs) else return
  if rubbing is some(part) {
    swell(edit home, part, 735.0)
    expect home.refit() == unlocked
  }

  home.door.turn_by_hand(if goal is :locked { home.door.travel } else { 0.0 })
  learned = home.profile()
  highest = own_effort(home.door) + home.door.rubbing
  for steps_past in -2..=3 {
    angle = learned.travel.direction_to(goal).advance(learned.travel.angle_of(goal), steps_past)

    // Both ways are judged by the frozen angle's limits, and the motor has to yield to a stretch
    // that let the run-up through but is a jam on the way home.
    limit_home = F64(learned.ordinary_limit(goal, angle, home.driver.limits))
    limit_away = F64(learned.ordinary_limit(goal.opposite(), angle, home.driver.limits))
    if limit_home - 15.0 < highest < limit_away + 30.0 { continue }

    var tried = copy home
    tried.door.sensor = :frozen(angle)
    for _ in 0..3 {
      report = if goal is :locked { tried.lock() } else { tried.unlock() }
      expect report.state == :uncertain and (tried.door.bolt - home.door.bolt).abs() <= 10.0
    }
  }
}

// Locks until that first jams, and then twenty times more.
fn expect_retries_stay_put(edit home: Home) {
  if not [1, 2, 3].any(_ => home.lock().problem == :jammed) { return }
  first = home.door.bolt
  for _ in 0..20 {
    _ = home.lock()
    expect (home.door.bolt - first).abs() <= 3.0 * step_degrees
  }
}

test "retries leave the bolt near its first jam, on any door that has plainly swollen" (
  build: Build,
  springs: Springs,
  is_short: Bool,
  refitted_at: Percent?,
  start: Percent,
  growth: Percent,
) {
  var door = build.springy_door(springs)
  if is_short { door = shortened(door) }
  var home = installed_if_learned(door) else return
  if refitted_at is some(part) {
    swell(edit home, part, 735.0)
    expect home.refit() == unlocked
  }

  // A rub that's within noise of the limit may not be a jam on the next try. This one is clear of
  // it even at the locked end, where the lock's own friction is least. It takes up to 1,400 mA,
  // since a motor that's all but stalled can't back off.
  highest = own_effort(home.door) + home.door.rubbing
  least = 1.25 * highest + 200.0 - (idle_current + home.door.friction)
  most = 1400.0 - own_effort(home.door)
  home.door.rubbing = least + share(most - least, growth)
  home.door.turn_by_hand(share(home.door.travel, start))
  expect_retries_stay_put(edit home)
}

test "retries leave the bolt near its first jam on any frame" (
  build: Build,
  springs: Springs,
  part: Percent,
  start: Percent,
) {
  var home = build.install_springy(springs) else return
  home.door.frame_at = share(home.door.travel - 20.0, part)
  home.door.turn_by_hand(share(home.door.travel, start))
  expect_retries_stay_put(edit home)
}

test "the rules hold through any history" (build: Build, steps: List<Step>) {
  var history = History { home: build.install() }
  history.live_through(steps)
}

test "the rules hold through any history of a fast or springy lock" (
  build: Build,
  springs: Springs,
  steps: List<Step>,
) {
  var history = History { home: build.install_springy(springs) else return }
  history.live_through(steps)
}

test "the rules hold when a frozen sensor lets the motor wind a soft stop up each way" {
  build = Build {
    travel: 520,
    locking: :clockwise,
    sensor_zero: 0,
    friction: 60,
    speed: 0,
    seed: 0,
  }

  home = build.install_springy(Springs { speed: 0, give: 73 }) else panic("it's stiff enough")
  var history = History { home }
  history.live_through([:frame(0), :freezes(12, 0)])
}

test "the rules hold when a hand lets a working sensor's motor wind one soft stop up for over 200 ms" {
  var door = Door.new()
  door.friction = 220.0
  door.degrees_per_second = 250.0
  door.stiffness = 20.0
  var history = History { home: installed(door) }
  for step in [Step.turn_by_hand(100), :snag(50), :hand(33, :helping)] { history.take_step(step) }

  before = history.home.door
  history.attempt(:unlocked)
  expect history.home.door.presses == before.presses + 1
  expect history.home.door.pressing_ms > before.pressing_ms + 200
}

test "a shifted sensor on a free bolt isn't taken for a springy stop" (
  build: Build,
  springs: Springs,
  bolt: Percent,
  shift: Shift,
  answers: List<Run>?,
) {
  var history = History { home: build.install_springy(springs) else return }
  history.take_step(:turn_by_hand(bolt))
  history.take_step(:misses(answers))
  history.shift_sensor(F64(shift) + if shift < 0 { -plain_shift } else { plain_shift })

  // This way, the sensor shows the end before the bolt gets there. On a short lock it may do so
  // from the start, and the run-up then jams on the other end without catching the shift.
  report = if shift < 0 { history.home.unlock() } else { history.home.lock() }
  expect report == uncertain(:out_of_range) or report.problem == :jammed
}

// A history seldom brings all of these together before the motor next runs.
test "a sensor that fails during sleep meets a hand, a frame and a snag" (
  build: Build,
  bolt: Percent,
  frame: Percent?,
  snag: Percent?,
  shift: Shift,
) {
  var asleep = History { home: build.install() }
  for step in [Step.turn_by_hand(bolt), :frame(frame), :snag(snag)] { asleep.take_step(step) }

  for failure in [Step.freezes(100, bolt), :freezes(0, bolt), :shifts(shift)] {
    for hand in Hand.all {
      for goal in [State.locked, :unlocked] {
        var history = copy asleep
        history.take_step(failure)
        history.home.door.hand = hand
        history.attempt(goal)
        history.take_step(:change_battery)
        history.expect_status_truthful()
      }
    }
  }
}

test "a sensor that shifted by five steps fails the next attempt on a free bolt" (
  build: Build,
  bolt: Percent,
  shift: Shift,
) {
  var history = History { home: build.install() }
  history.take_step(:turn_by_hand(bolt))
  history.shift_sensor(F64(shift) + if shift < 0 { -plain_shift } else { plain_shift })
  report = if each(true, false) { history.home.lock() } else { history.home.unlock() }
  expect report.problem is some(:jammed | :out_of_range)
}

test "once a shift has been caught, no frame or snag passes for an end" (
  build: Build,
  shift: Shift,
  tries: List<(Percent, Step)>,
) {
  var history = History { home: build.install() }
  travel = history.home.door.travel
  degrees = F64(shift) + if shift < 0 { -plain_shift } else { plain_shift }
  history.shift_sensor(degrees)
  goal: State = if shift < 0 { :unlocked } else { :locked }
  history.take_step(:turn_by_hand(if shift < 0 { 0 } else { 100 }))  // This reads past the end.
  history.attempt(goal)
  expect history.is_shift_caught

  for (bolt, step) in tries {
    history.home.door.frame_at = none
    history.home.door.snag_at = none
    history.take_step(:turn_by_hand(bolt))

    // Each of these stops the bolt just where the sensor shows an end.
    if shift < 0 {
      history.home.door.snag_at = -degrees
    } else {
      history.home.door.frame_at = travel - degrees
    }

    history.take_step(step)
    history.attempt(goal)
  }
}

test "no movement clears a caught shift on a fast or springy lock" (
  build: Build,
  springs: Springs,
  is_forward: Bool,
  answers: List<Run>,
) {
  var history = History { home: build.install_springy(springs) else return }
  history.shift_sensor(if is_forward { plain_shift } else { -plain_shift })
  history.take_step(:misses(answers))
  (caught_at, far_end) = if is_forward {
    (State.locked, State.unlocked)
  } else {
    (:unlocked, :locked)
  }

  history.take_step(:turn_by_hand(if is_forward { 100 } else { 0 }))
  history.attempt(caught_at)
  expect history.is_shift_caught

  // The sensor shows one end from each of these places, and the motor may wind it to the other.
  for degrees in 10..=28 by 3 {
    door = history.home.door
    history.home.door.turn_by_hand(
      if is_forward { door.travel - F64(degrees) } else { F64(degrees) }
    )
    history.attempt(far_end)
    expect history.home.driver.doubt == :may_have_shifted
  }
}
