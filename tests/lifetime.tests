// Generated locks and histories, judged by where the simulated bolt really is.

import ../carelock { Report, State }
import ../driver/travel { End }
import ../motor { Direction, Motor, Reading }
import ../simulator { Door, Hand }
import ./helpers {
  Call, Home, Misses, Recorder, fitted, idle_current, installed, locked, own_effort, step_degrees,
  uncertain, unlocked,
}

// One step of the sensor, and its noise on either side.
const resolution = step_degrees + 1.0

// Five steps, which is more than winding up at an end can make up for.
const plain_shift = 5.0 * step_degrees

type Percent = Int where 0 <= it <= 100
type Run = Int where 1 <= it <= 12
type Shift = Int where -90 <= it <= 90
type TenthsOfDegrees = Int where 520 <= it <= 12_540

data Build {
  travel: TenthsOfDegrees,
  locking: Direction,
  sensor_zero: u16,
  friction: Percent,
  speed: Percent,
  seed: u16,
}

fn Build.install(self) -> Home { installed(@door()) }

fn Build.door(self) -> Door {
  var door = Door.new(@seed)
  door.travel = F64(@travel) / 10.0
  door.locking = @locking
  door.sensor_zero = F64(@sensor_zero) / 10.0
  door.friction = 20.0 + 2.0 * F64(@friction)
  door.degrees_per_second = 250.0 + 2.0 * F64(@speed)
  door
}

// Cuts the travel to 115 degrees at most, for a test that makes very many calls.
fn shortened(take door: Door) -> Door {
  door.travel = 52.0 + door.travel / 20.0
  door
}

test "any lock in good order is learned, locked and unlocked" (build: Build, start: Percent) {
  var home = build.install()
  home.door.turn_by_hand(home.door.travel * F64(start) / 100.0)
  for _ in 0..2 {
    expect home.lock() == locked and home.door.bolt > home.door.travel - resolution
    expect home.unlock() == unlocked and home.door.bolt == 0.0
  }
}

// Misses one reading after each of these numbers of answers, over and over.
fn single_misses(answers: [Run]) -> Misses {
  var at = List<Int>(), period = 0
  for run in answers {
    at.push(period + run)
    period += run + 1
  }

  if at.is_empty() { Misses { at: [0], period: 2 } } else { Misses { at, period } }
}

test "any lock in good order works through any misses that come singly" (
  build: Build,
  start: Percent,
  answers: List<Run>,
) {
  var home = build.install()
  home.misses = single_misses(answers)
  home.door.turn_by_hand(share(home.door.travel, start))
  for _ in 0..2 {
    expect home.lock() == locked and home.door.bolt > home.door.travel - resolution
  }

  for _ in 0..2 { expect home.unlock() == unlocked and home.door.bolt == 0.0 }
}

test "misses that come singly hide no frame, and cost it at most three ticks of pressing" (
  build: Build,
  part: Percent,
  answers: List<Run>,
) {
  var home = build.install()
  frame = 20.0 + share(home.door.travel - 35.0, part)
  home.door.frame_at = frame
  var unmissed = copy home
  expect unmissed.lock().problem == :jammed

  before = home.driver.profile
  home.misses = single_misses(answers)
  expect home.lock().problem == :jammed and home.driver.profile == before
  expect home.door.bolt < frame - 5.0

  // Each of the two high readings may come a tick late. And one that's just at the limit may count
  // in one run and not the other, by noise or by being judged at the next angle.
  expect home.door.pressing_ms <= unmissed.door.pressing_ms + 30
}

test "however stiff a lock is, it works if it was learned" (build: Build, stiffness: Percent) {
  var door = build.door()
  door.friction += share(500.0, stiffness)
  var home = fitted(door)
  if home.learning_problem() is not none {
    expect door.friction > 320.0  // Up to there, it takes no more than 720 mA.
    return
  }

  expect home.door.bolt == 0.0
  home.door.is_shut = true
  for _ in 0..2 { expect home.lock() == locked and home.unlock() == unlocked }
}

// The motor is from 250 to 1,050 degrees a second, and the stops have a stiffness of 10 to 260.
data Springs { speed: Percent, give: Percent }

fn Build.springy_door(self, springs: Springs) -> Door {
  var door = @door()
  door.degrees_per_second = 250.0 + share(800.0, springs.speed)
  door.stiffness = 10.0 * F64(26).pow(share(1.0, 100 - springs.give))
  door
}

// Returns none if learning refuses the lock.
fn installed_if_learned(take door: Door) -> Home? {
  var home = fitted(door)
  if home.learning_problem() is not none { return none }
  home.door.is_shut = true
  home
}

fn Build.install_springy(self, springs: Springs) -> Home? {
  installed_if_learned(@springy_door(springs))
}

test "however fast the motor and springy the stops, a lock works if it was learned" (
  build: Build,
  springs: Springs,
  starts: List<Percent>,
  answers: List<Run>?,
) {
  var home = fitted(build.springy_door(springs))
  if home.learning_problem() is some(problem) {
    is_crossed_in_60_ms = home.door.travel < home.door.degrees_per_second * 0.06
    expect (problem is :too_springy and home.door.stiffness < 50.0)
      or (problem is :too_fast and is_crossed_in_60_ms)
    return
  }

  home.door.is_shut = true
  if answers is some(runs) { home.misses = single_misses(runs) }
  for start in [0] + starts {
    home.door.turn_by_hand(share(home.door.travel, start))
    for _ in 0..2 {
      expect home.lock() == locked and home.door.bolt > home.door.travel - resolution
    }

    home.door.turn_by_hand(share(home.door.travel, 100 - start))
    for _ in 0..2 {
      expect home.unlock() == unlocked and home.door.bolt < resolution
    }
  }
}

test "help for up to a pass, at any time in learning, isn't learned" (build: Build, from: Percent) {
  var home = fitted(build.door()), unhelped = fitted(build.door())
  _ = unhelped.learn()
  learning_ms = unhelped.door.awake_ms
  from_ms = learning_ms * from / 100
  home.door.schedule(from_ms, :hand(:helping))
  home.door.schedule(from_ms + learning_ms / 8, :hand(:away))
  _ = home.learn()

  // The hand may still be there, or yet to come.
  with Motor = edit home.door {
    for _ in 0..learning_ms / 10 { Motor.wait_tick() }
  }

  home.door.is_shut = true
  expect home.lock() == locked and home.unlock() == unlocked
}

test "run-ups alone don't wear down the profile of a lock in good order" (build: Build) {
  var home = build.install()
  for _ in 0..150 { expect home.unlock() == unlocked }
  for _ in 0..150 { expect home.lock() == locked }
  expect home.unlock() == unlocked and home.lock() == locked
}

// The lock's own friction is lowered by this much, a hand may help, and the battery may be changed.
data LightSpell { eased_by: Percent, is_helped: Bool, changes_battery: Bool }

test "a lock that's as it was learned works, however light its movements have been" (
  build: Build,
  first: LightSpell,
  second: LightSpell,
) {
  door = shortened(build.door())
  var home = installed(door)
  for spell in [first, second] {
    home.door.friction = door.friction - share(door.friction, spell.eased_by)
    home.door.hand = if spell.is_helped { :helping } else { :away }
    for _ in 0..80 { expect home.lock() == locked and home.unlock() == unlocked }
    if spell.changes_battery { home.change_battery() }
  }

  home.door.friction = door.friction
  home.door.hand = :away
  expect home.lock() == locked and home.unlock() == unlocked
}

test "a swelling door that the motor has locked is one that it can unlock, whoever usually does" (
  build: Build,
  growth: Percent,
  days_by_hand: Percent,
) {
  var home = build.install()
  for day in 1..=30 {
    home.door.rubbing += 10.0 + share(40.0, growth)
    if home.lock() != locked { return }

    var with_worker = copy home
    expect with_worker.unlock() == unlocked
    if day % (days_by_hand + 1) == 0 { home = with_worker } else { home.door.turn_by_hand(0.0) }
  }
}

// The lock's own effort is at most 520 mA, and this adds rubbing up to a total of `most`.
fn swell(edit home: Home, part: Percent, most: F64) {
  home.door.rubbing = share(most - own_effort(home.door), part)
}

test "two tries open any door that takes less than the most current" (
  build: Build,
  springs: Springs,
  rubbing: Percent,
  answers: List<Run>?,
) {
  var home = build.install_springy(springs) else return
  if answers is some(runs) { home.misses = single_misses(runs) }
  swell(edit home, rubbing, 880.0)
  home.door.turn_by_hand(home.door.travel)
  var report = home.unlock()
  if report.problem == :jammed { report = home.unlock_firmly() }
  expect report == unlocked and home.door.bolt < resolution
}

test "any swollen door that isn't too stiff is refitted, and then works" (
  build: Build,
  springs: Springs,
  rubbing: Percent,
  answers: List<Run>?,
) {
  var home = build.install_springy(springs) else return
  if answers is some(runs) { home.misses = single_misses(runs) }
  swell(edit home, rubbing, 735.0)
  expect home.refit() == unlocked and home.door.bolt < resolution
  for _ in 0..2 { expect home.lock() == locked and home.unlock() == unlocked }
}

test "help for up to a pass, at any time in a refit, isn't learned" (build: Build, from: Percent) {
  var home = build.install()
  swell(edit home, 100, 735.0)
  refit_ms = home.rehearse(:refit, unlocked).ms
  from_ms = refit_ms * from / 100
  home.door.schedule(from_ms, :hand(:helping))
  home.door.schedule(from_ms + refit_ms / 6, :hand(:away))
  expect home.refit() == unlocked

  with Motor = edit home.door {
    for _ in 0..refit_ms / 10 { Motor.wait_tick() }
  }

  expect home.lock() == locked and home.unlock() == unlocked
}

test "no refit learns a frame that the sensor can tell from the end" (
  build: Build,
  springs: Springs,
  rubbing: Percent,
  part: Percent,
) {
  var home = build.install_springy(springs) else return
  swell(edit home, rubbing, 735.0)
  before = home.driver.profile
  for short_by in [resolution, resolution + share(30.0, part), share(home.door.travel, part)] {
    var tried = copy home
    tried.door.frame_at = home.door.travel - max(short_by, resolution)
    report = tried.refit()
    expect report.problem is not none and report.state != :locked
    expect tried.driver.profile == before
  }
}

test "a refit that meets a frame puts the bolt back, on any door that it could unlock" (
  build: Build,
  springs: Springs,
  rubbing: Percent,
  part: Percent,
  answers: List<Run>?,
) {
  var home = build.install_springy(springs) else return
  if answers is some(runs) { home.misses = single_misses(runs) }
  swell(edit home, rubbing, 880.0)
  home.door.frame_at = 15.0 + share(home.door.travel - 15.0 - resolution, part)
  report = home.refit()
  expect report.problem is some(:jammed | :unconfirmed)
  expect report.state == :unlocked and home.door.bolt < resolution
}

// The door opens just as the motor lets go after a refit's first withdrawal.
data OpensAfterWithdrawal { releases: Int = 0 }

OpensAfterWithdrawal is Motor {
  forward engage_clutch, turn, stop, wait_tick

  fn release_clutch(edit self) {
    @releases += 1
    Motor.release_clutch()
  }

  fn read(edit self) -> Reading? {
    Motor.read().map(seen => Reading { ..seen, is_door_shut: @releases < 2 })
  }
}

test "a refit pushes once on any snag, however the driver comes to notice it" (
  build: Build,
  springs: Springs,
  battery: Percent,
  part: Percent,
  does_door_open: Bool,
) {
  var home = build.install_springy(springs) else return
  home.door.stall_current = 1600.0 - share(790.0, battery)

  // A withdrawal that runs out of time wasn't ended by the snag, so another follows it.
  load = own_effort(home.door) / home.door.stall_current
  if home.door.travel > 9.0 * home.door.degrees_per_second * (1.0 - load) { return }

  for out_by in [share(30.0, part), share(home.door.travel - resolution, part)] {
    var tried = copy home
    tried.door.snag_at = resolution + out_by
    var recorder = Recorder {}
    report = with Motor = edit tried.door {
      with Motor = edit recorder {
        if does_door_open {
          with Motor = OpensAfterWithdrawal {} { tried.driver.refit() }
        } else {
          tried.driver.refit()
        }
      }
    }

    pushes = recorder.starts.count(start => start.direction != build.locking)
    expect report.problem is not none and pushes == 1
  }
}

test "a door that opens at any time in a refit can be shut again" (
  build: Build,
  springs: Springs,
  rubbing: Percent,
  when: Percent,
  answers: List<Run>?,
) {
  var home = build.install_springy(springs) else return
  if answers is some(runs) { home.misses = single_misses(runs) }
  swell(edit home, rubbing, 735.0)
  home.door.schedule(home.rehearse(:refit, unlocked).ms * when / 100, :door_opens)
  expect home.refit().problem == :door_open and home.door.bolt < resolution
}

test "no frame that the sensor can tell from the end passes for it" {
  for seed in 0..60 {
    var door = Door.new(seed)
    door.sensor_zero = F64(seed) * step_degrees / 60.0
    var home = installed(door)
    for short_by in [resolution, 8.0, 12.0, 45.0, 89.0] {
      home.door.frame_at = 90.0 - short_by
      for stiffness in [20.0, 80.0, 250.0] {
        home.door.stiffness = stiffness
        home.door.turn_by_hand(0.0)
        expect home.lock().state != :locked and home.status() != :locked
      }
    }
  }
}

test "whenever a sensor sticks in a call, it can't show the end that the motor turned away from" (
  build: Build,
  call: Call,
  frame: Percent?,
  snag: Percent?,
  is_shut: Bool,
  stuck_at: End,
) {
  var home = installed(shortened(build.door()))
  if call is :unlock | :unlock_firmly {
    home.door.turn_by_hand(home.door.travel)
    home.door.is_shut = is_shut
  }

  home.door.frame_at = frame.map(part => share(home.door.travel, part))
  home.door.snag_at = snag.map(part => share(home.door.travel, part))

  // A firm unlock that has no leave doesn't run the motor.
  if call is :unlock_firmly and home.unlock().problem != :jammed { return }

  learned = home.profile()
  call_ms = home.rehearse(call, expected: none).ms
  for ms in 10..=min(call_ms, 1000) by 10 {
    var tried = copy home
    tried.door.schedule(ms, :sensor(:frozen(learned.travel.angle_of(stuck_at))))
    report = tried.call(call)
    pushed = tried.starts.last() else panic("the motor has run")
    left_behind: State = if pushed.direction == build.locking { :unlocked } else { :locked }
    tried.door.is_shut = true
    expect report.state != left_behind and tried.status() != left_behind
  }
}

test "with a sensor that's frozen near its end, a bolt that's asked to stay there does" (
  build: Build,
  springs: Springs,
  rubbing: Percent?,
  goal: End,
) {
  var home = build.install_springy(springs) else return
  if rubbing is some(part) {
    swell(edit home, part, 735.0)
    expect home.refit() == unlocked
  }

  home.door.turn_by_hand(if goal is :locked { home.door.travel } else { 0.0 })
  learned = home.profile()
  highest = own_effort(home.door) + home.door.rubbing
  for steps_past in -2..=3 {
    angle = learned.travel.direction_to(goal).advance(learned.travel.angle_of(goal), steps_past)

    // Both ways are judged by the frozen angle's limits, and the motor has to yield to a stretch
    // that let the run-up through but is a jam on the way home.
    limit_home = F64(learned.ordinary_limit(goal, angle, home.driver.limits))
    limit_away = F64(learned.ordinary_limit(goal.opposite(), angle, home.driver.limits))
    if limit_home - 15.0 < highest < limit_away + 30.0 { continue }

    var tried = copy home
    tried.door.sensor = :frozen(angle)
    for _ in 0..3 {
      report = if goal is :locked { tried.lock() } else { tried.unlock() }
      expect report.state == :uncertain and (tried.door.bolt - home.door.bolt).abs() <= 10.0
    }
  }
}

// Locks until that first jams, and then twenty times more.
fn expect_retries_stay_put(edit home: Home) {
  if not [1, 2, 3].any(_ => home.lock().problem == :jammed) { return }
  first = home.door.bolt
  for _ in 0..20 {
    _ = home.lock()
    expect (home.door.bolt - first).abs() <= 3.0 * step_degrees
  }
}

test "retries leave the bolt near its first jam, on any door that has plainly swollen" (
  build: Build,
  springs: Springs,
  is_short: Bool,
  refitted_at: Percent?,
  start: Percent,
  growth: Percent,
) {
  var door = build.springy_door(springs)
  if is_short { door = shortened(door) }
  var home = installed_if_learned(door) else return
  if refitted_at is some(part) {
    swell(edit home, part, 735.0)
    expect home.refit() == unlocked
  }

  // A rub that's within noise of the limit may not be a jam on the next try. This one is clear of
  // it even at the locked end, where the lock's own friction is least. It takes up to 1,400 mA,
  // since a motor that's all but stalled can't back off.
  highest = own_effort(home.door) + home.door.rubbing
  least = 1.25 * highest + 200.0 - (idle_current + home.door.friction)
  most = 1400.0 - own_effort(home.door)
  home.door.rubbing = least + share(most - least, growth)
  home.door.turn_by_hand(share(home.door.travel, start))
  expect_retries_stay_put(edit home)
}

test "retries leave the bolt near its first jam on any frame" (
  build: Build,
  springs: Springs,
  part: Percent,
  start: Percent,
) {
  var home = build.install_springy(springs) else return
  home.door.frame_at = share(home.door.travel - 20.0, part)
  home.door.turn_by_hand(share(home.door.travel, start))
  expect_retries_stay_put(edit home)
}

// A mishap's number is how many ticks into the following calls it happens.
type Step =
  | lock
  | unlock
  | unlock_twice  // The second try is firm, whatever the first reports.
  | unlock_firmly
  | refit
  | learn_again
  | change_battery
  | turn_by_hand(Percent)
  | door(Percent, Bool)
  | hand(Percent, Hand)
  | sensor_silent(Percent, Bool)
  | misses(List<Run>?)
  | freezes(Percent, Percent)  // The sensor sticks at one place, and a hand turns to another.
  | shifts(Shift)
  | sensor_mended
  | clutch_slips(Percent, Bool)
  | frame(Percent?)
  | snag(Percent?)
  | rubbing(Percent)
  | battery(Percent)

// A home, and what its driver has had no way to know.
data History {
  home: Home,

  // How far the sensor has shifted toward the locked end since the lock was learned, in degrees.
  shift: F64 = 0.0,

  // The driver has reported a sign of that shift, so it's no longer an excuse.
  is_shift_caught: Bool = false,

  has_run_since_freezing: Bool = false,

  // The latest call that could move anything was an ordinary unlock that jammed.
  has_just_jammed: Bool = false,
}

test "the rules hold through any history" (build: Build, steps: List<Step>) {
  var history = History { home: build.install() }
  history.live_through(steps)
}

test "the rules hold through any history of a fast or springy lock" (
  build: Build,
  springs: Springs,
  steps: List<Step>,
) {
  var history = History { home: build.install_springy(springs) else return }
  history.live_through(steps)
}

test "the rules hold when a frozen sensor lets the motor wind a soft stop up each way" {
  build = Build {
    travel: 520,
    locking: :clockwise,
    sensor_zero: 0,
    friction: 60,
    speed: 0,
    seed: 0,
  }

  home = build.install_springy(Springs { speed: 0, give: 73 }) else panic("it's stiff enough")
  var history = History { home }
  history.live_through([:frame(0), :freezes(12, 0)])
}

test "the rules hold when a hand lets a working sensor's motor wind one soft stop up for over 200 ms" {
  var door = Door.new()
  door.friction = 220.0
  door.degrees_per_second = 250.0
  door.stiffness = 20.0
  var history = History { home: installed(door) }
  for step in [Step.turn_by_hand(100), :snag(50), :hand(33, :helping)] { history.take_step(step) }

  before = history.home.door
  history.attempt(:unlocked)
  expect history.home.door.presses == before.presses + 1
  expect history.home.door.pressing_ms > before.pressing_ms + 200
}

test "a shifted sensor on a free bolt isn't taken for a springy stop" (
  build: Build,
  springs: Springs,
  bolt: Percent,
  shift: Shift,
  answers: List<Run>?,
) {
  var history = History { home: build.install_springy(springs) else return }
  history.take_step(:turn_by_hand(bolt))
  history.take_step(:misses(answers))
  history.shift_sensor(F64(shift) + if shift < 0 { -plain_shift } else { plain_shift })

  // This way, the sensor shows the end before the bolt gets there. On a short lock it may do so
  // from the start, and the run-up then jams on the other end without catching the shift.
  report = if shift < 0 { history.home.unlock() } else { history.home.lock() }
  expect report == uncertain(:out_of_range) or report.problem == :jammed
}

// A history seldom brings all of these together before the motor next runs.
test "a sensor that fails during sleep meets a hand, a frame and a snag" (
  build: Build,
  bolt: Percent,
  frame: Percent?,
  snag: Percent?,
  shift: Shift,
) {
  var asleep = History { home: build.install() }
  for step in [Step.turn_by_hand(bolt), :frame(frame), :snag(snag)] { asleep.take_step(step) }

  for failure in [Step.freezes(100, bolt), :freezes(0, bolt), :shifts(shift)] {
    for hand in Hand.all {
      for goal in [State.locked, :unlocked] {
        var history = copy asleep
        history.take_step(failure)
        history.home.door.hand = hand
        history.attempt(goal)
        history.take_step(:change_battery)
        history.expect_status_truthful()
      }
    }
  }
}

test "a sensor that shifted by five steps fails the next attempt on a free bolt" (
  build: Build,
  bolt: Percent,
  shift: Shift,
) {
  var history = History { home: build.install() }
  history.take_step(:turn_by_hand(bolt))
  history.shift_sensor(F64(shift) + if shift < 0 { -plain_shift } else { plain_shift })
  report = if each(true, false) { history.home.lock() } else { history.home.unlock() }
  expect report.problem is some(:jammed | :out_of_range)
}

test "once a shift has been caught, no frame or snag passes for an end" (
  build: Build,
  shift: Shift,
  tries: List<(Percent, Step)>,
) {
  var history = History { home: build.install() }
  travel = history.home.door.travel
  degrees = F64(shift) + if shift < 0 { -plain_shift } else { plain_shift }
  history.shift_sensor(degrees)
  goal: State = if shift < 0 { :unlocked } else { :locked }
  history.take_step(:turn_by_hand(if shift < 0 { 0 } else { 100 }))  // This reads past the end.
  history.attempt(goal)
  expect history.is_shift_caught

  for (bolt, step) in tries {
    history.home.door.frame_at = none
    history.home.door.snag_at = none
    history.take_step(:turn_by_hand(bolt))

    // Each of these stops the bolt just where the sensor shows an end.
    if shift < 0 {
      history.home.door.snag_at = -degrees
    } else {
      history.home.door.frame_at = travel - degrees
    }

    history.take_step(step)
    history.attempt(goal)
  }
}

test "no movement clears a caught shift on a fast or springy lock" (
  build: Build,
  springs: Springs,
  is_forward: Bool,
  answers: List<Run>,
) {
  var history = History { home: build.install_springy(springs) else return }
  history.shift_sensor(if is_forward { plain_shift } else { -plain_shift })
  history.take_step(:misses(answers))
  (caught_at, far_end) = if is_forward {
    (State.locked, State.unlocked)
  } else {
    (:unlocked, :locked)
  }

  history.take_step(:turn_by_hand(if is_forward { 100 } else { 0 }))
  history.attempt(caught_at)
  expect history.is_shift_caught

  // The sensor shows one end from each of these places, and the motor may wind it to the other.
  for degrees in 10..=28 by 3 {
    door = history.home.door
    history.home.door.turn_by_hand(
      if is_forward { door.travel - F64(degrees) } else { F64(degrees) }
    )
    history.attempt(far_end)
    expect history.home.driver.doubt == :may_have_shifted
  }
}

fn History.live_through(edit self, steps: [Step]) {
  for step in steps {
    @take_step(step)

    // Every step is followed by an attempt, so that mishaps seldom go unmet.
    is_at_locked_side = @home.door.bolt > @home.door.travel / 2.0
    wants_locked = step is :lock or (step is not :unlock and not is_at_locked_side)
    @attempt(if wants_locked { :locked } else { :unlocked })
  }
}

fn History.take_step(edit self, step: Step) {
  travel = @home.door.travel
  match step {
    :lock | :unlock => {}
    :unlock_twice => {
      @attempt(:unlocked)
      @unlock_firmly()
    }
    :unlock_firmly => @unlock_firmly()
    :refit => @refit()
    :learn_again => @learn_again()
    :change_battery => {
      before = @home.driver
      @home.change_battery()
      @has_just_jammed = false
      after = @home.driver
      expect after.limits == before.limits and after.doubt == before.doubt
      expect after.profile == before.profile and not after.may_unlock_firmly
    }
    :turn_by_hand(part) => @home.door.turn_by_hand(share(travel, part))
    :door(ticks, is_shut) => {
      @home.door.schedule(ticks * 10, if is_shut { :door_shuts } else { :door_opens })
    }
    :hand(ticks, hand) => @home.door.schedule(ticks * 10, :hand(hand))
    :sensor_silent(ticks, is_silent) => {
      @home.door.schedule(ticks * 10, :sensor(if is_silent { :silent } else { :working }))
    }
    :misses(answers) => @home.misses = answers.map(runs => single_misses(runs)) else Misses {}
    :freezes(frozen_at, turned_to) => {
      learned = @home.profile()
      steps = learned.travel.steps() * frozen_at / 100
      @home.door.sensor = :frozen(learned.travel.locking.advance(learned.travel.unlocked_at, steps))
      @has_run_since_freezing = false
      @home.door.turn_by_hand(share(travel, turned_to))
    }
    :shifts(degrees) => @shift_sensor(F64(degrees))
    :sensor_mended => {
      @home.door.sensor = :working
      @shift_sensor(0.0)
    }
    :clutch_slips(ticks, slips) => @home.door.schedule(ticks * 10, :clutch_slips(slips))
    :frame(part) => @home.door.frame_at = part.map(percent => share(travel, percent))
    :snag(part) => @home.door.snag_at = part.map(percent => share(travel, percent))
    :rubbing(part) => @home.door.rubbing = share(800.0, part)
    :battery(part) => @home.door.stall_current = 300.0 + share(1300.0, part)
  }
}

// This moves the sensor's zero, so that the shift outlasts a spell of silence.
fn History.shift_sensor(edit self, shift: F64) {
  @home.door.sensor_zero += if @home.door.locking is :clockwise {
    shift - @shift
  } else {
    @shift - shift
  }

  if shift != @shift { @is_shift_caught = false }
  @shift = shift
}

fn History.attempt(edit self, goal: State) {
  before = @home
  report = if goal is :locked { @home.lock() } else { @home.unlock() }
  @has_just_jammed = goal is :unlocked and report.problem == :jammed
  @judge(report, goal, before)

  if before.door.stall_current >= 1600.0 {
    pressed = @home.door.pressing_ms - before.door.pressing_ms
    presses = @home.door.presses - before.door.presses
    expect pressed <= 200 or F64(pressed) <= F64(presses) * ordinary_press_ms(before)
  }
}

fn History.unlock_firmly(edit self) {
  before = @home
  report = @home.unlock_firmly()
  expect (report.problem == :not_jammed) != @has_just_jammed
  expect @has_just_jammed or @home.door.started_at_ms == before.door.started_at_ms
  expect @home.driver.profile == before.driver.profile
  @has_just_jammed = false
  @judge(report, :unlocked, before)
}

// The resident first withdraws the bolt, as far as it will go.
fn History.refit(edit self) {
  @home.door.turn_by_hand(0.0)
  before = @home
  report = @home.refit()
  @has_just_jammed = false
  @judge(report, :unlocked, before, movements: 6)
}

fn History.judge(edit self, report: Report, goal: State, before: Home, movements: Int = 1) {
  @note_run_since(before.door)
  if report.problem is some(:out_of_range | :sensor_jumped) and @shift.abs() >= plain_shift {
    @is_shift_caught = true
  }

  @expect_truthful(report.state)
  expect report.problem is not none or report.state == goal
  expect @home.driver.profile?.travel == before.driver.profile?.travel
  expect report.problem is none or @home.driver.profile == before.driver.profile
  expect @home.door.awake_ms - before.door.awake_ms <= movements * 11_200

  // A flat battery can't reach the current that shows a jam, so it presses until the motor is seen
  // to be still.
  pressed = @home.door.pressing_ms - before.door.pressing_ms
  most = if @home.door.stall_current >= 1600.0 { most_pressing_ms(@home.door) } else { 800.0 }
  expect F64(pressed) <= F64(movements) * most
  @expect_status_truthful()
}

// With all the force that's allowed, a soft stop takes time to wind up to 900 mA, and then 30 ms to
// be noticed. Backing off may meet a second one. That's within 200 ms unless the stiffness is below
// about 70.
fn most_pressing_ms(door: Door) -> F64 {
  seconds = 1600.0 / (door.stiffness * door.degrees_per_second) * (1520.0 / 700.0).ln()
  max(200.0, 2.0 * (1000.0 * seconds + 30.0))
}

// An ordinary lock or unlock may go over 200 ms only where the stops that it really met can take
// that long to show a jam. Each has to wind up to this lock's own limit, and then be read twice.
fn ordinary_press_ms(home: Home) -> F64 {
  door = home.door
  learned = home.profile()
  normal = (learned.locking[..] + learned.unlocking[..]).max() else panic("there are efforts")
  limit = min(1.25 * F64(normal) + 150.0, 900.0) + door.current_noise

  // A hand that takes the friction off leaves more to wind up.
  may_be_helped = door.hand is :helping or door.events.any(((_, due)) => due is :hand(:helping))
  moving = if may_be_helped { idle_current } else { idle_current + door.friction }
  degrees = (limit - moving) / door.stiffness
  slowest = door.degrees_per_second * (1.0 - limit / 1600.0)
  1000.0 * degrees / slowest + if home.misses.at.is_empty() { 20.0 } else { 40.0 }
}

// The installer opens the door and frees the bolt, but mishaps that are already due still happen.
fn History.learn_again(edit self) {
  before = @home
  @has_just_jammed = false
  @home.door.is_shut = false
  @home.door.snag_at = none
  @home.door.turn_by_hand(@home.door.travel)
  if @home.learning_problem() is none {
    @shift = 0.0
    @is_shift_caught = false
  } else {
    expect @home.driver.profile == before.driver.profile
  }

  @note_run_since(before.door)
  @home.door.is_shut = true
  @expect_status_truthful()
}

fn History.note_run_since(edit self, before: Door) {
  if @home.door.started_at_ms >= before.awake_ms { @has_run_since_freezing = true }
}

fn History.expect_status_truthful(edit self) {
  state = @home.status()
  @expect_truthful(state)
}

fn History.expect_truthful(self, state: State) {
  door = @home.door
  if state is :locked { expect door.is_shut }

  // No driver can know that the sensor has frozen until the motor runs.
  if door.sensor is :frozen(_) {
    if @has_run_since_freezing { expect state == :uncertain }
    return
  }

  // Until it catches a shifted sensor, it can't tell that from a bolt that's really further on.
  bolt = door.bolt + if @is_shift_caught { 0.0 } else { @shift }
  if state is :locked { expect bolt > door.travel - resolution }
  if state is :unlocked { expect bolt < resolution }
}

fn share(whole: F64, percent: Percent) -> F64 { whole * F64(percent) / 100.0 }
