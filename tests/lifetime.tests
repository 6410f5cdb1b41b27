// Generated locks and histories, judged by where the simulated bolt really is.

import ../carelock { State }
import ../driver/travel { End }
import ../simulator { Door, Hand }
import ./generators { Build, Percent, Run, Springs, share, shortened, swell }
import ./helpers { Call, installed, own_effort, uncertain, unlocked }
import ./history { History, Shift, Step, plain_shift }

test "whenever a sensor sticks in a call, it can't show the end that the motor turned away from" (
  build: Build,
  call: Call,
  frame: Percent?,
  snag: Percent?,
  is_shut: Bool,
  stuck_at: End,
) {
  var home = installed(shortened(build.door()))
  if call is :unlock | :unlock_firmly {
    home.door.turn_by_hand(home.door.travel)
    home.door.is_shut = is_shut
  }

  home.door.frame_at = frame.map(part => share(home.door.travel, part))
  home.door.snag_at = snag.map(part => share(home.door.travel, part))

  // A firm unlock that has no leave doesn't run the motor.
  if call is :unlock_firmly and home.unlock().problem != :jammed { return }

  learned = home.profile()
  call_ms = home.rehearse(call, expected: none).ms
  for ms in 10..=min(call_ms, 1000) by 10 {
    var tried = copy home
    tried.door.schedule(ms, :sensor(:frozen(learned.travel.angle_of(stuck_at))))
    report = tried.call(call)
    pushed = tried.starts.last() else panic("the motor has run")
    left_behind: State = if pushed.direction == build.locking { :unlocked } else { :locked }
    tried.door.is_shut = true
    expect report.state != left_behind and tried.status() != left_behind
  }
}

test "with a sensor that's frozen near its end, a bolt that's asked to stay there does" (
  build: Build,
  springs: Springs,
  rubbing: Percent?,
  goal: End,
) {
  var home = build.install_springy(springs) else return
  if rubbing is some(part) {
    swell(edit home, part, 735.0)
    expect home.refit() == unlocked
  }

  home.door.turn_by_hand(if goal is :locked { home.door.travel } else { 0.0 })
  learned = home.profile()
  highest = own_effort(home.door) + home.door.rubbing
  for steps_past in -2..=3 {
    angle = learned.travel.direction_to(goal).advance(learned.travel.angle_of(goal), steps_past)

    // Both ways are judged by the frozen angle's limits, and the motor has to yield to a stretch
    // that let the run-up through but is a jam on the way home.
    limit_home = F64(learned.ordinary_limit(goal, angle, home.driver.limits))
    limit_away = F64(learned.ordinary_limit(goal.opposite(), angle, home.driver.limits))
    if limit_home - 15.0 < highest < limit_away + 30.0 { continue }

    var tried = copy home
    tried.door.sensor = :frozen(angle)
    for _ in 0..3 {
      report = if goal is :locked { tried.lock() } else { tried.unlock() }
      expect report.state == :uncertain and (tried.door.bolt - home.door.bolt).abs() <= 10.0
    }
  }
}

test "the rules hold through any history" (build: Build, steps: List<Step>) {
  var history = History { home: build.install() }
  history.live_through(steps)
}

test "the rules hold through any history of a fast or springy lock" (
  build: Build,
  springs: Springs,
  steps: List<Step>,
) {
  var history = History { home: build.install_springy(springs) else return }
  history.live_through(steps)
}

test "the rules hold when a frozen sensor lets the motor wind a soft stop up each way" {
  build = Build {
    travel: 520,
    locking: :clockwise,
    sensor_zero: 0,
    friction: 60,
    speed: 0,
    seed: 0,
  }

  home = build.install_springy(Springs { speed: 0, give: 73 }) else panic("it's stiff enough")
  var history = History { home }
  history.live_through([:frame(0), :freezes(12, 0)])
}

test "the rules hold when a hand lets a working sensor's motor wind one soft stop up for over 200 ms" {
  var door = Door.new()
  door.friction = 220.0
  door.degrees_per_second = 250.0
  door.stiffness = 20.0
  var history = History { home: installed(door) }
  for step in [Step.turn_by_hand(100), :snag(50), :hand(33, :helping)] { history.take_step(step) }

  before = history.home.door
  history.attempt(:unlocked)
  expect history.home.door.presses == before.presses + 1
  expect history.home.door.pressing_ms > before.pressing_ms + 200
}

test "a shifted sensor on a free bolt isn't taken for a springy stop" (
  build: Build,
  springs: Springs,
  bolt: Percent,
  shift: Shift,
  answers: List<Run>?,
) {
  var history = History { home: build.install_springy(springs) else return }
  history.take_step(:turn_by_hand(bolt))
  history.take_step(:misses(answers))
  history.shift_sensor(F64(shift) + if shift < 0 { -plain_shift } else { plain_shift })

  // This way, the sensor shows the end before the bolt gets there. On a short lock it may do so
  // from the start, and the run-up then jams on the other end without catching the shift.
  report = if shift < 0 { history.home.unlock() } else { history.home.lock() }
  expect report == uncertain(:out_of_range) or report.problem == :jammed
}

// A history seldom brings all of these together before the motor next runs.
test "a sensor that fails during sleep meets a hand, a frame and a snag" (
  build: Build,
  bolt: Percent,
  frame: Percent?,
  snag: Percent?,
  shift: Shift,
) {
  var asleep = History { home: build.install() }
  for step in [Step.turn_by_hand(bolt), :frame(frame), :snag(snag)] { asleep.take_step(step) }

  for failure in [Step.freezes(100, bolt), :freezes(0, bolt), :shifts(shift)] {
    for hand in Hand.all {
      for goal in [State.locked, :unlocked] {
        var history = copy asleep
        history.take_step(failure)
        history.home.door.hand = hand
        history.attempt(goal)
        history.take_step(:change_battery)
        history.expect_status_truthful()
      }
    }
  }
}

test "a sensor that shifted by five steps fails the next attempt on a free bolt" (
  build: Build,
  bolt: Percent,
  shift: Shift,
) {
  var history = History { home: build.install() }
  history.take_step(:turn_by_hand(bolt))
  history.shift_sensor(F64(shift) + if shift < 0 { -plain_shift } else { plain_shift })
  report = if each(true, false) { history.home.lock() } else { history.home.unlock() }
  expect report.problem is some(:jammed | :out_of_range)
}

test "once a shift has been caught, no frame or snag passes for an end" (
  build: Build,
  shift: Shift,
  tries: List<(Percent, Step)>,
) {
  var history = History { home: build.install() }
  travel = history.home.door.travel
  degrees = F64(shift) + if shift < 0 { -plain_shift } else { plain_shift }
  history.shift_sensor(degrees)
  goal: State = if shift < 0 { :unlocked } else { :locked }
  history.take_step(:turn_by_hand(if shift < 0 { 0 } else { 100 }))  // This reads past the end.
  history.attempt(goal)
  expect history.is_shift_caught

  for (bolt, step) in tries {
    history.home.door.frame_at = none
    history.home.door.snag_at = none
    history.take_step(:turn_by_hand(bolt))

    // Each of these stops the bolt just where the sensor shows an end.
    if shift < 0 {
      history.home.door.snag_at = -degrees
    } else {
      history.home.door.frame_at = travel - degrees
    }

    history.take_step(step)
    history.attempt(goal)
  }
}

test "no movement clears a caught shift on a fast or springy lock" (
  build: Build,
  springs: Springs,
  is_forward: Bool,
  answers: List<Run>,
) {
  var history = History { home: build.install_springy(springs) else return }
  history.shift_sensor(if is_forward { plain_shift } else { -plain_shift })
  history.take_step(:misses(answers))
  (caught_at, far_end) = if is_forward {
    (State.locked, State.unlocked)
  } else {
    (:unlocked, :locked)
  }

  history.take_step(:turn_by_hand(if is_forward { 100 } else { 0 }))
  history.attempt(caught_at)
  expect history.is_shift_caught

  // The sensor shows one end from each of these places, and the motor may wind it to the other.
  for degrees in 10..=28 by 3 {
    door = history.home.door
    history.home.door.turn_by_hand(
      if is_forward { door.travel - F64(degrees) } else { F64(degrees) }
    )
    history.attempt(far_end)
    expect history.home.driver.doubt == :may_have_shifted
  }
}
