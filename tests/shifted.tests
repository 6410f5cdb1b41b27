// A sensor that jumps, or that reads some way from where the bolt is.

import ../carelock { State }
import ./generators { Build, Percent, Run, Springs }
import ./helpers { Misses, fast_springy_door, installed, locked, short_door, uncertain, unlocked }
import ./history { History, Shift, Step, plain_shift }

test "a sensor that jumps to the locked end isn't believed" {
  var home = installed()
  home.door.schedule(100, :sensor(:frozen(16)))
  expect home.lock() == uncertain(:sensor_jumped)
  expect home.status() == :uncertain
}

test "a sensor that jumps while backing off from a jam isn't believed" {
  var home = installed()
  home.door.frame_at = 60.0
  home.door.schedule(320, :sensor(:shifted(30.0)))
  expect home.lock() == uncertain(:sensor_jumped)
  expect home.lock() == uncertain(:sensor_in_doubt) and home.door.bolt == 60.0
}

test "a sensor that was outside the travel isn't believed when it shows the locked end" {
  var home = installed()
  home.door.sensor = :shifted(45.0)

  // It's outside either on the way to the end, or from the start.
  home.door.turn_by_hand(each(0.0, 90.0))
  expect home.lock() == uncertain(:out_of_range)
  home.door.turn_by_hand(47.0)
  expect home.status() == :uncertain
}

test "a sensor that was caught shifted doesn't make a frame pass for the stop" {
  var home = installed()
  home.door.sensor = :shifted(45.0)
  expect home.lock() == uncertain(:out_of_range)

  home.door.turn_by_hand(0.0)
  home.door.frame_at = 50.0
  expect home.lock() == uncertain(:sensor_in_doubt) and home.status() == :uncertain
}

test "after a sign of a shift, a sensor that's sound is believed once it has shown both ends" {
  var home = installed()
  home.door.schedule(100, :sensor(:shifted(60.0)))
  expect home.lock() == uncertain(:sensor_jumped)

  home.door.sensor = :working
  expect home.lock() == uncertain(:sensor_in_doubt)
  expect home.lock() == uncertain(:sensor_in_doubt)  // Nor is a run-up enough.
  expect home.unlock() == unlocked and home.lock() == locked
}

test "learning that fails doesn't leave a shifted sensor trusted with the old ends" {
  var home = installed()
  home.door.sensor = :shifted(45.0)
  home.door.is_shut = false
  expect home.learn() fails :not_thrown

  home.door.is_shut = true
  home.door.frame_at = 50.0
  expect home.lock() == uncertain(:sensor_in_doubt)
}

test "a frozen sensor that thaws during a miss doesn't clear a shift that was caught" {
  var door = short_door()
  door.locking = :counterclockwise
  door.friction = 20.0
  door.degrees_per_second = 250.0
  var home = installed(door)
  home.door.sensor_zero = -28.125
  home.door.turn_by_hand(52.0)
  expect home.lock() == uncertain(:out_of_range)

  // It shows the unlocked end until it thaws, and then the locked end with the bolt on the frame.
  learned = home.profile()
  home.door.turn_by_hand(0.0)
  home.door.frame_at = 52.0 - 28.125
  home.door.sensor = :frozen(learned.travel.unlocked_at)
  home.door.schedule(20, :sensor(:working))
  home.misses = Misses { at: [1] }
  expect home.lock() == uncertain(:sensor_in_doubt)
}

test "a shifted sensor that flickers back inside the travel isn't taken for a springy stop" {
  var home = installed()
  home.door.degrees_per_second = 60.0  // So slow a motor stops just past a step.
  for tenths in 0..60 {
    var shifted = copy home
    shifted.door.sensor = :shifted(45.0 + F64(tenths) / 10.0)
    expect shifted.lock() == uncertain(:out_of_range)
  }
}

test "winding a stop up to the end doesn't clear a sensor that was caught shifted" {
  var home = installed(fast_springy_door())
  home.door.sensor = :shifted(28.2)
  expect home.lock() == uncertain(:out_of_range)

  for bolt in 60..=75 {
    var tried = copy home
    tried.door.turn_by_hand(F64(bolt))  // The sensor shows the locked end here.
    tried.misses = Misses { at: [bolt % 2], period: 2 }
    expect tried.unlock().state == :uncertain

    tried.door.frame_at = 64.0
    expect tried.lock().state == :uncertain
  }
}

test "a shifted sensor on a free bolt isn't taken for a springy stop" (
  build: Build,
  springs: Springs,
  bolt: Percent,
  shift: Shift,
  answers: List<Run>?,
) {
  var history = History { home: build.install_springy(springs) else return }
  history.take_step(:turn_by_hand(bolt))
  history.take_step(:misses(answers))
  history.shift_sensor(F64(shift) + if shift < 0 { -plain_shift } else { plain_shift })

  // This way, the sensor shows the end before the bolt gets there. On a short lock it may do so
  // from the start, and the run-up then jams on the other end without catching the shift.
  report = if shift < 0 { history.home.unlock() } else { history.home.lock() }
  expect report == uncertain(:out_of_range) or report.problem == :jammed
}

test "a sensor that shifted by five steps fails the next attempt on a free bolt" (
  build: Build,
  bolt: Percent,
  shift: Shift,
) {
  var history = History { home: build.install() }
  history.take_step(:turn_by_hand(bolt))
  history.shift_sensor(F64(shift) + if shift < 0 { -plain_shift } else { plain_shift })
  report = if each(true, false) { history.home.lock() } else { history.home.unlock() }
  expect report.problem is some(:jammed | :out_of_range)
}

test "once a shift has been caught, no frame or snag passes for an end" (
  build: Build,
  shift: Shift,
  tries: List<(Percent, Step)>,
) {
  var history = History { home: build.install() }
  travel = history.home.door.travel
  degrees = F64(shift) + if shift < 0 { -plain_shift } else { plain_shift }
  history.shift_sensor(degrees)
  goal: State = if shift < 0 { :unlocked } else { :locked }
  history.take_step(:turn_by_hand(if shift < 0 { 0 } else { 100 }))  // This reads past the end.
  history.attempt(goal)
  expect history.is_shift_caught

  for (bolt, step) in tries {
    history.home.door.frame_at = none
    history.home.door.snag_at = none
    history.take_step(:turn_by_hand(bolt))

    // Each of these stops the bolt just where the sensor shows an end.
    if shift < 0 {
      history.home.door.snag_at = -degrees
    } else {
      history.home.door.frame_at = travel - degrees
    }

    history.take_step(step)
    history.attempt(goal)
  }
}

test "no movement clears a caught shift on a fast or springy lock" (
  build: Build,
  springs: Springs,
  is_forward: Bool,
  answers: List<Run>,
) {
  var history = History { home: build.install_springy(springs) else return }
  history.shift_sensor(if is_forward { plain_shift } else { -plain_shift })
  history.take_step(:misses(answers))
  (caught_at, far_end) = if is_forward {
    (State.locked, State.unlocked)
  } else {
    (:unlocked, :locked)
  }

  history.take_step(:turn_by_hand(if is_forward { 100 } else { 0 }))
  history.attempt(caught_at)
  expect history.is_shift_caught

  // The sensor shows one end from each of these places, and the motor may wind it to the other.
  for degrees in 10..=28 by 3 {
    door = history.home.door
    history.home.door.turn_by_hand(
      if is_forward { door.travel - F64(degrees) } else { F64(degrees) }
    )
    history.attempt(far_end)
    expect history.home.driver.doubt == :may_have_shifted
  }
}
