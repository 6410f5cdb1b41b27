// A sensor that sticks at one reading, while the bolt goes on moving.

import ../carelock { Report, State }
import ../driver/travel { End }
import ../simulator { Event, Hand }
import ./generators { Build, Percent, Springs, share, shortened, swell }
import ./helpers { Call, installed, locked, own_effort, short_door, uncertain, unlocked }

test "a sensor that sticks at the locked end early in an unlock isn't believed until it's mended" {
  var home = installed()
  expect home.lock() == locked
  home.door.schedule(each(60, 70, 80, 90), :sensor(:frozen(16)))
  expect home.unlock() == uncertain(:turned_back) and home.status() == :uncertain

  home.door.turn_by_hand(0.0)
  expect home.status() == :uncertain
  home.change_battery()
  expect home.status() == :uncertain

  home.door.sensor = :working
  expect home.lock() == locked
}

test "a sensor that sticks at the locked end in backing off from the frame isn't believed" {
  var home = installed()
  home.door.frame_at = 60.0
  home.door.schedule(350, :sensor(:frozen(15)))
  expect home.lock() == uncertain(:jammed) and home.status() == :uncertain
}

test "a sensor that sticks at the locked end in a refit's withdrawal isn't believed" {
  var home = installed()
  home.door.schedule(500, :sensor(:frozen(15)))
  expect home.refit() == uncertain(:turned_back) and home.status() == :uncertain
}

test "a sensor that sticks in an unlock isn't believed, even if the door opens or it falls silent" {
  var home = installed()
  expect home.lock() == locked
  home.door.schedule(80, :sensor(:frozen(16)))
  home.door.schedule(90, each(Event.door_opens, :sensor(:silent)))
  expect home.unlock() == uncertain(:turned_back)

  home.door.is_shut = true
  home.door.sensor = :frozen(16)
  expect home.status() == :uncertain
}

test "a sensor that sticks at the other end once the bolt has arrived isn't believed" {
  var home = installed()
  expect home.lock() == locked
  home.door.schedule(home.rehearse(:unlock, unlocked).ms, :sensor(:frozen(16)))
  expect home.unlock() == uncertain(:unconfirmed) and home.status() == :uncertain
}

test "a sensor that first shows the unlocked end as a refit looks for the bolt isn't believed" {
  var home = installed()
  home.door.schedule(200, :sensor(:silent))
  home.door.schedule(280, :sensor(:frozen(0)))
  expect home.refit() == uncertain(:no_reading) and home.door.bolt > 45.0
  expect home.status() == :uncertain
}

test "a jammed unlock that backs off to the locked end is still locked" {
  var home = installed()
  expect home.lock() == locked
  home.door.snag_at = 80.0
  expect home.unlock() == Report { state: :locked, problem: :jammed } and home.door.bolt == 90.0
}

test "with a frozen sensor, locking a locked door leaves it locked" {
  var home = installed()
  expect home.lock() == locked
  home.door.sensor = :frozen(16)
  for _ in 0..3 {
    expect home.lock() == uncertain(:no_movement) and home.door.bolt >= 80.0
  }
}

test "with a frozen sensor, unlocking an unlocked door leaves it unlocked" {
  var home = installed()
  home.door.sensor = :frozen(0)
  for _ in 0..3 {
    expect home.unlock() == uncertain(:no_movement) and home.door.bolt <= 10.0
  }
}

test "a sensor that jumps as an unseen run-up is brought home may have shifted" {
  var home = installed()
  expect home.lock() == locked
  home.door.sensor = :frozen(16)
  home.door.schedule(300, :sensor(:working))
  expect home.lock() == uncertain(:sensor_jumped) and home.driver.doubt == :may_have_shifted
}

test "bringing an unseen run-up home yields to a hand, and stops if the door opens" {
  var home = installed()
  expect home.lock() == locked
  home.door.sensor = :frozen(16)
  home.door.schedule(350, each(Event.hand(:holding), :door_opens))
  pressed = home.door.pressing_ms
  expect home.lock() == uncertain(:no_movement) and 35.0 < home.door.bolt < 50.0
  expect home.door.pressing_ms - pressed <= 40
}

test "backing off from a stop takes the bolt some 66 degrees unseen, as README.md warns" {
  var home = installed()
  expect home.lock() == locked
  home.door.sensor = :frozen(8)
  expect home.lock() == uncertain(:no_movement) and 22.0 < home.door.bolt < 30.0
}

test "a sensor that's frozen at the locked end isn't believed once the bolt has moved unseen" {
  var home = installed()
  expect home.lock() == locked
  home.door.sensor = :frozen(16)
  expect home.unlock() == uncertain(:no_movement) and home.door.bolt < 45.0
  expect home.status() == :uncertain
  expect home.lock() == uncertain(:no_movement)  // The run-up jams, and backing off isn't seen.

  home.door.sensor = :working
  expect home.status() == :uncertain
  expect home.lock() == locked and home.status() == :locked
}

test "a sensor that froze at the locked end doesn't make a frame pass for the stop" {
  var home = installed()
  expect home.lock() == locked
  home.door.sensor = :frozen(16)
  home.door.turn_by_hand(0.0)
  home.door.frame_at = 80.0
  expect home.lock() == uncertain(:no_movement)
}

test "a frozen sensor isn't believed when a hand or a frame stops the motor both ways" {
  var home = installed()
  expect home.lock() == locked
  home.door.sensor = :frozen(16)
  home.door.turn_by_hand(0.0)
  home.door.frame_at = 40.0
  home.door.hand = each(Hand.away, :holding)
  expect (if each(true, false) { home.lock() } else { home.unlock() }) == uncertain(:jammed)
  expect home.status() == :uncertain
}

test "a frozen sensor is noticed while backing off from a jam" {
  var home = installed()
  expect home.lock() == locked
  home.door.sensor = :frozen(16)
  home.door.turn_by_hand(0.0)
  expect home.unlock() == uncertain(:no_movement)
}

test "learning raises a doubt if the sensor fails it, and removes one if it works" {
  var home = installed()
  home.door.is_shut = false
  home.door.turn_by_hand(90.0)
  home.door.sensor = :frozen(0)
  expect home.learn() fails :no_movement
  expect home.status() == :uncertain

  home.door.sensor = :working
  home.door.turn_by_hand(90.0)
  expect home.learning_problem() is none and home.status() == :unlocked
}

test "learning that withdraws a short bolt unseen doesn't leave it looking locked" {
  var home = installed(short_door())
  home.door.is_shut = false
  home.door.turn_by_hand(52.0)
  home.door.sensor = :frozen(9)
  expect home.learn() fails :travel_too_short
  home.door.is_shut = true
  expect home.door.bolt == 0.0 and home.status() == :uncertain
}

test "whenever a sensor sticks in a call, it can't show the end that the motor turned away from" (
  build: Build,
  call: Call,
  frame: Percent?,
  snag: Percent?,
  is_shut: Bool,
  stuck_at: End,
) {
  var home = installed(shortened(build.door()))
  if call is :unlock | :unlock_firmly {
    home.door.turn_by_hand(home.door.travel)
    home.door.is_shut = is_shut
  }

  home.door.frame_at = frame.map(part => share(home.door.travel, part))
  home.door.snag_at = snag.map(part => share(home.door.travel, part))

  // A firm unlock that has no leave doesn't run the motor.
  if call is :unlock_firmly and home.unlock().problem != :jammed { return }

  learned = home.profile()
  call_ms = home.rehearse(call, expected: none).ms
  for ms in 10..=min(call_ms, 1000) by 10 {
    var tried = copy home
    tried.door.schedule(ms, :sensor(:frozen(learned.travel.angle_of(stuck_at))))
    report = tried.call(call)
    pushed = tried.starts.last() else panic("the motor has run")
    left_behind: State = if pushed.direction == build.locking { :unlocked } else { :locked }
    tried.door.is_shut = true
    expect report.state != left_behind and tried.status() != left_behind
  }
}

test "with a sensor that's frozen near its end, a bolt that's asked to stay there does" (
  build: Build,
  springs: Springs,
  rubbing: Percent?,
  goal: End,
) {
  var home = build.install_springy(springs) else return
  if rubbing is some(part) {
    swell(edit home, part, 735.0)
    expect home.refit() == unlocked
  }

  home.door.turn_by_hand(if goal is :locked { home.door.travel } else { 0.0 })
  learned = home.profile()
  highest = own_effort(home.door) + home.door.rubbing
  for steps_past in -2..=3 {
    angle = learned.travel.direction_to(goal).advance(learned.travel.angle_of(goal), steps_past)

    // Both ways are judged by the frozen angle's limits, and the motor has to yield to a stretch
    // that let the run-up through but is a jam on the way home.
    limit_home = F64(learned.ordinary_limit(goal, angle, home.driver.limits))
    limit_away = F64(learned.ordinary_limit(goal.opposite(), angle, home.driver.limits))
    if limit_home - 15.0 < highest < limit_away + 30.0 { continue }

    var tried = copy home
    tried.door.sensor = :frozen(angle)
    for _ in 0..3 {
      report = if goal is :locked { tried.lock() } else { tried.unlock() }
      expect report.state == :uncertain and (tried.door.bolt - home.door.bolt).abs() <= 10.0
    }
  }
}
