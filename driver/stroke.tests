import ../simulator { Door, Event }

const throw = Plan { direction: :clockwise, from: 0, max_steps: 100 }

fn quiet_door() -> Door {
  var door = Door.new()
  door.angle_noise = 0.0
  door
}

fn run_on(edit door: Door, plan: Plan) -> (Stroke, Ending) {
  outcome = with Motor = edit door {
    Motor.engage_clutch()
    run(plan, _ => 500)
  }

  expect door.turning is none
  outcome
}

test "a stroke ends soon after it meets the stop, and records the effort on the way" {
  var door = quiet_door()
  (stroke, ending) = run_on(edit door, throw)
  expect ending == :resisted and stroke.furthest == 16
  expect door.pressing_ms <= 30
  expect stroke.efforts[0] == 0  // The inrush isn't recorded.
  expect 260 < stroke.efforts[8] < 300
}

test "a stroke ends when it has gone the distance" {
  var door = quiet_door()
  (stroke, ending) = run_on(edit door, Plan { ..throw, max_steps: 3 })
  expect ending == :completed and stroke.furthest == 3
}

test "each fault stops the motor in time" {
  (event, fault, deadline_ms) = each(
    (Event.sensor(:silent), Problem.no_reading, 110),
    (:sensor(:shifted(60.0)), :sensor_jumped, 100),
    (:door_shuts, :door_shut, 100),
    (:clutch_slips(true), :no_movement, 350),
    (:sensor(:frozen(4)), :no_movement, 350),
  )

  var door = quiet_door()
  door.travel = 360.0
  door.schedule(100, event)
  expect run_on(edit door, Plan { ..throw, door: :must_be_open }).1 == :fault(fault)
  expect door.awake_ms <= deadline_ms
}

test "a motor that's wired backward is stopped" {
  var stroke = Stroke { furthest: 16, angle: 16 }
  endings = [u8(15), 14, 13].map(angle => {
    stroke.observe(throw, 5, Reading { angle, current: 200, is_door_shut: true }, _ => 500)
  })

  expect endings == [none, none, :fault(:turned_back)]
}

test "four steps in one tick are movement, and five are a jump" {
  (angle, ending) = each((4, none), (5, some(Ending.fault(:sensor_jumped))))
  var stroke = Stroke { furthest: 0, angle: 0 }
  reading = Reading { angle: u8(angle), current: 200, is_door_shut: true }
  expect stroke.observe(throw, 5, reading, _ => 500) == ending
}

test "a motor that only creeps runs out of time" {
  var door = quiet_door()
  door.travel = 720.0
  door.degrees_per_second = 40.0
  expect run_on(edit door, throw).1 == :fault(:too_slow)
  expect door.awake_ms == 10_000
}

test "one high reading is a spike, and two in a row are resistance" {
  var stroke = Stroke { furthest: 0, angle: 0 }
  endings = [u16(200), 1500, 200, 500, 501, 501].map(current => {
    stroke.observe(throw, 5, Reading { angle: 0, current, is_door_shut: true }, _ => 500)
  })

  expect endings == [none, none, none, none, none, :resisted]
  expect stroke.efforts[0] == 500
}

test "a sensor that flickers between two steps isn't movement" {
  var stroke = Stroke { furthest: 0, angle: 0 }
  for tick in 1..=26 {
    reading = Reading { angle: u8(tick % 2), current: 100, is_door_shut: true }
    ending = stroke.observe(throw, tick, reading, _ => 500)
    expect ending == if tick == 26 { :fault(:no_movement) } else { none }
  }
}

// Shows a new stroke these readings, a tick apart and after the inrush, and returns its endings.
fn observe_all(answers: [(Angle, Milliamps)?]) -> List<Ending?> {
  var stroke = Stroke { furthest: 0, angle: 0 }, endings = List<Ending?>()
  for at, answer in answers {
    reading = answer.map(((angle, current)) => Reading { angle, current, is_door_shut: true })
    endings.push(stroke.observe(throw, inrush_ticks + at, reading, _ => 500))
  }

  endings
}

test "one miss ends nothing, and the second in a row does" {
  expect observe_all([none, (0, 200), none, none]) == [none, none, none, :fault(:no_reading)]
}

test "high readings on either side of a miss are resistance, and one is still a spike" {
  expect observe_all([(0, 501), none, (0, 501)]) == [none, none, :resisted]
  expect observe_all([(0, 200), none, (0, 1500), none, (0, 200)]).all(ending => ending is none)
}

test "eight steps across a miss are movement, and nine are a jump, as are five after that" {
  expect observe_all([none, (9, 200)]) == [none, :fault(:sensor_jumped)]
  expect observe_all([none, (8, 200), (13, 200)]) == [none, none, :fault(:sensor_jumped)]
}

test "a stroke that only just has time isn't made too slow by a miss" {
  var rehearsal = quiet_door()
  expect run_on(edit rehearsal, throw).1 == :resisted

  var door = quiet_door()
  missed_ms = rehearsal.awake_ms - each(0, 10)
  door.schedule(missed_ms, :sensor(:silent))
  door.schedule(missed_ms + 10, :sensor(:working))
  expect run_on(edit door, Plan { ..throw, max_ticks: rehearsal.awake_ms / 10 }).1 == :resisted
}
