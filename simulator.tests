// Leaves the motor running, and returns the last reading.
fn run(edit door: Door, direction: Direction, ticks: Int) -> Reading {
  with Motor = edit door {
    Motor.stop()
    Motor.engage_clutch()
    Motor.turn(direction)
    for _ in 0..ticks { Motor.wait_tick() }
    Motor.read() else panic("the sensor works")
  }
}

test "the motor draws an inrush, runs lightly, and stalls at the end of the travel" {
  var door = Door.new()
  expect run(edit door, :clockwise, 1).current > 1500
  expect 200 < run(edit door, :clockwise, 10).current < 300
  expect door.pressing_ms == 0
  expect run(edit door, :clockwise, 60).current > 1500
  expect door.bolt == 90.0 and door.pressing_ms > 300
}

test "each start that meets something is one press, however long it lasts" {
  var door = Door.new()
  _ = run(edit door, :clockwise, 60)
  _ = run(edit door, :counterclockwise, 10)
  expect door.presses == 1
  _ = run(edit door, :counterclockwise, 60)
  expect door.presses == 2
}

test "the frame stops the bolt only when the door is shut" {
  var door = Door.new()
  door.frame_at = 40.0
  door.is_shut = each(true, false)
  _ = run(edit door, :clockwise, 60)
  expect door.bolt == if door.is_shut { 40.0 } else { 90.0 }
}

test "the sensor follows a hand, in whole steps that wrap around" {
  var door = Door.new()
  door.locking = :counterclockwise
  door.turn_by_hand(48.0)
  expect (with Motor = edit door { Motor.read() })?.angle == 247
}

test "a scheduled event happens partway through a movement" {
  var door = Door.new()
  door.schedule(100, :clutch_slips(true))
  expect run(edit door, :clockwise, 60).current < 100
  expect 20.0 < door.bolt < 30.0
}
