import ../carelock { Problem }
import ../simulator { Door }
import ./helpers { Misses, fast_springy_door, fitted, installed, locked, uncertain, unlocked }

test "a fast motor that winds up a springy stop works" {
  var home = installed(fast_springy_door())
  for _ in 0..100 {
    expect home.lock() == locked and home.lock() == locked and home.door.bolt == 90.0
    expect home.unlock() == unlocked and home.unlock() == unlocked and home.door.bolt == 0.0
  }
}

test "learning says when a stop is too springy or a motor too fast, and takes a long springy lock" {
  var door = Door.new()
  (travel, speed, stiffness, problem) = each(
    (90.0, 300.0, 25.0, none),
    (90.0, 300.0, 20.0, some(Problem.too_springy)),
    (90.0, 800.0, 15.0, some(Problem.too_springy)),
    (1255.0, 800.0, 35.0, none),
    (52.0, 1200.0, 250.0, some(Problem.too_fast)),
  )

  door.travel = travel
  door.degrees_per_second = speed
  door.stiffness = stiffness
  var home = fitted(door)
  expect home.learning_problem() == problem
}

test "a shifted sensor that flickers back inside the travel isn't taken for a springy stop" {
  var home = installed()
  home.door.degrees_per_second = 60.0  // So slow a motor stops just past a step.
  for tenths in 0..60 {
    var shifted = copy home
    shifted.door.sensor = :shifted(45.0 + F64(tenths) / 10.0)
    expect shifted.lock() == uncertain(:out_of_range)
  }
}

test "winding a stop up to the end doesn't clear a sensor that was caught shifted" {
  var home = installed(fast_springy_door())
  home.door.sensor = :shifted(28.2)
  expect home.lock() == uncertain(:out_of_range)

  for bolt in 60..=75 {
    var tried = copy home
    tried.door.turn_by_hand(F64(bolt))  // The sensor shows the locked end here.
    tried.misses = Misses { at: [bolt % 2], period: 2 }
    expect tried.unlock().state == :uncertain

    tried.door.frame_at = 64.0
    expect tried.lock().state == :uncertain
  }
}
