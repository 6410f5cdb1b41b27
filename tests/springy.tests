import ../simulator { Door }
import ./helpers { fitted, installed, locked, unlocked }

fn fast_and_springy() -> Door {
  var door = Door.new()
  door.degrees_per_second = 800.0
  door.stiffness = 30.0
  door
}

test "a fast motor that winds up a springy stop works" {
  var home = installed(fast_and_springy())
  for _ in 0..100 {
    expect home.lock() == locked and home.lock() == locked and home.door.bolt == 90.0
    expect home.unlock() == unlocked and home.unlock() == unlocked and home.door.bolt == 0.0
  }
}

test "a stop that's too springy to learn isn't blamed on the installer or the travel" {
  var door = fast_and_springy()
  (door.travel, door.stiffness) = each((90.0, 15.0), (1255.0, 35.0))
  var home = fitted(door)
  expect home.learning_problem() is not some(:not_thrown | :travel_too_long)
}
