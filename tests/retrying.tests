// Locking again after a jam.

import ../simulator { Door }
import ./helpers { installed, locked, uncertain, unlocked }

test "locking a door that has swollen since it was locked doesn't work it open" {
  var home = installed()
  home.door.rubbing = 400.0
  expect home.refit() == unlocked and home.lock() == locked

  home.door.rubbing = 600.0
  for _ in 0..20 {
    report = home.lock()
    expect (report == locked or report == uncertain(:jammed)) and home.door.bolt >= 50.0
  }

  expect home.unlock() == unlocked
}

test "a fast motor doesn't work the bolt through a jam" {
  var door = Door.new()
  door.degrees_per_second = 1000.0
  var home = installed(door)
  before = home.driver.profile
  home.door.rubbing = 700.0
  for _ in 0..20 {
    expect home.lock() == uncertain(:jammed) and 15.0 <= home.door.bolt <= 55.0
  }

  expect home.driver.profile == before and home.unlock() == unlocked
}

test "each try backs off from the frame, even if a hand first put the bolt on it" {
  var home = installed()
  home.door.frame_at = 60.0
  home.door.turn_by_hand(each(0.0, 60.0))
  for _ in 0..3 {
    expect home.lock() == uncertain(:jammed) and 35.0 <= home.door.bolt <= 55.0
  }
}
