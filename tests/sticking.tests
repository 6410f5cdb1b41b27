// A sensor that sticks at one reading, while the bolt goes on moving.

import ./helpers { installed, locked, uncertain }

test "a sensor that sticks at the locked end early in an unlock isn't believed until it's mended" {
  var home = installed()
  expect home.lock() == locked
  home.door.schedule(each(60, 70, 80, 90), :sensor(:frozen(16)))
  expect home.unlock() == uncertain(:turned_back) and home.status() == :uncertain

  home.door.turn_by_hand(0.0)
  expect home.status() == :uncertain
  home.change_battery()
  expect home.status() == :uncertain

  home.door.sensor = :working
  expect home.lock() == locked
}

test "a sensor that sticks at the locked end in backing off from the frame isn't believed" {
  var home = installed()
  home.door.frame_at = 60.0
  home.door.schedule(350, :sensor(:frozen(15)))
  expect home.lock() == uncertain(:jammed) and home.status() == :uncertain
}

test "a sensor that sticks at the locked end in a refit's withdrawal isn't believed" {
  var home = installed()
  home.door.schedule(500, :sensor(:frozen(15)))
  expect home.refit() == uncertain(:turned_back) and home.status() == :uncertain
}
