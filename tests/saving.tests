// Saving a driver, and restoring it.

import ../carelock { Damaged, Driver }
import ./helpers { installed, locked, uncertain, unlocked }

test "a restored driver needs no learning, and sees what a hand did meanwhile" {
  var home = installed()
  home.change_battery()
  home.door.turn_by_hand(90.0)
  expect home.status() == :locked
  expect home.unlock() == unlocked and home.lock() == locked
}

test "a doubt outlasts a change of battery" {
  var home = installed()
  expect home.lock() == locked
  home.door.sensor = :frozen(16)
  expect home.unlock() == uncertain(:no_movement)
  home.change_battery()
  expect home.status() == :uncertain
}

test "there's nothing to save before learning, and nothing to restore from junk" {
  expect Driver.new().save() is none
  expect Driver.restore("junk") fails Damaged {}
}

// What the first format held for the usual door, straight after learning.
fn first_format_block() -> [u8; 1033] {
  locking: [u16; 22] = [
    229, 229, 229, 229, 229, 229, 250, 255, 270, 279, 280, 280, 276, 261, 271, 261, 233, 210, 210,
    210, 210, 210,
  ]
  unlocking: [u16; 22] = [
    208, 208, 208, 208, 208, 242, 257, 261, 263, 275, 284, 266, 278, 267, 256, 250, 224, 224, 224,
    224, 224, 224,
  ]

  var block: [u8; 1033] = [0; 1033]
  block[..5].copy_from([1, 1, 0, 15, 0])
  for step in 0..22 {
    at = 5 + 4 * (step - 3).floor_mod(256)
    block.store_le16(at, locking[step])
    block.store_le16(at + 2, unlocking[step])
  }

  block.store_le32(1029, 3_419_926_657)
  block
}

test "a block of the first format restores, and its efforts count as the learned ones" {
  var home = installed()
  home.driver = Driver.restore(first_format_block())
  home.door.hand = :helping
  for _ in 0..200 { expect home.lock() == locked and home.unlock() == unlocked }
  home.door.hand = :away
  expect home.lock() == locked and home.unlock() == unlocked
}
