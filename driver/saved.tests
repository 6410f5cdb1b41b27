fn sample() -> Saved {
  ends = Travel { locking: :clockwise, unlocked_at: 250, locked_at: 10 }
  Saved {
    profile: Profile { travel: ends, locking: [0x0102; 256], unlocking: [0x0304; 256] },
    doubt: :trusted,
  }
}

test "what's saved reads back the same" (saved: Saved) { expect decode(saved.encode()) == saved }

// Devices that are already fitted hold blocks like this one.
test "the layout stays as it is" {
  block = sample().encode()
  expect block.size == 1033 and block[..9] == [1, 1, 250, 10, 0, 2, 1, 4, 3]
  expect block.load_le32(1029) == 0xa40d9a9a
}

test "a doubt that was saved before there were two kinds is taken for the greater" {
  var block = sample().encode()
  block[4] = 1
  block.store_le32(checksum_at, crc.crc32(0, block[..checksum_at]))
  expect decode(block)?.doubt == :may_have_shifted
}

test "a flipped bit, a torn write and erased flash are all refused" {
  block = sample().encode()
  for at in 0..block.size {
    var damaged = copy block
    damaged[at] ^= 1 << (at % 8)
    expect decode(damaged) is none and decode(block[..at]) is none
  }

  expect decode([u8(0xff); 1033]) is none and decode([u8(0); 1033]) is none
}

test "an impossible header is refused, even with a good checksum" {
  (at, byte) = each((0, u8(2)), (1, 2), (1, 0), (3, 251), (4, 3))
  var block = sample().encode()
  block[at] = byte
  block.store_le32(checksum_at, crc.crc32(0, block[..checksum_at]))
  expect decode(block) is none
}
