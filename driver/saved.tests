fn sample() -> Saved {
  ends = Travel { locking: :clockwise, unlocked_at: 250, locked_at: 10 }
  learned = Profile.new(ends, [0x0101; 256], [0x0203; 256])
  worn = learned.with_normal([0x0102; 256], [0x0304; 256]) else panic("those are higher")
  Saved { profile: worn, doubt: :trusted }
}

// The sample, as format 1 held it.
fn first_format_block() -> List<u8> {
  var block: List<u8> = [1, 1, 250, 10, 0]
  for _ in 0..256 { block.extend([2, 1, 4, 3]) }
  block.put_le32(0xa40d9a9a)
  block
}

fn either_format() -> List<u8> {
  if each(true, false) { first_format_block() } else { copy sample().encode()[..] }
}

fn mend_checksum(edit block: [u8]) {
  block.store_le32(block.size - 4, crc.crc32(0, block[..block.size - 4]))
}

test "what's saved reads back the same" (ends: Travel, doubt: Doubt, tables: [Efforts; 4]) {
  var locking = tables[2], unlocking = tables[3]
  for angle in 0..256 {
    locking[angle] = max(locking[angle], tables[0][angle])
    unlocking[angle] = max(unlocking[angle], tables[1][angle])
  }

  worn = Profile.new(ends, tables[0], tables[1]).with_normal(locking, unlocking)
  saved = Saved { profile: worn else panic("those are no lower"), doubt }
  expect decode(saved.encode()) == saved
}

// Devices that are already fitted hold blocks like these.
test "the layout stays as it is" {
  block = sample().encode()
  expect block.size == 2057 and block[..9] == [2, 1, 250, 10, 0, 2, 1, 4, 3]
  expect block[1029..1033] == [1, 1, 3, 2] and block.load_le32(2053) == 0x735397fb

  learned = Profile.new(sample().profile.travel, [0x0102; 256], [0x0304; 256])
  expect decode(first_format_block()) == Saved { profile: learned, doubt: :trusted }
}

test "a doubt that was saved before there were two kinds is taken for the greater" {
  var block = first_format_block()
  block[4] = 1
  mend_checksum(edit block)
  expect decode(block)?.doubt == :may_have_shifted
}

test "a flipped bit, a torn write and erased flash are all refused" {
  block = either_format()
  for at in 0..block.size {
    var damaged = copy block
    damaged[at] ^= 1 << (at % 8)
    expect decode(damaged) is none and decode(block[..at]) is none
  }

  expect decode(List.filled(block.size, each(u8(0xff), 0))) is none
}

test "an impossible header is refused, even with a good checksum" {
  (at, byte) = each((0, u8(3)), (1, 2), (1, 0), (3, 251), (4, 3))
  var block = either_format()
  block[at] = byte
  mend_checksum(edit block)
  expect decode(block) is none
}

test "a block that's the other format's size is refused" {
  var block = either_format()
  block[0] = 3 - block[0]
  mend_checksum(edit block)
  expect decode(block) is none
}

test "a normal effort below the learned one is refused" {
  var block = sample().encode()
  block.store_le16(each(efforts_at, learned_at - 2), 0x0100)
  mend_checksum(edit block)
  expect decode(block) is none
}
