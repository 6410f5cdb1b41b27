// What a driver has learned, as a block of bytes for flash or backup memory. Damage to an end's
// angle could make an open lock look locked, so the block has a checksum.
//
//   0     the format, which is 2
//   1     1 if locking is clockwise, or else 0
//   2, 3  the angles of the unlocked and the locked end
//   4     0 if the angle is trusted, 1 if the sensor may have shifted, or 2 if it may be frozen
//   5     for each of the 256 angles, the normal effort of locking and then of unlocking, as u16s
//   1029  the same, for the efforts that learning measured
//   2053  the CRC-32 of all the above
//
// Numbers are little-endian. Format 1 has only the normal efforts, so its checksum is at 1029.

import crc
import ../motor { Direction }
import ./doubt { Doubt }
import ./profile { Profile }
import ./stroke { Efforts }
import ./travel { Travel }

const format: u8 = 2
const table_size = 256 * 4
const efforts_at = 5
const learned_at = efforts_at + table_size
const checksum_at = learned_at + table_size

pub type Block = [u8; checksum_at + 4]

pub data Saved { profile: Profile, doubt: Doubt }

pub fn Saved.encode(self) -> Block {
  claim keeps_state(result, @profile.travel, @doubt)

  var block: Block = [0; checksum_at + 4]
  block[0] = format
  block[1] = if @profile.travel.locking is :clockwise { 1 } else { 0 }
  block[2] = @profile.travel.unlocked_at
  block[3] = @profile.travel.locked_at
  block[4] = doubt_byte(@doubt)
  for angle in 0..256 {
    block.store_le16(efforts_at + angle * 4, @profile.locking[angle])
    block.store_le16(efforts_at + angle * 4 + 2, @profile.unlocking[angle])
    block.store_le16(learned_at + angle * 4, @profile.learned_locking[angle])
    block.store_le16(learned_at + angle * 4 + 2, @profile.learned_unlocking[angle])
  }

  block.store_le32(checksum_at, crc.crc32(0, block[..checksum_at]))
  block
}

// Returns none for anything that `encode` couldn't have written, in either format.
pub fn decode(block: [u8]) -> Saved? {
  claim if result is some(found) { keeps_state(block, found.profile.travel, found.doubt) }

  // In format 1, the normal efforts count as the learned ones.
  last_table_at = match block.first() {
    some(1) => efforts_at
    some(2) => learned_at
    _ => return none
  }

  end = last_table_at + table_size
  if block.size != end + 4 { return none }
  if block.load_le32(end) != crc.crc32(0, block[..end]) { return none }
  if block[1] > 1 { return none }
  doubt = try Doubt.all.first_where(doubt => doubt_byte(doubt) == block[4])

  direction: Direction = if block[1] == 1 { :clockwise } else { :counterclockwise }
  if not (travel.min_steps <= direction.steps(block[2], block[3]) <= travel.max_steps) {
    return none
  }

  ends = Travel { locking: direction, unlocked_at: block[2], locked_at: block[3] }

  (locking, unlocking) = load_table(block, efforts_at)
  (learned_locking, learned_unlocking) = load_table(block, last_table_at)
  learned = Profile.new(ends, learned_locking, learned_unlocking)
  Saved { profile: try learned.with_normal(locking, unlocking), doubt }
}

fn load_table(block: [u8], at: Size) -> (Efforts, Efforts) {
  require at + table_size <= block.size

  var locking: Efforts = [0; 256], unlocking: Efforts = [0; 256]
  for angle in 0..256 {
    locking[angle] = block.load_le16(at + angle * 4)
    unlocking[angle] = block.load_le16(at + angle * 4 + 2)
  }

  (locking, unlocking)
}

// Older blocks have 1 for any doubt, so that stands for the greater one.
table doubt_byte(doubt: Doubt) -> u8 {
  :trusted          => 0
  :may_have_shifted => 1
  :may_be_frozen    => 2
}

// The block's header holds all that the reported state depends on: these ends and this doubt.
pub spec fn keeps_state(block: [u8], ends: Travel, doubt: Doubt) -> Bool {
  block.size >= 5
    and (block[1] == 1) == (ends.locking is :clockwise)
    and block[2] == ends.unlocked_at
    and block[3] == ends.locked_at
    and (block[4] == 0) == (doubt is :trusted)
    and (block[4] == 1) == (doubt is :may_have_shifted)
}
