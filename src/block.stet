// A block is 64 slots, packed into words. With `width` bits in a slot, it has `width` words of
// values, lowest bit first, and then one word for each of three marker bits:
//
//   occupied   some stored fingerprint has this slot as its home, wherever it has been pushed to
//   continues  the slot's contents belong to the same run as those of the slot before
//   shifted    the slot holds a remainder that isn't in its home
//
// A remainder that continues a run is always shifted, which leaves one pair of markers spare. That
// pair marks the digits of a count, so counting takes no fourth bit.
import ./shape { RemainderBits }

pub const slots_per_block = 64
pub const marker_words = 3

pub type Index = Int where 0 <= it < slots_per_block

// An `anchor` is the first slot of a run that's in its home, or else an empty slot. Either way,
// nothing has been pushed into it, so a search can start there.
pub table Role  | continues: Bool | is_shifted: Bool {
  anchor        | false           | false
  shifted_start | false           | true
  remainder     | true            | true
  digit         | true            | false
}

pub data Slot { role: Role, value: u64 }

// Returns the role of a slot's contents once they've been pushed one slot further from home.
fn Role.pushed(self) -> Role {
  if self == :anchor { :shifted_start } else { self }
}

table role_of(continues: Bool, is_shifted: Bool) -> Role {
  false | false => :anchor
  false | true  => :shifted_start
  true  | true  => :remainder
  true  | false => :digit
}

claim every role: Role { role_of(role.continues, role.is_shifted) == role }

fn width(block: [u64]) -> RemainderBits { block.size - marker_words }

// Each of these has one bit for each slot.
pub fn occupied(block: [u64]) -> u64 { block[block.size - 3] }
pub fn continues(block: [u64]) -> u64 { block[block.size - 2] }
fn shifted(block: [u64]) -> u64 { block[block.size - 1] }
pub fn anchors(block: [u64]) -> u64 { ~(continues(block) | shifted(block)) }
fn empties(block: [u64]) -> u64 { anchors(block) & ~occupied(block) }

pub fn is_set(word: u64, index: Index) -> Bool { (word >> index) & 1 == 1 }

fn with_bit(word: u64, index: Index, is_on: Bool) -> u64 {
  claim every other in 0..64 {
    is_set(result, other) == if other == index { is_on } else { is_set(word, other) }
  }

  (word & ~(u64(1) << index)) | (u64(Int(is_on)) << index)
}

// A mask of the bits below `index`.
pub fn below(index: Index) -> u64 { (u64(1) << index) - 1 }

// A mask of the bits up to and including `index`.
pub fn through(index: Index) -> u64 { u64.max_value() >> (63 - index) }

// Reads `bits` bits that start at `offset` in `low`, and may run on into `high`.
fn field(low: u64, high: u64, offset: Index, bits: RemainderBits) -> u64 {
  ((low >> offset) | ((high <<% 1) <<% (63 - offset))) & below(bits)
}

fn with_field(low: u64, high: u64, offset: Index, bits: RemainderBits, value: u64) -> (u64, u64) {
  require value <= below(bits)

  // The value reads back, and every bit around it is kept.
  claim field(result.0, result.1, offset, bits) == value by bits
  claim every index in 0..64 {
    if index < offset or index >= offset + bits { is_set(result.0, index) == is_set(low, index) }
  } by bits

  claim every index in 0..64 {
    if 64 + index >= offset + bits { is_set(result.1, index) == is_set(high, index) }
  } by bits

  change = field(low, high, offset, bits) ^ value
  (low ^ (change <<% offset), high ^ ((change >> 1) >> (63 - offset)))
}

fn value_at(block: [u64], index: Index) -> u64 {
  bit = index * width(block)
  field(block[bit / 64], block[bit / 64 + 1], bit % 64, width(block))
}

fn set_value(edit block: [u64], index: Index, value: u64) {
  bit = index * width(block)
  word = bit / 64
  (low, high) = with_field(block[word], block[word + 1], bit % 64, width(block), value)
  block[word] = low
  block[word + 1] = high
}

fn set_followers(edit block: [u64], continuing: u64, pushed: u64) {
  block[block.size - 2] = continuing
  block[block.size - 1] = pushed
}

pub fn slot_at(block: [u64], index: Index) -> Slot {
  role = role_of(is_set(continues(block), index), is_set(shifted(block), index))
  Slot { role, value: value_at(block, index) }
}

pub fn set_slot(edit block: [u64], index: Index, slot: Slot) {
  set_value(edit block, index, slot.value)
  set_followers(
    edit block,
    with_bit(continues(block), index, slot.role.continues),
    with_bit(shifted(block), index, slot.role.is_shifted),
  )
}

pub fn set_occupied(edit block: [u64], index: Index, is_occupied: Bool) {
  block[block.size - 3] = with_bit(occupied(block), index, is_occupied)
}

// Puts `slot` at `index`, and pushes what was there along as far as the next empty slot. If the
// block has none, this returns what fell off its end, which belongs at the start of the next one.
pub fn insert(edit block: [u64], index: Index, slot: Slot) -> Slot? {
  room = empties(block) & ~below(index)
  last = if room == 0 { slots_per_block - 1 } else { room.trailing_zeros() }
  overwritten = slot_at(block, last)

  for from in reverse index..last { set_value(edit block, from + 1, value_at(block, from)) }
  moved = through(last) & ~through(index)
  set_followers(
    edit block,
    (continues(block) & ~moved) | ((continues(block) <<% 1) & moved),
    (shifted(block) & ~moved) | (((shifted(block) | anchors(block)) <<% 1) & moved),
  )
  set_slot(edit block, index, slot)

  if room != 0 { return none }
  Slot { ..overwritten, role: overwritten.role.pushed() }
}
