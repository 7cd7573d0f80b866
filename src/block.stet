// A block is 64 slots, packed into words. With `width` bits in a slot, it has `width` words of
// values, lowest bit first, and then one word for each of three marker bits:
//
//   occupied   some stored fingerprint has this slot as its home, wherever it has been pushed to
//   continues  the slot's contents belong to the same run as those of the slot before
//   shifted    the slot holds a remainder that isn't in its home
//
// A remainder that continues a run is always shifted, which leaves one pair of markers spare. That
// pair marks the digits of a count, so counting takes no fourth bit.
import ./shape { RemainderBits }

part proofs/block

pub const slots_per_block = 64
pub const marker_words = 3

pub type Index = Int where 0 <= it < slots_per_block

// An `anchor` is the first slot of a run that's in its home, or else an empty slot. Either way,
// nothing has been pushed into it, so a search can start there.
pub table Role  | continues: Bool | is_shifted: Bool {
  anchor        | false           | false
  shifted_start | false           | true
  remainder     | true            | true
  digit         | true            | false
}

pub data Slot { role: Role, value: u64 }

// Returns the role of a slot's contents once they've been pushed one slot further from home.
pub fn Role.pushed(self) -> Role {
  if self == :anchor { :shifted_start } else { self }
}

table role_of(continues: Bool, is_shifted: Bool) -> Role {
  false | false => :anchor
  false | true  => :shifted_start
  true  | true  => :remainder
  true  | false => :digit
}

claim every role: Role { role_of(role.continues, role.is_shifted) == role }

fn width(block: [u64]) -> RemainderBits { block.size - marker_words }

pub spec fn is_block(block: [u64]) -> Bool { 1 <= block.size - marker_words <= 54 }

// What a block holds, for claims.
pub spec fn value_in(block: [u64], index: Int) -> u64 {
  opaque
  if is_block(block) and 0 <= index < 64 { value_at(block, index) } else { 0 }
}

pub spec fn role_in(block: [u64], index: Int) -> Role {
  opaque
  role_of(
    has_bit(block.get(block.size - 2) else 0, index),
    has_bit(block.get(block.size - 1) else 0, index),
  )
}

pub spec fn is_home_in(block: [u64], index: Int) -> Bool {
  opaque
  has_bit(block.get(block.size - 3) else 0, index)
}

pub spec fn is_empty_in(block: [u64], index: Int) -> Bool {
  role_in(block, index) == :anchor and not is_home_in(block, index)
}

// The first empty slot from `index` on, or 64 if there's none.
pub spec fn gap_in(block: [u64], index: Int) -> Int {
  opaque

  require 0 <= index <= 64
  decreases 64 - index
  claim index <= result <= 64 and (result == 64 or is_empty_in(block, result))
  claim every other in index..result { not is_empty_in(block, other) }

  if index == 64 or is_empty_in(block, index) { index } else { gap_in(block, index + 1) }
}

// Each of these has one bit for each slot.
pub fn occupied(block: [u64]) -> u64 { block[block.size - 3] }
pub fn continues(block: [u64]) -> u64 { block[block.size - 2] }
fn shifted(block: [u64]) -> u64 { block[block.size - 1] }
pub fn anchors(block: [u64]) -> u64 { ~(continues(block) | shifted(block)) }
fn empties(block: [u64]) -> u64 { anchors(block) & ~occupied(block) }

pub fn is_set(word: u64, index: Index) -> Bool { (word >> index) & 1 == 1 }

fn with_bit(word: u64, index: Index, is_on: Bool) -> u64 {
  claim every other in 0..64 {
    is_set(result, other) == if other == index { is_on } else { is_set(word, other) }
  }

  (word & ~(u64(1) << index)) | (u64(Int(is_on)) << index)
}

// A mask of the bits below `index`.
pub fn below(index: Index) -> u64 { (u64(1) << index) - 1 }

// A mask of the bits up to and including `index`.
pub fn through(index: Index) -> u64 { u64.max_value() >> (63 - index) }

// Reads `bits` bits that start at `offset` in `low`, and may run on into `high`.
fn field(low: u64, high: u64, offset: Index, bits: RemainderBits) -> u64 {
  ((low >> offset) | ((high <<% 1) <<% (63 - offset))) & below(bits)
}

fn with_field(low: u64, high: u64, offset: Index, bits: RemainderBits, value: u64) -> (u64, u64) {
  require value <= below(bits)

  // The value reads back, and every bit around it is kept.
  claim field(result.0, result.1, offset, bits) == value by bits
  claim every index in 0..64 {
    if index < offset or index >= offset + bits { is_set(result.0, index) == is_set(low, index) }
  } by bits

  claim every index in 0..64 {
    if 64 + index >= offset + bits { is_set(result.1, index) == is_set(high, index) }
  } by bits

  claim if offset + bits <= 64 { result.1 == high } by bits

  change = field(low, high, offset, bits) ^ value
  (low ^ (change <<% offset), high ^ ((change >> 1) >> (63 - offset)))
}

fn value_at(block: [u64], index: Index) -> u64 {
  bit = index * width(block)
  field(block[bit / 64], block[bit / 64 + 1], bit % 64, width(block))
}

fn set_value(edit block: [u64], index: Index, value: u64) {
  claim every other in 0..64 {
    value_in(block, other) == if other == index { value } else { value_in(old block, other) }
  }

  claim every word in block.size - marker_words..block.size { block[word] == (old block)[word] }

  bit = index * width(block)
  word = bit / 64
  (low, high) = with_field(block[word], block[word + 1], bit % 64, width(block), value)
  block[word] = low
  block[word + 1] = high

  prove every other in 0..64 {
    if other != index { value_in(block, other) == value_in(old block, other) }
  } by {
    value_is_kept(old block, block, other)
  }
}

fn set_followers(edit block: [u64], continuing: u64, pushed: u64) {
  proved require is_block(block)
  claim every index in 0..64 {
    role_in(block, index) == role_of(has_bit(continuing, index), has_bit(pushed, index))
      and value_in(block, index) == value_in(old block, index)
      and is_home_in(block, index) == is_home_in(old block, index)
  }

  block[block.size - 2] = continuing
  block[block.size - 1] = pushed
}

pub fn slot_at(block: [u64], index: Index) -> Slot {
  claim result.role == role_in(block, index) and result.value == value_in(block, index)

  role = role_of(is_set(continues(block), index), is_set(shifted(block), index))
  Slot { role, value: value_at(block, index) }
}

// The slot reads back, and no other slot or marker has changed.
pub spec fn is_written(block: [u64], before: [u64], index: Int, slot: Slot) -> Bool {
  opaque
  every k in 0..64 {
    role_in(block, k) == (if k == index { slot.role } else { role_in(before, k) })
      and value_in(block, k) == (if k == index { slot.value } else { value_in(before, k) })
      and is_home_in(block, k) == is_home_in(before, k)
  }
}

pub fn set_slot(edit block: [u64], index: Index, slot: Slot) {
  claim is_written(block, old block, index, slot)

  set_value(edit block, index, slot.value)
  set_followers(
    edit block,
    with_bit(continues(block), index, slot.role.continues),
    with_bit(shifted(block), index, slot.role.is_shifted),
  )
}

// The home's marker reads back, and no slot or other marker has changed.
pub spec fn is_marked(block: [u64], before: [u64], index: Int, is_home: Bool) -> Bool {
  opaque
  every k in 0..64 {
    is_home_in(block, k) == (if k == index { is_home } else { is_home_in(before, k) })
      and role_in(block, k) == role_in(before, k)
      and value_in(block, k) == value_in(before, k)
  }
}

pub fn set_occupied(edit block: [u64], index: Index, is_occupied: Bool) {
  claim if is_block(block) { is_marked(block, old block, index, is_occupied) }

  block[block.size - 3] = with_bit(occupied(block), index, is_occupied)
  proof if is_block(block) { markers_hold_no_value(old block, block) }
}

// The slots from `index` to the gap have moved up by one, and nothing else has changed.
pub spec fn is_inserted(
  block: [u64],
  before: [u64],
  index: Index,
  slot: Slot,
  spilled: Slot?,
) -> Bool {
  opaque
  gap = gap_in(before, index)
  (every k in 0..64 { is_home_in(block, k) == is_home_in(before, k) })
    and (every k in 0..64 {
      if k == index {
        role_in(block, k) == slot.role and value_in(block, k) == slot.value
      } else if index < k <= gap {
        role_in(block, k) == role_in(before, k - 1).pushed()
          and value_in(block, k) == value_in(before, k - 1)
      } else {
        role_in(block, k) == role_in(before, k) and value_in(block, k) == value_in(before, k)
      }
    })
    and if spilled is some(last) {
      gap == 64 and last.role == role_in(before, 63).pushed() and last.value == value_in(before, 63)
    } else {
      gap < 64
    }
}

// Puts `slot` at `index`, and pushes what was there along as far as the next empty slot. If the
// block has none, this returns what fell off its end, which belongs at the start of the next one.
pub fn insert(edit block: [u64], index: Index, slot: Slot) -> Slot? {
  spec gap = gap_in(old block, index)
  claim is_inserted(block, old block, index, slot, result)

  room = empties(block) & ~below(index)
  last = if room == 0 { slots_per_block - 1 } else { room.trailing_zeros() }
  overwritten = slot_at(block, last)

  prove every k in 0..64 { has_bit(room, k) == (k >= index and is_empty_in(block, k)) }
  prove (room == 0) == (gap == 64) and last == min(gap, 63)

  push_values(edit block, index, last)
  push_roles(edit block, index, last)
  set_slot(edit block, index, slot)

  if room != 0 { return none }
  Slot { ..overwritten, role: overwritten.role.pushed() }
}

// Moves the values in `index..last` up by one slot.
inline fn push_values(edit block: [u64], index: Index, last: Index) {
  claim every k in 0..64 {
    value_in(block, k) == value_in(old block, if index < k <= last { k - 1 } else { k })
  }

  claim every k in 0..64 {
    role_in(block, k) == role_in(old block, k) and is_home_in(block, k) == is_home_in(old block, k)
  }

  for from in reverse index..last {
    invariant every k in 0..64 {
      value_in(block, k) == value_in(old block, if from < k <= last { k - 1 } else { k })
    }

    set_value(edit block, from + 1, value_at(block, from))
  }
}

// Moves the roles in `index..last` up by one slot, where none of them is an anchor.
inline fn push_roles(edit block: [u64], index: Index, last: Index) {
  proved require is_block(block)
  claim every k in 0..64 {
    role_in(block, k)
      == if index < k <= last { role_in(old block, k - 1).pushed() } else { role_in(old block, k) }
  }

  claim every k in 0..64 {
    value_in(block, k) == value_in(old block, k)
      and is_home_in(block, k) == is_home_in(old block, k)
  }

  set_followers(
    edit block,
    with_pushed(continues(block), continues(block), index, last),
    with_pushed(shifted(block), shifted(block) | anchors(block), index, last),
  )
}

// Replaces the bits after `index`, up to and including `last`, with those one lower in `source`.
fn with_pushed(word: u64, source: u64, index: Index, last: Index) -> u64 {
  claim every k in 0..64 {
    has_bit(result, k) == if index < k <= last { has_bit(source, k - 1) } else { has_bit(word, k) }
  }

  moved = through(last) & ~through(index)
  (word & ~moved) | ((source <<% 1) & moved)
}
