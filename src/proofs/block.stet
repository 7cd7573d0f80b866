// Lemmas about the bits of a word, and about where a block keeps each value.
part of block

// A bit of a block, counting on from one word to the next.
spec fn bit_of(block: [u64], position: Int) -> Bool {
  has_bit(block.get(position / 64) else 0, position % 64)
}

proof fn field_bit(low: u64, high: u64, offset: Index, bits: RemainderBits, k: Index) {
  claim has_bit(field(low, high, offset, bits), k)
    == (k < bits and (has_bit(low, offset + k) or has_bit(high, offset + k - 64))) by bits
}

proof fn value_bit(block: [u64], index: Index, k: Index) {
  require is_block(block)
  claim has_bit(value_in(block, index), k)
    == (k < width(block) and bit_of(block, index * width(block) + k))

  bit = index * width(block)
  field_bit(block[bit / 64], block[bit / 64 + 1], bit % 64, width(block), k)
}

// A value stays as it is if its own bits do.
proof fn value_is_kept(before: [u64], after: [u64], index: Index) {
  require is_block(before), after.size == before.size
  require every position in index * width(before)..index * width(before) + width(before) {
    bit_of(after, position) == bit_of(before, position)
  }

  claim value_in(after, index) == value_in(before, index)

  prove every k in 0..64 {
    has_bit(value_in(after, index), k) == has_bit(value_in(before, index), k)
  } by {
    value_bit(before, index, k)
  }
}

proof fn markers_hold_no_value(before: [u64], after: [u64]) {
  require is_block(before), after.size == before.size
  require every word in 0..width(before) { after[word] == before[word] }
  claim every index in 0..64 { value_in(after, index) == value_in(before, index) } by {
    value_is_kept(before, after, index)
  }
}
