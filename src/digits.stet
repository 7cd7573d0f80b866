// How an entry spells its count. After the remainder comes the count less one, as digits of the
// slot's width, lowest first.
import ./block
import ./shape { RemainderBits }

pub type Count = Size where it >= 1

// The count of an entry whose slots hold these values.
pub spec fn count_in(values: [u64], bits: RemainderBits) -> Int {
  opaque

  claim result >= 0 and (result == 0) == (values.size == 0)

  if values.size == 0 { 0 } else { 1 + Int(joined(values, values.size - 1, bits)) }
}

// The number that an entry's first `size` digits make.
pub spec fn joined(values: [u64], size: Int, bits: RemainderBits) -> u64 {
  opaque
  if size <= 0 { return 0 }
  shift = (size - 1) * bits
  joined(values, size - 1, bits) | if shift < 64 { (values.get(size) else 0) <<% shift } else { 0 }
}

// The entry has just the digits that its count needs.
pub spec fn is_tidy(values: [u64], bits: RemainderBits) -> Bool {
  count = count_in(values, bits)
  count == 0 or (count <= 1 << 56 and values.size == 1 + digit_count(count, bits))
}

pub fn digit_count(count: Count, bits: RemainderBits) -> Size {
  // No part of a count is cut off.
  claim result * bits >= u64(count - 1).bit_width()

  u64(count - 1).bit_width().ceil_div(bits)
}

pub fn digit(count: Count, position: Size, bits: RemainderBits) -> u64 {
  (u64(count - 1) >> (position * bits)) & block.below(bits)
}

// The entry's first `size` digits are those of `count`.
pub spec fn has_digits(values: [u64], size: Int, count: Count, bits: RemainderBits) -> Bool {
  size <= 64 and size < values.size and every position in 0..size {
    position * bits < 64 and values[1 + position] == digit(count, position, bits)
  }
}

pub proof fn digits_give_the_count_back(values: [u64], count: Count, bits: RemainderBits) {
  require values.size == 1 + digit_count(count, bits),
    has_digits(values, values.size - 1, count, bits)
  claim count_in(values, bits) == count

  low_digits_give_low_bits(values, values.size - 1, count, bits)
  (number, width) = (u64(count - 1), min((values.size - 1) * bits, 63))
  prove if number.bit_width() <= width { number & block.below(width) == number } by bits
}

proof fn low_digits_give_low_bits(values: [u64], size: Int, count: Count, bits: RemainderBits) {
  require size >= 0, has_digits(values, size, count, bits)
  claim joined(values, size, bits) == u64(count - 1) & block.below(min(size * bits, 63))

  if size > 0 {
    low_digits_give_low_bits(values, size - 1, count, bits)
    prove (size - 1) * bits < 64 and values[size] == digit(count, size - 1, bits)
    one_more_digit(u64(count - 1), (size - 1) * bits, bits)
  }
}

proof fn one_more_digit(number: u64, shift: block.Index, bits: RemainderBits) {
  require number < 1 << 56
  claim (number & block.below(shift)) | (((number >> shift) & block.below(bits)) <<% shift)
    == number & block.below(min(shift + bits, 63)) by bits
}
