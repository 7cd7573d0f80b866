fn empty_block(bits: RemainderBits) -> List<u64> { List.filled(bits + marker_words, u64(0)) }

fn slots_of(block: [u64]) -> List<Slot> { List.filled_by(slots_per_block, i => slot_at(block, i)) }

// A block with no empty slot, and with every role and varied values in it.
fn full_block(bits: RemainderBits) -> List<u64> {
  var block = empty_block(bits)
  for index in 0..slots_per_block {
    value = (u64(index + 1) *% 0x9e37_79b9_7f4a_7c15) >> (64 - bits)
    set_slot(edit block, index, Slot { role: Role.all[index % 4], value })
    set_occupied(edit block, index, index % 4 == 0)
  }

  block
}

test "the layout, worked by hand" {
  var block = empty_block(3)
  set_slot(edit block, 0, Slot { role: :digit, value: 0b110 })
  set_slot(edit block, 21, Slot { role: :shifted_start, value: 0b101 })  // It spans two words.
  set_occupied(edit block, 2, true)
  expect block == [(u64(1) << 63) | 0b110, 0b10, 0, 0b100, 0b1, u64(1) << 21]
}

test "at every width, writing a slot changes no other" {
  for bits in 1..=54 {
    for index in 0..slots_per_block {
      var block = full_block(bits), expected = slots_of(block)
      expected[index] = Slot { role: :remainder, value: expected[index].value ^ below(bits) }
      set_slot(edit block, index, expected[index])
      expect slots_of(block) == expected
      expect occupied(block) == 0x1111_1111_1111_1111
    }
  }
}

test "an insertion pushes slots along to the next gap, or off the end" (
  bits: RemainderBits,
  index: Index,
  gap: Index,
) {
  var block = full_block(bits)
  set_slot(edit block, gap, Slot { role: :anchor, value: 0 })
  set_occupied(edit block, gap, false)
  homes = occupied(block)
  slot = Slot { role: :digit, value: 1 }

  var expected = slots_of(block)
  end = if gap >= index { gap } else { slots_per_block }
  for edit each in expected[index..end] {
    if each.role == :anchor { each.role = :shifted_start }
  }

  expected.insert(index, slot)
  if gap >= index { _ = expected.remove(gap + 1) }

  expect insert(edit block, index, slot) == expected.get(slots_per_block)
  expect slots_of(block) == expected[..slots_per_block]
  expect occupied(block) == homes
}
