// How what's done to one block, or read from it, shows in the whole row.
part of row

pub spec fn Row.differs_only_in(self, before: Row, number: Int) -> Bool {
  opaque
  every other: Size { other == number or @block(other) == before.block(other) }
}

// No two blocks share a word.
pub proof fn blocks_are_apart(after: Row, before: Row, number: Size) {
  spec per_page = before.blocks_per_page
  spec size = before.block_words

  require after.blocks_per_page == per_page,
    after.block_words == size,
    per_page >= 1,
    size >= 1,
    per_page * size <= 512
  require after.contents.differs_only_in(
    before.contents,
    number / per_page,
    number % per_page * size,
    size,
  )

  claim after.differs_only_in(before, number)
}

pub proof fn marked_in_block(after: Row, before: Row, home: Size, has_run: Bool) {
  require after.differs_only_in(before, home / 64)
  require block.is_marked(after.block(home / 64), before.block(home / 64), home % 64, has_run)
  claim after.is_marked(before, home, has_run)
}

pub proof fn written_in_block(after: Row, before: Row, at: Size, slot: Slot) {
  require after.differs_only_in(before, at / 64)
  require block.is_written(after.block(at / 64), before.block(at / 64), at % 64, slot)
  claim after.is_written(before, at, slot)
}

// This is `before`, with `slot` inserted as far as the end of its block.
pub spec fn Row.is_pushed_in_block(
  self,
  before: Row,
  at: Size,
  slot: Slot,
  spilled: Slot?,
) -> Bool {
  end = at / 64 * 64 + 64
  @has_homes_of(before)
    and (every i: Size {
      if i < end { @is_pushed_at(before, at, slot, i) } else { @is_same_at(before, i) }
    })
    and if spilled is some(last) {
      before.gap(at) >= min(end, beyond())
        and last.role == before.role(end - 1).pushed()
        and last.value == before.value(end - 1)
    } else {
      before.gap(at) < end
    }
}

proof fn gap_is_in_block(row: Row, at: Size) {
  claim min(row.gap(at), at / 64 * 64 + 64)
    == min(at / 64 * 64 + block.gap_in(row.block(at / 64), at % 64), beyond())
}

pub proof fn inserted_in_block(after: Row, before: Row, at: Size, slot: Slot, spilled: Slot?) {
  require after.differs_only_in(before, at / 64)
  require block.is_inserted(after.block(at / 64), before.block(at / 64), at % 64, slot, spilled)
  claim after.is_pushed_in_block(before, at, slot, spilled)

  gap_is_in_block(before, at)
}

// `word` has the markers of those of a block's slots that are in `from..end`.
pub spec fn Row.is_window(
  self,
  marker: Marker,
  word: u64,
  number: Int,
  from: Int,
  end: Int,
) -> Bool {
  0 <= from <= end <= 64 and every k in 0..64 {
    has_bit(word, k) == (from <= k < end and @has(marker, 64 * number + k))
  }
}

pub proof fn window_rank(
  row: Row,
  marker: Marker,
  word: u64,
  number: Size,
  from: Int,
  end: Int,
  at: Int,
) {
  require row.is_window(marker, word, number, from, end), 0 <= at <= 64
  claim ranks.rank(word, at)
    == row.rank(marker, 64 * number + min(max(at, from), end))
      - row.rank(marker, 64 * number + from)

  if at > 0 { window_rank(row, marker, word, number, from, end, at - 1) }
}

pub proof fn window_ones(row: Row, marker: Marker, word: u64, number: Size, from: Int, end: Int) {
  require row.is_window(marker, word, number, from, end)
  claim word.count_ones()
    == row.rank(marker, 64 * number + end) - row.rank(marker, 64 * number + from)

  ranks.ones_are_rank(word)
  window_rank(row, marker, word, number, from, end, 64)
}

// `word` marks a block's anchors, up to and including the slot `last`.
pub spec fn Row.has_anchors(self, word: u64, number: Int, last: Int) -> Bool {
  every k in 0..64 {
    has_bit(word, k) == (64 * number + k <= last and @role(64 * number + k) == :anchor)
  }
}

pub proof fn highest_anchor(row: Row, word: u64, number: Size, home: Size) {
  require row.has_anchors(word, number, home),
    64 * number <= home,
    row.anchor(home) < 64 * number + 64
  claim if word == 0 {
    row.anchor(home) < 64 * number
  } else {
    row.anchor(home) == 64 * number + 63 - word.leading_zeros()
  }

  prove word == 0 or has_bit(word, 63 - word.leading_zeros()) by bits
}
