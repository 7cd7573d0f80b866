// What a row of slots holds, as claims see it. Nothing here is compiled.
import ./block { Role, Slot }
import ./contents { Contents }
import ./ranks

pub spec data Row { contents: Contents, block_words: Int, blocks_per_page: Int }

// One more than any slot's number.
pub spec fn beyond() -> Int { (1 << 56) + 1 }

pub spec fn Row.block(self, number: Int) -> [u64] {
  opaque
  per_page = max(@blocks_per_page, 1)
  @contents.words(number / per_page, number % per_page * @block_words, @block_words)
}

pub spec fn Row.role(self, at: Int) -> Role {
  opaque
  block.role_in(@block(at / 64), at % 64)
}

pub spec fn Row.value(self, at: Int) -> u64 {
  opaque
  block.value_in(@block(at / 64), at % 64)
}

pub spec fn Row.has_run(self, home: Int) -> Bool {
  opaque
  block.is_home_in(@block(home / 64), home % 64)
}

pub spec fn Row.is_empty(self, at: Int) -> Bool { @role(at) == :anchor and not @has_run(at) }

// The first empty slot from `from` on.
pub spec fn Row.gap(self, from: Int) -> Int {
  opaque

  decreases beyond() - from
  claim from <= result <= max(from, beyond()) and (result >= beyond() or @is_empty(result))
  claim every at in from..result { not @is_empty(at) }

  if from >= beyond() or @is_empty(from) { from } else { @gap(from + 1) }
}

pub spec fn Row.has_homes_of(self, before: Row) -> Bool {
  every home: Size { @has_run(home) == before.has_run(home) }
}

// This is `before`, with one slot written.
pub spec fn Row.is_written(self, before: Row, at: Int, slot: Slot) -> Bool {
  @has_homes_of(before)
    and (every i: Size {
      @role(i) == if i == at { slot.role } else { before.role(i) }
    })
    and every i: Size {
      @value(i) == if i == at { slot.value } else { before.value(i) }
    }
}

// This is `before`, with one home's marker written.
pub spec fn Row.is_marked(self, before: Row, home: Int, has_run: Bool) -> Bool {
  (every i: Size {
    @has_run(i) == if i == home { has_run } else { before.has_run(i) }
  }) and every i: Size { @is_same_at(before, i) }
}

// The slot at `i` is what inserting `slot` at `at` in `before` should leave there.
pub spec fn Row.is_pushed_at(self, before: Row, at: Int, slot: Slot, i: Int) -> Bool {
  if i == at {
    @role(i) == slot.role and @value(i) == slot.value
  } else if at < i <= before.gap(at) {
    @role(i) == before.role(i - 1).pushed() and @value(i) == before.value(i - 1)
  } else {
    @is_same_at(before, i)
  }
}

pub spec fn Row.is_same_at(self, before: Row, i: Int) -> Bool {
  @role(i) == before.role(i) and @value(i) == before.value(i)
}

pub proof fn gap_is_in_block(row: Row, at: Size) {
  claim min(row.gap(at), at / 64 * 64 + 64)
    == min(at / 64 * 64 + block.gap_in(row.block(at / 64), at % 64), beyond())
}

pub spec fn Row.differs_only_in(self, before: Row, number: Int) -> Bool {
  opaque
  every other: Size { other == number or @block(other) == before.block(other) }
}

// No two blocks share a word.
pub proof fn blocks_are_apart(after: Row, before: Row, number: Size) {
  spec per_page = before.blocks_per_page
  spec size = before.block_words

  require after.blocks_per_page == per_page,
    after.block_words == size,
    per_page >= 1,
    size >= 1,
    per_page * size <= 512
  require after.contents.differs_only_in(
    before.contents,
    number / per_page,
    number % per_page * size,
    size,
  )

  claim after.differs_only_in(before, number)
}

pub proof fn marked_in_block(after: Row, before: Row, home: Size, has_run: Bool) {
  require after.differs_only_in(before, home / 64)
  require block.is_marked(after.block(home / 64), before.block(home / 64), home % 64, has_run)
  claim after.is_marked(before, home, has_run)
}

pub proof fn written_in_block(after: Row, before: Row, at: Size, slot: Slot) {
  require after.differs_only_in(before, at / 64)
  require block.is_written(after.block(at / 64), before.block(at / 64), at % 64, slot)
  claim after.is_written(before, at, slot)
}

// This is `before`, with `slot` inserted as far as the end of its block.
pub spec fn Row.is_pushed_in_block(
  self,
  before: Row,
  at: Size,
  slot: Slot,
  spilled: Slot?,
) -> Bool {
  end = at / 64 * 64 + 64
  @has_homes_of(before)
    and (every i: Size {
      if i < end { @is_pushed_at(before, at, slot, i) } else { @is_same_at(before, i) }
    })
    and if spilled is some(last) {
      before.gap(at) >= min(end, beyond())
        and last.role == before.role(end - 1).pushed()
        and last.value == before.value(end - 1)
    } else {
      before.gap(at) < end
    }
}

pub proof fn inserted_in_block(after: Row, before: Row, at: Size, slot: Slot, spilled: Slot?) {
  require after.differs_only_in(before, at / 64)
  require block.is_inserted(after.block(at / 64), before.block(at / 64), at % 64, slot, spilled)
  claim after.is_pushed_in_block(before, at, slot, spilled)

  gap_is_in_block(before, at)
}

// A search counts two kinds of slot: homes that have runs, and slots that continue no run.
pub spec type Marker = home | start

pub spec fn Row.has(self, marker: Marker, at: Int) -> Bool {
  if marker == :home { @has_run(at) } else { not @role(at).continues }
}

// How many slots before `end` have the marker.
pub spec fn Row.rank(self, marker: Marker, end: Int) -> Int {
  opaque
  if end <= 0 { 0 } else { @rank(marker, end - 1) + Int(@has(marker, end - 1)) }
}

// `word` has the markers of those of a block's slots that are in `from..end`.
pub spec fn Row.is_window(
  self,
  marker: Marker,
  word: u64,
  number: Int,
  from: Int,
  end: Int,
) -> Bool {
  0 <= from <= end <= 64 and every k in 0..64 {
    has_bit(word, k) == (from <= k < end and @has(marker, 64 * number + k))
  }
}

pub proof fn window_rank(
  row: Row,
  marker: Marker,
  word: u64,
  number: Size,
  from: Int,
  end: Int,
  at: Int,
) {
  require row.is_window(marker, word, number, from, end), 0 <= at <= 64
  claim ranks.rank(word, at)
    == row.rank(marker, 64 * number + min(max(at, from), end))
      - row.rank(marker, 64 * number + from)

  if at > 0 { window_rank(row, marker, word, number, from, end, at - 1) }
}

pub proof fn window_ones(row: Row, marker: Marker, word: u64, number: Size, from: Int, end: Int) {
  require row.is_window(marker, word, number, from, end)
  claim word.count_ones()
    == row.rank(marker, 64 * number + end) - row.rank(marker, 64 * number + from)

  ranks.ones_are_rank(word)
  window_rank(row, marker, word, number, from, end, 64)
}

// The last anchor up to and including `at`.
pub spec fn Row.anchor(self, at: Int) -> Int {
  opaque

  claim result <= at and (result < 0 or @role(result) == :anchor)
  claim every i in result + 1..at + 1 { @role(i) != :anchor }

  if at < 0 or @role(at) == :anchor { at } else { @anchor(at - 1) }
}

// The first anchor from `from` on.
pub spec fn Row.next_anchor(self, from: Int) -> Int {
  opaque

  decreases beyond() - from
  claim result >= from and (result >= beyond() or @role(result) == :anchor)
  claim every at in from..result { @role(at) != :anchor }

  if from >= beyond() or @role(from) == :anchor { from } else { @next_anchor(from + 1) }
}

// Since the anchor for `home`, as many runs start before `at` as have their homes before `home`.
pub spec fn Row.is_run_start(self, home: Int, at: Int) -> Bool {
  anchor = @anchor(home)
  0 <= anchor <= at
    and @has(:start, at)
    and @rank(:start, at) - @rank(:start, anchor) == @rank(:home, home) - @rank(:home, anchor)
}

// `word` marks a block's anchors, up to and including the slot `last`.
pub spec fn Row.has_anchors(self, word: u64, number: Int, last: Int) -> Bool {
  every k in 0..64 {
    has_bit(word, k) == (64 * number + k <= last and @role(64 * number + k) == :anchor)
  }
}

pub proof fn highest_anchor(row: Row, word: u64, number: Size, home: Size) {
  require row.has_anchors(word, number, home),
    64 * number <= home,
    row.anchor(home) < 64 * number + 64
  claim if word == 0 {
    row.anchor(home) < 64 * number
  } else {
    row.anchor(home) == 64 * number + 63 - word.leading_zeros()
  }

  prove word == 0 or has_bit(word, 63 - word.leading_zeros()) by bits
}
