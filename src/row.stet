// What a row of slots holds, as claims see it. Nothing here is compiled.
import ./block { Role, Slot }
import ./contents { Contents }
import ./ranks

part proofs/row

pub spec data Row { contents: Contents, block_words: Int, blocks_per_page: Int }

// One more than any slot's number.
pub spec fn beyond() -> Int { (1 << 56) + 1 }

pub spec fn Row.block(self, number: Int) -> [u64] {
  opaque
  per_page = max(@blocks_per_page, 1)
  @contents.words(number / per_page, number % per_page * @block_words, @block_words)
}

pub spec fn Row.role(self, at: Int) -> Role {
  opaque
  block.role_in(@block(at / 64), at % 64)
}

pub spec fn Row.value(self, at: Int) -> u64 {
  opaque
  block.value_in(@block(at / 64), at % 64)
}

pub spec fn Row.has_run(self, home: Int) -> Bool {
  opaque
  block.is_home_in(@block(home / 64), home % 64)
}

pub spec fn Row.is_empty(self, at: Int) -> Bool { @role(at) == :anchor and not @has_run(at) }

// The first empty slot from `from` on.
pub spec fn Row.gap(self, from: Int) -> Int {
  opaque

  decreases beyond() - from
  claim from <= result <= max(from, beyond()) and (result >= beyond() or @is_empty(result))
  claim every at in from..result { not @is_empty(at) }

  if from >= beyond() or @is_empty(from) { from } else { @gap(from + 1) }
}

pub spec fn Row.has_homes_of(self, before: Row) -> Bool {
  every home: Size { @has_run(home) == before.has_run(home) }
}

// This is `before`, with one slot written.
pub spec fn Row.is_written(self, before: Row, at: Int, slot: Slot) -> Bool {
  @has_homes_of(before)
    and (every i: Size {
      @role(i) == if i == at { slot.role } else { before.role(i) }
    })
    and every i: Size {
      @value(i) == if i == at { slot.value } else { before.value(i) }
    }
}

// This is `before`, with one home's marker written.
pub spec fn Row.is_marked(self, before: Row, home: Int, has_run: Bool) -> Bool {
  (every i: Size {
    @has_run(i) == if i == home { has_run } else { before.has_run(i) }
  }) and every i: Size { @is_same_at(before, i) }
}

// The slot at `i` is what inserting `slot` at `at` in `before` should leave there.
pub spec fn Row.is_pushed_at(self, before: Row, at: Int, slot: Slot, i: Int) -> Bool {
  if i == at {
    @role(i) == slot.role and @value(i) == slot.value
  } else if at < i <= before.gap(at) {
    @role(i) == before.role(i - 1).pushed() and @value(i) == before.value(i - 1)
  } else {
    @is_same_at(before, i)
  }
}

pub spec fn Row.is_same_at(self, before: Row, i: Int) -> Bool {
  @role(i) == before.role(i) and @value(i) == before.value(i)
}

// A search counts two kinds of slot: homes that have runs, and slots that continue no run.
pub spec type Marker = home | start

pub spec fn Row.has(self, marker: Marker, at: Int) -> Bool {
  if marker == :home { @has_run(at) } else { not @role(at).continues }
}

// How many slots before `end` have the marker.
pub spec fn Row.rank(self, marker: Marker, end: Int) -> Int {
  opaque
  if end <= 0 { 0 } else { @rank(marker, end - 1) + Int(@has(marker, end - 1)) }
}

// The last anchor up to and including `at`.
pub spec fn Row.anchor(self, at: Int) -> Int {
  opaque

  claim result <= at and (result < 0 or @role(result) == :anchor)
  claim every i in result + 1..at + 1 { @role(i) != :anchor }

  if at < 0 or @role(at) == :anchor { at } else { @anchor(at - 1) }
}

// The first anchor from `from` on.
pub spec fn Row.next_anchor(self, from: Int) -> Int {
  opaque

  decreases beyond() - from
  claim result >= from and (result >= beyond() or @role(result) == :anchor)
  claim every at in from..result { @role(at) != :anchor }

  if from >= beyond() or @role(from) == :anchor { from } else { @next_anchor(from + 1) }
}

// Since the anchor for `home`, as many runs start before `at` as have their homes before `home`.
pub spec fn Row.is_run_start(self, home: Int, at: Int) -> Bool {
  anchor = @anchor(home)
  0 <= anchor <= at
    and @has(:start, at)
    and @rank(:start, at) - @rank(:start, anchor) == @rank(:home, home) - @rank(:home, anchor)
}
