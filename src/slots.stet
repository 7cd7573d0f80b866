// One long row of slots, laid out as blocks in pages.
//
// The fingerprints that share a home are kept together as a *run*, and runs are in the order of
// their homes. A run starts in its home unless earlier runs have pushed it along. The row doesn't
// wrap around: runs near its end spill into extra pages, so there's always room for another slot.
import ./block { Slot, below, slots_per_block, through }
import ./pages { Pages }
import ./row { Row }
import ./shape { RemainderBits }

pub type Slots { pub readonly pages: Pages, block_words: u32, blocks_per_page: u32 }
  claim 1 <= @block_words - block.marker_words <= 54
  claim @blocks_per_page >= 1 and @blocks_per_page * @block_words <= pages.usable_words
  claim every method { (old self).is_faithful() or not @is_faithful() }
  claim every method except [change, set, set_has_run, insert, insert_in_block, remove] {
    @row() == (old self).row()
  }

pub spec fn Slots.row(self) -> Row {
  Row { contents: @pages.now, block_words: @block_words, blocks_per_page: @blocks_per_page }
}

pub spec fn Slots.is_faithful(self) -> Bool { @pages.is_faithful }

pub fn Slots.new(take stored: Pages, bits: RemainderBits) -> Slots {
  Slots {
    pages: stored,
    block_words: u32(bits + block.marker_words),
    blocks_per_page: u32(blocks_per_page(bits)),
  }
}

fn blocks_per_page(bits: RemainderBits) -> Size { pages.usable_words / (bits + block.marker_words) }

// How many pages it takes to hold `count` slots.
pub fn pages_for(count: Size, bits: RemainderBits) -> Size {
  count.ceil_div(blocks_per_page(bits) * slots_per_block)
}

pub fn Slots.extend_to(edit self, page_count: Size) { @pages.extend_to(page_count) }

// Returns the page that a block is in, and the word of that page at which it starts.
inline fn Slots.locate(self, number: Size) -> (Size, Size) {
  claim result.1 + @block_words <= pages.usable_words

  (number / @blocks_per_page, number % @blocks_per_page * @block_words)
}

inline fn Slots.read<T: Owned>(edit self, number: Size, look: fn([u64]) -> T) -> T {
  (page, start) = @locate(number)
  @pages.read(page, start, @block_words, look)
}

inline fn Slots.change<T: Owned>(edit self, number: Size, work: fn(edit [u64]) -> T) -> T {
  claim if succeeds { @row().differs_only_in((old self).row(), number) }

  (page, start) = @locate(number)
  outcome = @pages.change(page, start, @block_words, work)
  proof row.blocks_are_apart(@row(), (old self).row(), number)
  outcome
}

pub fn Slots.prefetch(self, at: Size) {
  (page, start) = @locate(at / slots_per_block)
  @pages.prefetch(page, start, @block_words)
}

pub fn Slots.get(edit self, at: Size) -> Slot {
  claim if succeeds and @is_faithful() {
    result.role == @row().role(at) and result.value == @row().value(at)
  }

  @read(at / slots_per_block, words => block.slot_at(words, at % slots_per_block))
}

pub fn Slots.set(edit self, at: Size, slot: Slot) {
  claim if succeeds and @is_faithful() { @row().is_written((old self).row(), at, slot) }

  @change(
    at / slots_per_block,
    (edit words) => block.set_slot(edit words, at % slots_per_block, slot),
  )
  proof if @is_faithful() { row.written_in_block(@row(), (old self).row(), at, slot) }
}

pub fn Slots.has_run(edit self, home: Size) -> Bool {
  claim if succeeds and @is_faithful() { result == @row().has_run(home) }

  block.is_set(@read(home / slots_per_block, block.occupied), home % slots_per_block)
}

pub fn Slots.set_has_run(edit self, home: Size, has_run: Bool) {
  claim if succeeds and @is_faithful() { @row().is_marked((old self).row(), home, has_run) }

  @change(
    home / slots_per_block,
    (edit words) => block.set_occupied(edit words, home % slots_per_block, has_run),
  )
  proof if @is_faithful() { row.marked_in_block(@row(), (old self).row(), home, has_run) }
}

// Returns where the run for `home` starts, or where it would start if it has none yet.
//
// Each occupied home from the nearest anchor on has one run. So this counts those that come before
// `home`, and then skips that many runs, 64 slots at a time.
pub fn Slots.run_start(edit self, home: Size) -> Size {
  var number = home / slots_per_block
  var anchors = @read(number, block.anchors) & through(home % slots_per_block)
  var homes = @read(number, block.occupied) & below(home % slots_per_block)
  var runs_to_skip = 0
  while anchors == 0 {
    runs_to_skip += homes.count_ones()
    number -= 1
    anchors = @read(number, block.anchors)
    homes = @read(number, block.occupied)
  }

  from_anchor = ~below(63 - anchors.leading_zeros())
  runs_to_skip += (homes & from_anchor).count_ones()

  var starts = ~@read(number, block.continues) & from_anchor
  while starts.count_ones() <= runs_to_skip {
    runs_to_skip -= starts.count_ones()
    number += 1
    starts = ~@read(number, block.continues)
  }

  for _ in 0..runs_to_skip { starts &= starts - 1 }
  number * slots_per_block + starts.trailing_zeros()
}

// Puts `slot` at `at`, and pushes what follows along by one, as far as the next empty slot.
pub fn Slots.insert(edit self, at: Size, slot: Slot) {
  spec before = (old self).row()
  claim if succeeds and @is_faithful() {
    @row().has_homes_of(before) and every i: Size { @row().is_pushed_at(before, at, slot, i) }
  }

  var from = at, carried = slot
  loop {
    invariant at <= from
    invariant if @is_faithful() {
      from <= before.gap(at)
        and @row().has_homes_of(before)
        and (every i: Size {
          if i < from {
            @row().is_pushed_at(before, at, slot, i)
          } else {
            @row().is_same_at(before, i)
          }
        })
        and if from == at {
          carried == slot
        } else {
          carried.role == before.role(from - 1).pushed() and carried.value == before.value(from - 1)
        }
    }

    prove if @is_faithful() { @row().gap(from) == before.gap(at) }
    carried = @insert_in_block(from, carried) else return
    from += slots_per_block - from % slots_per_block
  }
}

// Does that as far as the end of the block, and returns any slot that fell off it.
inline fn Slots.insert_in_block(edit self, at: Size, slot: Slot) -> Slot? {
  claim if succeeds and @is_faithful() {
    @row().is_pushed_in_block((old self).row(), at, slot, result)
  }

  spilled = @change(
    at / slots_per_block,
    (edit words) => block.insert(edit words, at % slots_per_block, slot),
  )
  proof if @is_faithful() {
    row.inserted_in_block(@row(), (old self).row(), at, slot, spilled)
  }

  spilled
}

// Takes out the slot at `at`, which is in the run for `home`, and pulls what was pushed along
// behind it back by one.
pub fn Slots.remove(edit self, at: Size, home: Size) {
  var gap = at, run_home = home
  loop {
    var slot = @get(gap + 1)
    if slot.role == :anchor { break }
    if slot.role == :shifted_start {
      run_home = @next_home(run_home + 1, gap + 1) else panic("a shifted run has an earlier home")
      if run_home == gap { slot.role = :anchor }
    }

    @set(gap, slot)
    gap += 1
  }

  @set(gap, Slot { role: :anchor, value: 0 })
}

// Returns the first home in `from..end` that has a run.
pub fn Slots.next_home(edit self, from: Size, end: Size) -> Size? {
  var at = from
  while at < end {
    homes = @read(at / slots_per_block, block.occupied) >> (at % slots_per_block)
    if homes != 0 {
      home = at + homes.trailing_zeros()
      return if home < end { home } else { none }
    }

    at += slots_per_block - at % slots_per_block
  }

  none
}
