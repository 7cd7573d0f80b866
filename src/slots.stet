// One long row of slots, laid out as blocks in pages.
//
// The fingerprints that share a home are kept together as a *run*, and runs are in the order of
// their homes. A run starts in its home unless earlier runs have pushed it along. The row doesn't
// wrap around: runs near its end spill into extra pages, so there's always room for another slot.
import ./block { Slot, below, slots_per_block, through }
import ./pages { Pages }
import ./plan { Plan }
import ./ranks
import ./row { Row }
import ./shape { RemainderBits }

pub type Slots { pub readonly pages: Pages, block_words: u32, blocks_per_page: u32 }
  claim 1 <= @block_words - block.marker_words <= 54
  claim @blocks_per_page >= 1 and @blocks_per_page * @block_words <= pages.usable_words
  claim every method { (old self).is_faithful() or not @is_faithful() }
  claim every method { @pages.is_fresh() or not (old @pages).is_fresh() }
  claim every method except [change, set, set_has_run, insert, insert_in_block, remove] {
    @row() == (old self).row()
  }

pub spec fn Slots.row(self) -> Row {
  Row { contents: @pages.now, block_words: @block_words, blocks_per_page: @blocks_per_page }
}

pub spec fn Slots.is_faithful(self) -> Bool { @pages.is_faithful }

pub fn Slots.new(take stored: Pages, bits: RemainderBits) -> Slots {
  Slots {
    pages: stored,
    block_words: u32(bits + block.marker_words),
    blocks_per_page: u32(blocks_per_page(bits)),
  }
}

pub fn into_pages(take slots: Slots) -> Pages { take slots.pages }

fn blocks_per_page(bits: RemainderBits) -> Size { pages.usable_words / (bits + block.marker_words) }

// How many pages it takes to hold `count` slots.
pub fn pages_for(count: Size, bits: RemainderBits) -> Size {
  count.ceil_div(blocks_per_page(bits) * slots_per_block)
}

pub fn Slots.extend_to(edit self, page_count: Size) { @pages.extend_to(page_count) }

pub fn Slots.load_all(edit self) { @pages.load_all() }

// Returns the page that a block is in, and the word of that page at which it starts.
inline fn Slots.locate(self, number: Size) -> (Size, Size) {
  claim result.1 + @block_words <= pages.usable_words

  (number / @blocks_per_page, number % @blocks_per_page * @block_words)
}

inline fn Slots.read<T: Owned>(edit self, number: Size, look: fn([u64]) -> T) -> T {
  (page, start) = @locate(number)
  @pages.read(page, start, @block_words, look)
}

inline fn Slots.change<T: Owned>(edit self, number: Size, work: fn(edit [u64]) -> T) -> T {
  claim if succeeds { @row().differs_only_in((old self).row(), number) }

  (page, start) = @locate(number)
  outcome = @pages.change(page, start, @block_words, work)
  proof row.blocks_are_apart(@row(), (old self).row(), number)
  outcome
}

pub fn Slots.prefetch(self, at: Size) {
  (page, start) = @locate(at / slots_per_block)
  @pages.prefetch(page, start, @block_words)
}

pub fn Slots.get(edit self, at: Size) -> Slot {
  claim if succeeds and @is_faithful() {
    result.role == @row().role(at) and result.value == @row().value(at)
  }

  @read(at / slots_per_block, words => block.slot_at(words, at % slots_per_block))
}

pub fn Slots.set(edit self, at: Size, slot: Slot) {
  claim if succeeds and @is_faithful() { @row().is_written((old self).row(), at, slot) }

  @change(
    at / slots_per_block,
    (edit words) => block.set_slot(edit words, at % slots_per_block, slot),
  )
  proof if @is_faithful() { row.written_in_block(@row(), (old self).row(), at, slot) }
}

pub fn Slots.has_run(edit self, home: Size) -> Bool {
  claim if succeeds and @is_faithful() { result == @row().has_run(home) }

  block.is_set(@read(home / slots_per_block, block.occupied), home % slots_per_block)
}

pub fn Slots.set_has_run(edit self, home: Size, has_run: Bool) {
  claim if succeeds and @is_faithful() { @row().is_marked((old self).row(), home, has_run) }

  @change(
    home / slots_per_block,
    (edit words) => block.set_occupied(edit words, home % slots_per_block, has_run),
  )
  proof if @is_faithful() { row.marked_in_block(@row(), (old self).row(), home, has_run) }
}

// Returns where the run for `home` starts, or where it would start if it has none yet.
//
// Each occupied home from the nearest anchor on has one run. So this counts those that come before
// `home`, and then skips that many runs, 64 slots at a time.
pub fn Slots.run_start(edit self, home: Size) -> Size {
  claim if succeeds and @is_faithful() { @row().is_run_start(home, result) }

  (anchor, runs) = @runs_since_anchor(home)
  @skip_runs(anchor, runs)
}

// Returns the nearest anchor, and how many homes from there up to `home` have runs.
inline fn Slots.runs_since_anchor(edit self, home: Size) -> (Size, Size) {
  spec all = (old self).row()
  claim if succeeds and @is_faithful() {
    result.0 == all.anchor(home) and result.1 == all.rank(:home, home) - all.rank(:home, result.0)
  }

  var number: Size = home / slots_per_block, runs = 0
  in_block = @anchors_and_homes_in(number)
  var anchors = in_block.0 & through(home % slots_per_block)
  var homes = in_block.1 & below(home % slots_per_block)
  while anchors == 0 {
    spec end = min(home - 64 * number, 64)

    invariant if @is_faithful() { all.is_window(:home, homes, number, 0, end) }
    invariant if @is_faithful() {
      runs == all.rank(:home, home) - all.rank(:home, 64 * number + end)
    }

    invariant if @is_faithful() { all.anchor(home) < 64 * number + 64 }
    invariant if @is_faithful() { all.has_anchors(anchors, number, home) }

    proof if @is_faithful() { row.window_ones(all, :home, homes, number, 0, end) }

    runs += homes.count_ones()
    number -= 1
    (anchors, homes) = @anchors_and_homes_in(number)
  }

  index = 63 - anchors.leading_zeros()
  since_anchor = homes & ~below(index)
  proof if @is_faithful() {
    row.highest_anchor(all, anchors, number, home)
    row.window_ones(all, :home, since_anchor, number, index, min(home - 64 * number, 64))
  }

  (number * slots_per_block + index, runs + since_anchor.count_ones())
}

// Returns where the next run starts, after skipping that many from `from` on.
inline fn Slots.skip_runs(edit self, from: Size, runs: Size) -> Size {
  spec all = (old self).row()
  claim if succeeds and @is_faithful() {
    result >= from
      and all.has(:start, result)
      and all.rank(:start, result) == all.rank(:start, from) + runs
  }

  var number: Size = from / slots_per_block, left = runs
  var starts = @starts_in(number) & ~below(from % slots_per_block)
  while starts.count_ones() <= left {
    spec first = max(from - 64 * number, 0)

    invariant if @is_faithful() { all.is_window(:start, starts, number, first, 64) }
    invariant if @is_faithful() {
      all.rank(:start, 64 * number + first) + left == all.rank(:start, from) + runs
    }

    proof if @is_faithful() { row.window_ones(all, :start, starts, number, first, 64) }
    left -= starts.count_ones()
    number += 1
    starts = @starts_in(number)
  }

  index = ranks.select(starts, left)
  proof if @is_faithful() {
    row.window_rank(all, :start, starts, number, max(from - 64 * number, 0), 64, index)
  }

  number * slots_per_block + index
}

inline fn Slots.homes_in(edit self, number: Size) -> u64 {
  claim if succeeds and @is_faithful() { @row().is_window(:home, result, number, 0, 64) }

  @read(number, block.occupied)
}

inline fn Slots.starts_in(edit self, number: Size) -> u64 {
  claim if succeeds and @is_faithful() { @row().is_window(:start, result, number, 0, 64) }

  ~@read(number, block.continues)
}

inline fn Slots.anchors_and_homes_in(edit self, number: Size) -> (u64, u64) {
  claim if succeeds and @is_faithful() { @row().has_anchors(result.0, number, 64 * number + 63) }
  claim if succeeds and @is_faithful() { @row().is_window(:home, result.1, number, 0, 64) }

  @read(number, words => (block.anchors(words), block.occupied(words)))
}

// Puts `slot` at `at`, and pushes what follows along by one, as far as the next empty slot.
pub fn Slots.insert(edit self, at: Size, slot: Slot) {
  spec before = (old self).row()
  claim if succeeds and @is_faithful() {
    @row().has_homes_of(before) and every i: Size { @row().is_pushed_at(before, at, slot, i) }
  }

  var from = at, carried = slot
  loop {
    invariant if @is_faithful() {
      from <= before.gap(at)
        and @row().has_homes_of(before)
        and (every i: Size {
          if i < from {
            @row().is_pushed_at(before, at, slot, i)
          } else {
            @row().is_same_at(before, i)
          }
        })
        and if from == at {
          carried == slot
        } else {
          carried.role == before.role(from - 1).pushed() and carried.value == before.value(from - 1)
        }
    }

    prove if @is_faithful() { @row().gap(from) == before.gap(at) }
    carried = @insert_in_block(from, carried) else return
    from += slots_per_block - from % slots_per_block
  }
}

// Does that as far as the end of the block, and returns any slot that fell off it.
inline fn Slots.insert_in_block(edit self, at: Size, slot: Slot) -> Slot? {
  claim if succeeds and @is_faithful() {
    @row().is_pushed_in_block((old self).row(), at, slot, result)
  }

  spilled = @change(
    at / slots_per_block,
    (edit words) => block.insert(edit words, at % slots_per_block, slot),
  )
  proof if @is_faithful() {
    row.inserted_in_block(@row(), (old self).row(), at, slot, spilled)
  }

  spilled
}

// Takes out the slot at `at`, which is in the run for `home`, and pulls what was pushed along
// behind it back by one. `tags` only tells the proof which run each slot is in.
pub fn Slots.remove(edit self, at: Size, home: Size, tags: ProofOnly<Plan>) {
  spec before = (old self).row()
  spec is_in_run = tags.has_runs_of(before) and tags.home(at) == home
  claim if succeeds and @is_faithful() and is_in_run { tags.is_removed(@row(), before, at) }

  var gap = at, run_home = home
  loop {
    invariant gap >= at
    invariant if @is_faithful() and is_in_run {
      run_home == tags.home(gap)
        and gap < before.next_anchor(at + 1)
        and @row().has_homes_of(before)
    }

    invariant if @is_faithful() and is_in_run {
      every i: Size {
        if at <= i < gap {
          tags.is_pulled_at(@row(), before, i)
        } else {
          @row().is_same_at(before, i)
        }
      }
    }

    var slot = @get(gap + 1)
    if slot.role == :anchor { break }
    if slot.role == :shifted_start {
      run_home = @next_home(run_home + 1, gap + 1) else panic("a shifted run has an earlier home")
      if run_home == gap { slot.role = :anchor }
    }

    @set(gap, slot)
    gap += 1
  }

  @set(gap, Slot { role: :anchor, value: 0 })
}

// Returns the first home in `from..end` that has a run.
pub fn Slots.next_home(edit self, from: Size, end: Size) -> Size? {
  claim if succeeds and @is_faithful() {
    (if result is some(home) { from <= home < end and @row().has_run(home) })
      and every home in from..(result else end) { not @row().has_run(home) }
  }

  var at = from
  while at < end {
    homes = @homes_in(at / slots_per_block) >> (at % slots_per_block)
    if homes != 0 {
      home = at + homes.trailing_zeros()
      return if home < end { home } else { none }
    }

    at += slots_per_block - at % slots_per_block
  }

  none
}
