import random
import ./block { Role }

fn empty_table(address_bits: Int, remainder_bits: Int) -> Table {
  capacity = (1 << address_bits) / 4 * 3
  chosen = shape.smallest_for(capacity, address_bits + remainder_bits, 1) else panic("it fits")
  var made = Table(chosen, Totals {}, Pages(0))
  made.cover(chosen.homes())
  made
}

// Lays out a multiset from scratch, in the slow and obvious way. Returns all the slots that it
// takes, and one more.
fn plain_layout(counts: Map<Int, Int>, remainder_bits: Int) -> List<Slot> {
  base = 1 << remainder_bits
  empty = Slot { role: :anchor, value: 0 }
  var row = List<Slot>(), previous_home = -1
  for fingerprint in counts.keys().sorted() {
    home = fingerprint / base
    while row.size < home { row.push(empty) }
    role: Role = if home == previous_home {
      :remainder
    } else if row.size == home {
      :anchor
    } else {
      :shifted_start
    }

    row.push(Slot { role, value: u64(fingerprint % base) })
    var extra = (counts.get(fingerprint) else 0) - 1
    while extra > 0 {
      row.push(Slot { role: :digit, value: u64(extra % base) })
      extra /= base
    }

    previous_home = home
  }

  row + [empty]
}

// Passes each fingerprint whose home is in `from..end` to `visit`, and returns their totals.
fn Table.each_entry(edit self, from: Size, end: Size, visit: fn(Fingerprint, Count)) -> Totals {
  var seen = Totals {}, cursor = Cursor { at: @slots.run_start(from), home: from }
  while @next_entry(edit cursor, end) is some(entry) {
    visit(entry.fingerprint, entry.count)
    seen = seen.plus(Totals { names: entry.count, fingerprints: 1, used_slots: entry.slot_count })
  }

  seen
}

// Every slot, marker, count and total has to be just what the model gives.
fn Table.expect_to_hold(edit self, counts: Map<Int, Int>) {
  base = 1 << @shape.remainder_bits
  homes = Set.of(counts.keys().map(fingerprint => fingerprint / base))
  var used_slots = 0
  for at, slot in plain_layout(counts, @shape.remainder_bits) {
    expect @slots.get(at) == slot
    if slot.role != :anchor or homes.has(at) { used_slots += 1 }
  }

  for home in 0..@shape.homes() { expect @slots.has_run(home) == homes.has(home) }
  for fingerprint, count in counts {
    expect @count(fingerprint) == count
    expect @count(fingerprint ^ 1) == (counts.get(fingerprint ^ 1) else 0)
  }

  expect @totals == Totals { names: counts.values().sum(), fingerprints: counts.size, used_slots }

  var entries = List<(Int, Int)>()
  middle = @shape.homes() / 2
  low = @each_entry(0, middle, (fingerprint, count) => entries.push((fingerprint, count)))
  high = @each_entry(middle, 2 * middle, (fingerprint, count) => entries.push((fingerprint, count)))
  expect entries == counts.map((fingerprint, count) => (fingerprint, count)).sorted()
  expect low.plus(high) == @totals
}

test "runs, worked by hand" {
  var small = empty_table(3, 4)
  for fingerprint in [0x29, 0x17, 0x13, 0x41] { small.add(fingerprint, 1) }
  small.add(0x13, 0x21)

  expect List.filled_by(8, at => small.slots.get(at)) == [
    Slot { role: :anchor, value: 0 },
    Slot { role: :anchor, value: 3 },
    Slot { role: :digit, value: 1 },
    Slot { role: :digit, value: 2 },
    Slot { role: :remainder, value: 7 },
    Slot { role: :shifted_start, value: 9 },
    Slot { role: :shifted_start, value: 1 },
    Slot { role: :anchor, value: 0 },
  ]
  expect [0x13, 0x17, 0x19, 0x29, 0x39, 0x41].map(each => small.count(each))
    == [0x22, 1, 0, 1, 0, 1]
}

// With 32 fingerprints, steps often meet in one run or on one entry.
type Tiny = Int where 0 <= it < 32
type Step = add(Tiny) | add_many(Tiny, u8) | remove(Tiny) | remove_stored(u8)

fn Table.add_to_both(edit self, edit counts: Map<Int, Int>, fingerprint: Int, times: Int) {
  @add(fingerprint, times)
  counts.get_or_insert(fingerprint, 0) += times
}

fn Table.remove_from_both(edit self, edit counts: Map<Int, Int>, fingerprint: Int) {
  count = counts.get(fingerprint) else 0
  expect @remove(fingerprint) == (count > 0)
  if count > 1 { counts[fingerprint] = count - 1 } else { _ = counts.swap_remove(fingerprint) }
}

test "a crowded table agrees with a plain multiset" (steps: List<Step>) {
  var small = empty_table(3, 2), counts = Map<Int, Int>()
  for step in steps {
    match step {
      :add(fingerprint) => small.add_to_both(edit counts, fingerprint, 1)
      :add_many(fingerprint, more) => small.add_to_both(edit counts, fingerprint, Int(more) + 1)
      :remove(fingerprint) => small.remove_from_both(edit counts, fingerprint)
      :remove_stored(choice) => if counts.size > 0 {
        small.remove_from_both(edit counts, counts.keys()[Int(choice) % counts.size])
      }
    }

    small.expect_to_hold(counts)
  }
}

test "every way to add six of four neighboring fingerprints, and remove them again" {
  for sequence in 0..1 << 12 {
    var small = empty_table(2, 1), counts = Map<Int, Int>()
    fingerprints = List.filled_by(6, i => [2, 3, 4, 7][(sequence >> (2 * i)) & 3])
    for fingerprint in fingerprints { small.add_to_both(edit counts, fingerprint, 1) }
    for fingerprint in fingerprints {
      small.expect_to_hold(counts)
      small.remove_from_both(edit counts, fingerprint)
    }

    small.expect_to_hold(Map())
  }
}

test "runs shift across pages, off the end of the last one, and back" {
  var rng = random.new(each(1, 2, 3))

  // These slots are so wide that a page has 640, and all the homes that are used are in the first.
  var wide = empty_table(9, 47), counts = Map<Int, Int>(), added = List<Int>()
  for round in 1..=1500 {
    fingerprint = (rng.below(512) << 47) + rng.below(8) * 0x0fed_cba9_8765
    wide.add_to_both(edit counts, fingerprint, 1)
    added.push(fingerprint)
    if round % 250 == 0 { wide.expect_to_hold(counts) }
  }

  expect wide.slots.pages.count() == 3

  rng.shuffle(edit added)
  for round, fingerprint in added {
    wide.remove_from_both(edit counts, fingerprint)
    if round % 250 == 249 { wide.expect_to_hold(counts) }
  }
}

test "the largest count fits at every width" {
  for bits in 1..=54 {
    var small = empty_table(2, bits)
    small.add(1, (1 << 56) - 1)
    small.add(1, 1)
    small.expect_to_hold(Map.of_pairs([(1, 1 << 56)]))
    expect small.remove(1)
    small.expect_to_hold(Map.of_pairs([(1, (1 << 56) - 1)]))
  }
}
