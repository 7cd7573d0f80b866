// What a table's slots mean, as claims see it. Nothing here is compiled.
//
// A plan gives the values of each entry, and tags each slot with the entry that it belongs to. A
// row *follows* a plan if its markers agree with the tags, and it has all the entries, in order.
import ./block { Role, Slot }
import ./contents
import ./row { Row }

part proofs/runs, proofs/entries, proofs/growing, proofs/shrinking

// A fingerprint, as its two parts.
pub spec data Key { home: Int, remainder: Int }

pub spec fn Key.is_before(self, other: Key) -> Bool {
  @home < other.home or (@home == other.home and @remainder < other.remainder)
}

// An entry's remainder is at position 0, and its digits follow.
pub spec data Tag { key: Key, position: Int }

// An empty slot is in its own home, after any entry that could be put there.
pub spec fn empty_tag(at: Int) -> Tag {
  Tag { key: Key { home: at, remainder: 1 << 64 }, position: 0 }
}

pub spec type Plan { tags: List<Tag>, entries: List<Entry> }

spec data Entry { key: Key, values: List<u64> }

pub spec fn empty() -> Plan { Plan { tags: [], entries: [] } }

pub spec fn Plan.tag(self, at: Int) -> Tag {
  opaque

  claim at >= 0 or result == empty_tag(at)

  @tags.get(at) else empty_tag(at)
}

pub spec fn Plan.key(self, at: Int) -> Key { @tag(at).key }
pub spec fn Plan.home(self, at: Int) -> Int { @tag(at).key.home }

// What the key's slots hold, or nothing if it has no entry.
pub spec fn Plan.entry(self, key: Key) -> [u64] { latest(@entries, key) }

spec fn latest(entries: [Entry], key: Key) -> [u64] {
  opaque
  last = entries.last() else return []
  if last.key == key { last.values } else { latest(entries[..entries.size - 1], key) }
}

// The slot's markers put it in the run that its tag names, and no run is missing before it.
spec fn Plan.has_run_at(self, slots: Row, at: Int) -> Bool {
  (previous, home) = (@home(at - 1), @home(at))
  0 <= home <= at
    and previous <= home
    and slots.role(at).continues == (previous == home)
    and (slots.role(at) == :anchor) == (home == at)
    and (home == at or slots.has_run(home))
    and every skipped in previous + 1..home { not slots.has_run(skipped) }
}

pub spec fn Plan.has_runs_of(self, slots: Row) -> Bool {
  opaque
  every at: Size { @has_run_at(slots, at) }
}

// The slot holds what its tag names, and no value or entry is missing before it.
spec fn Plan.has_entry_at(self, slots: Row, at: Int) -> Bool {
  (previous, tag) = (@tag(at - 1), @tag(at))
  is_held = if slots.has_run(tag.key.home) {
    @entry(tag.key).get(tag.position) == slots.value(at)
  } else {
    tag == empty_tag(at)
  }

  is_next = if slots.role(at) == :digit {
    tag.position > 0 and tag.key == previous.key and tag.position == previous.position + 1
  } else {
    tag.position == 0
      and previous.key.is_before(tag.key)
      and previous.position + 1 >= @entry(previous.key).size
  }

  is_held and is_next and @has_none_between(previous.key, tag.key)
}

pub spec fn Plan.has_none_between(self, low: Key, high: Key) -> Bool {
  every key: Key {
    if low.is_before(key) and key.is_before(high) { @entry(key).size == 0 }
  }
}

spec fn Plan.has_entries_of(self, slots: Row) -> Bool {
  opaque
  every at: Size { @has_entry_at(slots, at) }
}

// Each entry begins with its remainder, and its home is marked.
spec fn Plan.has_homes_of(self, slots: Row) -> Bool {
  every key: Key {
    if @entry(key).size > 0 {
      @entry(key)[0] == key.remainder and 0 <= key.home < row.beyond() and slots.has_run(key.home)
    }
  }
}

pub spec fn Plan.is_followed_by(self, slots: Row) -> Bool {
  @has_runs_of(slots) and @has_entries_of(slots) and @has_homes_of(slots)
}

// This is where the key's entry is, or where it would go.
pub spec fn Plan.is_place(self, at: Int, key: Key) -> Bool {
  key.remainder < 1 << 64 and @key(at - 1).is_before(key) and not @key(at).is_before(key)
}

// The slot at `at` has been pulled back from the next one, and is an anchor if it's now at home.
pub spec fn Plan.is_pulled_at(self, after: Row, before: Row, at: Int) -> Bool {
  is_home = before.role(at + 1) == :shifted_start and @home(at + 1) == at
  after.value(at) == before.value(at + 1)
    and after.role(at) == if is_home { :anchor } else { before.role(at + 1) }
}

// `after` is `before` without the slot at `at`.
pub spec fn Plan.is_removed(self, after: Row, before: Row, at: Int) -> Bool {
  end = before.next_anchor(at + 1) - 1
  end + 1 < row.beyond()
    and after.has_homes_of(before)
    and after.role(end) == :anchor
    and every i: Size {
      if at <= i < end {
        @is_pulled_at(after, before, i)
      } else {
        i == end or after.is_same_at(before, i)
      }
    }
}

// The key's entry has these values, and every other entry is as it was.
pub spec fn Plan.is_edit_of(self, before: Plan, key: Key, values: [u64]) -> Bool {
  every other: Key {
    @entry(other) == if other == key { values } else { before.entry(other) }
  }
}

pub spec fn Plan.with_entry(self, key: Key, values: [u64]) -> Plan {
  opaque

  claim result.is_edit_of(self, key, values)
  claim every i: Int { result.tag(i) == @tag(i) }

  Plan { ..self, entries: @entries + [Entry { key, values }] }
}

// Puts a value at the end of the key's entry, in the slot `at`, and pushes the tags along to `gap`.
pub spec fn Plan.grown(self, key: Key, value: u64, at: Size, gap: Int) -> Plan {
  opaque

  claim result.is_edit_of(self, key, @entry(key) + [value])
  claim every i: Int { result.tag(i) == @pushed_tag(key, at, gap, i) }

  size = max(@tags.size, max(at, gap) + 1)
  Plan {
    ..@with_entry(key, @entry(key) + [value]),
    tags: range_list(0, size).map(i => @pushed_tag(key, at, gap, i)),
  }
}

spec fn Plan.pushed_tag(self, key: Key, at: Int, gap: Int, i: Int) -> Tag {
  if i == at {
    Tag { key, position: @entry(key).size }
  } else if at < i <= gap {
    @tag(i - 1)
  } else {
    @tag(i)
  }
}

// `after` is `before` with a slot inserted at `at`, for the end of the key's entry.
pub spec fn Plan.is_grown(self, after: Row, before: Row, key: Key, at: Int, slot: Slot) -> Bool {
  is_first = @home(at - 1) < key.home
  role: Role = if @entry(key).size > 0 {
    :digit
  } else if not is_first {
    :remainder
  } else if at == key.home {
    :anchor
  } else {
    :shifted_start
  }

  slot.role == role
    and (every home: Size {
      after.has_run(home) == (home == key.home or before.has_run(home))
    })
    and every i: Size {
      if i == at + 1 and is_first and before.has_run(key.home) {
        after.role(i) == :remainder and after.value(i) == before.value(at)
      } else {
        after.is_pushed_at(before, at, slot, i)
      }
    }
}

// Drops the last value of the key's entry, from the slot `at`, and pulls the tags up to `end` back.
pub spec fn Plan.shrunk(self, key: Key, at: Size, end: Int) -> Plan {
  opaque

  claim result.is_edit_of(self, key, without_last(@entry(key)))
  claim every i: Int { result.tag(i) == @pulled_tag(at, end, i) }

  size = max(@tags.size, end + 1)
  Plan {
    ..@with_entry(key, without_last(@entry(key))),
    tags: range_list(0, size).map(i => @pulled_tag(at, end, i)),
  }
}

pub spec fn without_last(values: [u64]) -> [u64] { values[..max(values.size - 1, 0)] }

spec fn Plan.pulled_tag(self, at: Int, end: Int, i: Int) -> Tag {
  if i < at or i > end { @tag(i) } else if i < end { @tag(i + 1) } else { empty_tag(i) }
}

// `after` is `before` without the slot at `at`. If that began a run, the next one in it now does.
pub spec fn Plan.is_shrunk(self, after: Row, before: Row, at: Int) -> Bool {
  (home, end) = (@home(at), before.next_anchor(at + 1) - 1)
  (is_first, is_last) = (@home(at - 1) < home, home < @home(at + 1))
  end + 1 < row.beyond()
    and after.role(end) == :anchor
    and (every i: Size {
      after.has_run(i) == (before.has_run(i) and not (i == home and is_first and is_last))
    })
    and every i: Size {
      if i == at and is_first and not is_last {
        after.role(i) == before.role(i) and after.value(i) == before.value(i + 1)
      } else if at <= i < end {
        @is_pulled_at(after, before, i)
      } else {
        i == end or after.is_same_at(before, i)
      }
    }
}
