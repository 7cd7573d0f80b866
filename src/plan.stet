// What a table's slots mean, as claims see it. Nothing here is compiled.
//
// A plan gives the values of each entry, and tags each slot with the entry that it belongs to. A
// row *follows* a plan if its markers agree with the tags, and it has all the entries, in order.
import ./block { Role, Slot }
import ./row { Row }

part proofs/runs

// A fingerprint, as its two parts.
pub spec data Key { home: Int, remainder: Int }

pub spec fn Key.is_before(self, other: Key) -> Bool {
  @home < other.home or (@home == other.home and @remainder < other.remainder)
}

// An entry's remainder is at position 0, and its digits follow.
pub spec data Tag { key: Key, position: Int }

// An empty slot is in its own home, after any entry that could be put there.
pub spec fn empty_tag(at: Int) -> Tag {
  Tag { key: Key { home: at, remainder: 1 << 64 }, position: 0 }
}

pub spec type Plan { tags: List<Tag> }

pub spec fn empty() -> Plan { Plan { tags: [] } }

pub spec fn Plan.tag(self, at: Int) -> Tag {
  opaque

  claim at >= 0 or result == empty_tag(at)

  @tags.get(at) else empty_tag(at)
}

pub spec fn Plan.key(self, at: Int) -> Key { @tag(at).key }
pub spec fn Plan.home(self, at: Int) -> Int { @tag(at).key.home }

// The slot's markers put it in the run that its tag names, and no run is missing before it.
spec fn Plan.has_run_at(self, slots: Row, at: Int) -> Bool {
  (previous, home) = (@home(at - 1), @home(at))
  0 <= home <= at
    and previous <= home
    and slots.role(at).continues == (previous == home)
    and (slots.role(at) == :anchor) == (home == at)
    and (home == at or slots.has_run(home))
    and every skipped in previous + 1..home { not slots.has_run(skipped) }
}

pub spec fn Plan.has_runs_of(self, slots: Row) -> Bool {
  opaque
  every at: Size { @has_run_at(slots, at) }
}

// The slot at `at` has been pulled back from the next one, and is an anchor if it's now at home.
pub spec fn Plan.is_pulled_at(self, after: Row, before: Row, at: Int) -> Bool {
  is_home = before.role(at + 1) == :shifted_start and @home(at + 1) == at
  after.value(at) == before.value(at + 1)
    and after.role(at) == if is_home { :anchor } else { before.role(at + 1) }
}

// `after` is `before` without the slot at `at`.
pub spec fn Plan.is_removed(self, after: Row, before: Row, at: Int) -> Bool {
  end = before.next_anchor(at + 1) - 1
  end + 1 < row.beyond()
    and after.has_homes_of(before)
    and after.role(end) == :anchor
    and every i: Size {
      if at <= i < end {
        @is_pulled_at(after, before, i)
      } else {
        i == end or after.is_same_at(before, i)
      }
    }
}
