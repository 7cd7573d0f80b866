// A counting quotient filter of one fixed size: an exact multiset of fingerprints.
//
// A run has one entry for each distinct remainder, in increasing order. An entry is the remainder,
// and then its count less one, as digits of the slot's width, lowest first. So a fingerprint that
// was added once takes one slot, and one that was added a million times takes a few.
import ./block { Slot }
import ./contents
import ./digits { Count, digit, digit_count }
import ./pages { Pages }
import ./plan { Key, Plan }
import ./shape { Fingerprint, Shape }
import ./slots { Slots }

part proofs/quotient

pub data Totals {
  names: Size = 0,         // the sum of the counts
  fingerprints: Size = 0,  // the number of entries
  used_slots: Size = 0,
}

pub fn Totals.plus(self, other: Totals) -> Totals {
  Totals {
    names: @names + other.names,
    fingerprints: @fingerprints + other.fingerprints,
    used_slots: @used_slots + other.used_slots,
  }
}

// What has to be saved beside a table's pages.
pub data Summary {
  totals: Totals = Totals {},
  page_count: Size = 0,
  digest: u64 = 0,                // of all the pages
  group_digests: List<u64> = [],  // empty in a head from before there were groups
}

pub type Table {
  pub readonly shape: Shape,
  pub readonly totals: Totals,
  slots: Slots,

  // What the slots mean. The claims hold for any plan that the slots follow, so for a table that
  // comes from a file, read this as the plan that it had when it was saved.
  plan: ProofOnly<Plan> = proof_only(plan.empty()),
}
  claim every method {
    @shape == old @shape and ((old self).is_faithful() or not @is_faithful())
  }
  claim every method { @is_fresh() or not (old self).is_fresh() }

// Every page that has been read so far was the one that had been saved.
pub spec fn Table.is_faithful(self) -> Bool { @slots.is_faithful() }

pub spec fn Table.is_fresh(self) -> Bool { @slots.pages.is_fresh() }

spec fn Table.follows_plan(self) -> Bool { @plan.is_followed_by(@slots.row()) }

// The slots are laid out as the top of this file says.
pub spec fn Table.is_sound(self) -> Bool {
  @follows_plan() and every key: Key {
    digits.is_tidy(@plan.entry(key), @shape.remainder_bits)
      and (@plan.entry(key).size == 0 or key.remainder < 1 << @shape.remainder_bits)
  }
}

// The count that the slots hold for a fingerprint.
pub spec fn Table.stored(self, fingerprint: Fingerprint) -> Int {
  digits.count_in(@plan.entry(key_of(@shape, fingerprint)), @shape.remainder_bits)
}

// Nothing has changed but which pages are in memory.
pub spec fn Table.is_same_as(self, before: Table) -> Bool {
  @shape == before.shape and @plan == before.plan and @slots.row() == before.slots.row()
}

spec fn key_of(shape: Shape, fingerprint: Fingerprint) -> Key {
  Key { home: shape.home(fingerprint), remainder: shape.remainder(fingerprint) }
}

// Where a remainder is in its run, or where it would go.
type Place { at: Size, is_first: Bool, is_found: Bool }

// The table is sound, and one fingerprint's count has gone up by `more`. No other has changed.
pub spec fn Table.has_gained(self, before: Table, fingerprint: Fingerprint, more: Int) -> Bool {
  @is_sound() and every other: Fingerprint {
    @stored(other) == before.stored(other) + if other == fingerprint { more } else { 0 }
  }
}

pub fn Table.new(shape: Shape, totals: Totals, take stored: Pages) -> Table {
  claim result.shape == shape and result.is_faithful() == stored.is_faithful

  // Blank pages make a sound table with nothing in it.
  claim if stored.now == contents.blank() {
    result.is_sound() and every each: Fingerprint { result.stored(each) == 0 }
  }

  laid_out = Slots(stored, shape.remainder_bits)
  proof if laid_out.row().contents == contents.blank() { plan.blank_row_is_empty(laid_out.row()) }
  Table { shape, totals, slots: laid_out }
}

pub fn into_pages(take finished: Table) -> Pages { slots.into_pages(take finished.slots) }

pub fn Table.summary(self) -> Summary {
  group_digests = @slots.pages.digests_after()
  Summary {
    totals: @totals,
    page_count: @slots.pages.count(),
    digest: pages.digest(group_digests),
    group_digests,
  }
}

pub fn Table.changes(self) -> pages.Changes { @slots.pages.changes() }

pub spec fn Table.is_saved_by(self, changes: pages.Changes) -> Bool {
  @slots.pages.is_saved_by(changes)
}

pub fn Table.verify(self) { @slots.pages.verify() }

pub fn Table.load_all(edit self) {
  claim @is_same_as(old self)

  @slots.load_all()
}

// Adds the pages that the first `homes` homes are in. Those have to be there before they're used.
pub fn Table.cover(edit self, homes: Size) {
  claim @is_same_as(old self)

  @slots.extend_to(slots.pages_for(homes, @shape.remainder_bits))
}

pub fn Table.prefetch(self, fingerprint: Fingerprint) { @slots.prefetch(@shape.home(fingerprint)) }

pub fn Table.count(edit self, fingerprint: Fingerprint) -> Size {
  claim @is_same_as(old self)
  claim if succeeds and @is_faithful() and @is_sound() { result == @stored(fingerprint) }

  home = @shape.home(fingerprint)
  if not @slots.has_run(home) { return 0 }
  place = @find(home, u64(@shape.remainder(fingerprint)))
  if place.is_found { @count_at(place.at) } else { 0 }
}

pub fn Table.add(edit self, fingerprint: Fingerprint, times: Count) {
  claim if succeeds and @is_faithful() and (old self).is_sound() {
    @has_gained(old self, fingerprint, times)
  }

  home = @shape.home(fingerprint)
  remainder = u64(@shape.remainder(fingerprint))
  place = @find(home, remainder)
  if place.is_found {
    count = @count_at(place.at)
    @recount(home, place.at, count, count + times)
  } else {
    @insert_entry(home, place, remainder)
    @recount(home, place.at, 1, times)
  }

  proof if @is_faithful() and (old self).is_sound() {
    one_entry_is_one_count(self, old self, fingerprint)
  }
}

// Takes one from the fingerprint's count. Returns false if it has none.
pub fn Table.remove(edit self, fingerprint: Fingerprint) -> Bool {
  claim if succeeds and @is_faithful() and (old self).is_sound() {
    result == ((old self).stored(fingerprint) > 0)
      and @has_gained(old self, fingerprint, -Int(result))
  }

  home = @shape.home(fingerprint)
  place = @find(home, u64(@shape.remainder(fingerprint)))
  if not place.is_found { return false }

  count = @count_at(place.at)
  if count > 1 { @recount(home, place.at, count, count - 1) } else { @remove_entry(home, place) }
  true
}

// Where a walk through the entries has got to. Between runs, `home` is the first that's left.
type Cursor { at: Size, home: Size, is_in_run: Bool = false }

type Entry { fingerprint: Fingerprint, count: Count, slot_count: Size }

// Returns the next entry whose home is before `end`.
inline fn Table.next_entry(edit self, edit cursor: Cursor, end: Size) -> Entry? {
  spec is_walking = (old self).is_sound() and (old self).has_cursor(old cursor, end)
  claim @is_same_as(old self)

  // The cursor passes that entry, and no other.
  claim if succeeds and @is_faithful() and is_walking and result is some(entry) {
    @has_cursor(cursor, end)
      and @shape.home(entry.fingerprint) < end
      and entry.count == @stored(entry.fingerprint)
      and not @is_behind(old cursor, entry.fingerprint)
      and every each: Fingerprint {
        @stored(each) == 0
          or @is_behind(cursor, each) == (each == entry.fingerprint or @is_behind(old cursor, each))
      }
  }

  claim if succeeds and @is_faithful() and is_walking and result is none {
    every each: Fingerprint {
      @stored(each) == 0 or @is_behind(old cursor, each) or @shape.home(each) >= end
    }
  }

  if not cursor.is_in_run {
    home = try @slots.next_home(cursor.home, end)
    proof if @is_faithful() and is_walking {
      plan.next_run_start(@plan, @slots.row(), cursor.at, cursor.home, home)
    }

    cursor = Cursor { at: max(cursor.at, home), home }
  }

  (at, home) = (cursor.at, cursor.home)
  spec key = @plan.key(at)
  proof if is_walking { plan.slot_at(@plan, @slots.row(), at) }
  prove if @is_faithful() and is_walking { @has_entry(at, key) and key.home == home }
  count = @count_at(at)
  remainder = Int(@slots.get(at).value)
  fingerprint = @shape.join(home, remainder)
  prove if @is_faithful() and is_walking { key_of(@shape, fingerprint) == key }
  proof keys_differ(@shape, fingerprint)

  slot_count = 1 + digit_count(count, @shape.remainder_bits)
  is_in_run = @slots.get(at + slot_count).role == :remainder
  proof if @is_faithful() and is_walking {
    plan.within_entry(@plan, @slots.row(), key, at, at + slot_count - 1)
    plan.within_entry(@plan, @slots.row(), key, at, at + slot_count)
    plan.slot_at(@plan, @slots.row(), at + slot_count)
  }

  cursor = Cursor { at: at + slot_count, home: if is_in_run { home } else { home + 1 }, is_in_run }
  Entry { fingerprint, count, slot_count }
}

// Adds the entries whose homes are in `from..end` to `larger`, and takes them off this table's
// totals. Clearing their slots would only rewrite pages that are about to be deleted, so they stay,
// and the caller must not use those homes again.
pub fn Table.hand_over(edit self, from: Size, end: Size, edit larger: Table) {
  spec were_sound = (old self).is_sound() and (old larger).is_sound()
  claim @is_same_as(old self) and larger.shape == old larger.shape
  claim (old larger).is_faithful() or not larger.is_faithful()
  claim larger.is_fresh() or not (old larger).is_fresh()
  claim if succeeds and @is_faithful() and larger.is_faithful() and were_sound {
    larger.is_sound() and every each: Fingerprint {
      larger.stored(each)
        == (old larger).stored(each)
          + if from <= @shape.home(each) < end { @stored(each) } else { 0 }
    }
  }

  var cursor = Cursor { at: @slots.run_start(from), home: from }
  proof if @is_faithful() and were_sound {
    plan.run_start_is_first(@plan, @slots.row(), from, cursor.at)
  }

  while @next_entry(edit cursor, end) is some(entry) {
    invariant if @is_faithful() and larger.is_faithful() and were_sound {
      @has_cursor(cursor, end) and larger.is_sound() and every each: Fingerprint {
        is_moved = from <= @shape.home(each) < end and @is_behind(cursor, each)
        larger.stored(each)
            == (old larger).stored(each) + (if is_moved { @stored(each) } else { 0 })
          and (@stored(each) == 0 or @shape.home(each) >= from or @is_behind(cursor, each))
      }
    }

    larger.add(entry.fingerprint, entry.count)
    @totals.names -= entry.count
    @totals.fingerprints -= 1
    @totals.used_slots -= entry.slot_count
  }
}

fn Table.find(edit self, home: Size, remainder: u64) -> Place {
  spec key = Key { home, remainder: Int(remainder) }
  spec was_sound = (old self).follows_plan()
  claim @is_same_as(old self)
  claim if succeeds and @is_faithful() and was_sound { @has_place(result, key) }

  start = @slots.run_start(home)
  proof if @is_faithful() and was_sound {
    plan.run_start_is_first(@plan, @slots.row(), home, start)
    plan.slot_at(@plan, @slots.row(), start)
  }

  if not @slots.has_run(home) { return Place { at: start, is_first: true, is_found: false } }

  var at = start, slot = @slots.get(start)
  while slot.role == :digit or slot.value < remainder {
    invariant if @is_faithful() and was_sound {
      slot.role == @slots.row().role(at)
        and slot.value == @slots.row().value(at)
        and @plan.home(at) == home
        and @plan.key(at - 1).is_before(key)
        and at >= start
        and (at == start) == (@plan.home(at - 1) < home)
    }

    proof if was_sound { plan.slot_at(@plan, @slots.row(), at) }
    at += 1
    slot = @slots.get(at)
    proof if was_sound { plan.slot_at(@plan, @slots.row(), at) }
    if not slot.role.continues { return Place { at, is_first: false, is_found: false } }
  }

  Place { at, is_first: at == start, is_found: slot.value == remainder }
}

// Makes an entry with a count of one.
fn Table.insert_entry(edit self, home: Size, place: Place, remainder: u64) {
  spec key = Key { home, remainder: Int(remainder) }
  spec before = (old @slots).row()
  spec is_new = (old self).has_place(place, key) and not place.is_found
  claim if succeeds and @is_faithful() and is_new {
    @has_entry(place.at, key) and @plan.is_edit_of(old @plan, key, [remainder])
  }

  role: block.Role = if not place.is_first {
    :remainder
  } else if place.at == home {
    :anchor
  } else {
    :shifted_start
  }

  @slots.insert(place.at, Slot { role, value: remainder })
  if not @slots.has_run(home) {
    @slots.set_has_run(home, true)
  } else if place.is_first {
    former_first = @slots.get(place.at + 1)
    @slots.set(place.at + 1, Slot { ..former_first, role: :remainder })
  }

  proof if @is_faithful() and is_new {
    plan.growing_follows(@plan, @slots.row(), before, key, place.at, place.at, Slot {
      role,
      value: remainder,
    })
  }

  @plan = proof_only(@plan.grown(key, remainder, place.at, before.gap(place.at)))

  @totals.names += 1
  @totals.fingerprints += 1
  @totals.used_slots += 1
}

// Takes out an entry whose count is one.
fn Table.remove_entry(edit self, home: Size, place: Place) {
  spec key = (old @plan).key(place.at)
  spec before = (old @slots).row()
  spec is_single =
    (old self).has_place(place, key) and key.home == home and (old @plan).entry(key).size == 1
  claim if succeeds and @is_faithful() and is_single {
    @follows_plan() and @plan.is_edit_of(old @plan, key, [])
  }

  next = @slots.get(place.at + 1)
  proof if is_single { plan.slot_at(@plan, before, place.at) }

  if place.is_first and next.role == :remainder {
    // The next remainder becomes the start of the run.
    first = @slots.get(place.at)
    @slots.set(place.at, Slot { ..first, value: next.value })
    proof if @is_faithful() and is_single {
      plan.runs_are_kept(@plan, @slots.row(), before, place.at, Slot { ..first, value: next.value })
    }

    @slots.remove(place.at + 1, home, @plan)
  } else {
    @slots.remove(place.at, home, @plan)
    if place.is_first { @slots.set_has_run(home, false) }
  }

  proof if @is_faithful() and is_single {
    plan.shrinking_follows(@plan, @slots.row(), before, key, place.at, place.at)
  }

  @plan = proof_only(@plan.shrunk(key, place.at, before.next_anchor(place.at + 1) - 1))

  @totals.names -= 1
  @totals.fingerprints -= 1
  @totals.used_slots -= 1
}

fn Table.count_at(edit self, entry: Size) -> Count {
  spec key = (old @plan).key(entry)
  spec values = (old @plan).entry(key)
  spec is_entry = (old self).has_entry(entry, key)
  claim @is_same_as(old self)
  claim if succeeds and @is_faithful() and is_entry {
    result == digits.count_in(values, @shape.remainder_bits)
  }

  var extra = u64(0), size = 0
  loop {
    invariant size >= 0
      and if @is_faithful() and is_entry {
        size < values.size and extra == digits.joined(values, size, @shape.remainder_bits)
      }

    slot = @slots.get(entry + 1 + size)
    proof if @is_faithful() and is_entry {
      plan.within_entry(@plan, @slots.row(), key, entry, entry + 1 + size)
    }

    if slot.role != :digit { return Int(extra) + 1 }
    extra |= slot.value << (size * @shape.remainder_bits)
    size += 1
  }
}

// Changes an entry's count from `before` to `after`.
fn Table.recount(edit self, home: Size, entry: Size, before: Count, after: Count) {
  spec key = (old @plan).key(entry)
  spec is_entry = (old self).has_entry(entry, key)
    and key.home == home
    and (old @plan).entry(key).size == 1 + digit_count(before, (old @shape).remainder_bits)
  claim if succeeds and @is_faithful() and is_entry {
    @has_edited(old self, entry, key)
      and digits.is_tidy(@plan.entry(key), @shape.remainder_bits)
      and digits.count_in(@plan.entry(key), @shape.remainder_bits) == after
  }

  bits = @shape.remainder_bits
  (had, needs) = (digit_count(before, bits), digit_count(after, bits))
  for position in 0..needs {
    invariant if @is_faithful() and is_entry {
      @has_edited(old self, entry, key)
        and @plan.entry(key).size == 1 + max(had, position)
        and digits.has_digits(@plan.entry(key), position, after, bits)
    }

    value = digit(after, position, bits)
    if position < had {
      @set_digit(entry, position, value)
    } else {
      @push_digit(entry, position, value)
    }
  }

  for position in reverse needs..had {
    invariant if @is_faithful() and is_entry {
      @has_edited(old self, entry, key)
        and @plan.entry(key).size == 1 + max(needs, position)
        and digits.has_digits(@plan.entry(key), needs, after, bits)
    }

    @pop_digit(home, entry, position)
  }

  proof if @is_faithful() and is_entry {
    digits.digits_give_the_count_back(@plan.entry(key), after, bits)
  }

  @totals.names += after - before
  @totals.used_slots += needs - had
}

fn Table.set_digit(edit self, entry: Size, position: Size, value: u64) {
  spec key = (old @plan).key(entry)
  spec values = (old @plan).entry(key)
  spec before = (old @slots).row()
  spec is_digit = (old self).has_entry(entry, key) and 1 + position < values.size
  claim if succeeds and @is_faithful() and is_digit {
    @has_edited(old self, entry, key)
      and @plan.entry(key) == values.with_item_at(1 + position, value)
  }

  (at, slot) = (entry + 1 + position, Slot { role: :digit, value })
  @slots.set(at, slot)
  proof if @is_faithful() and is_digit {
    plan.within_entry(@plan, before, key, entry, at)
    plan.rewriting_follows(@plan, @slots.row(), before, at, slot)
  }

  @plan = proof_only(
    if is_digit {
      @plan.with_entry(key, values.with_item_at(1 + position, value))
    } else {
      @plan
    }
  )
}

fn Table.push_digit(edit self, entry: Size, position: Size, value: u64) {
  spec key = (old @plan).key(entry)
  spec values = (old @plan).entry(key)
  spec before = (old @slots).row()
  spec is_next = (old self).has_entry(entry, key) and 1 + position == values.size
  claim if succeeds and @is_faithful() and is_next {
    @has_edited(old self, entry, key) and @plan.entry(key) == values + [value]
  }

  (at, slot) = (entry + 1 + position, Slot { role: :digit, value })
  @slots.insert(at, slot)
  proof if @is_faithful() and is_next {
    plan.within_entry(@plan, before, key, entry, at - 1)
    plan.growing_follows(@plan, @slots.row(), before, key, entry, at, slot)
  }

  @plan = proof_only(@plan.grown(key, value, at, before.gap(at)))
}

fn Table.pop_digit(edit self, home: Size, entry: Size, position: Size) {
  spec key = (old @plan).key(entry)
  spec values = (old @plan).entry(key)
  spec before = (old @slots).row()
  spec is_last =
    (old self).has_entry(entry, key) and key.home == home and 2 + position == values.size
  claim if succeeds and @is_faithful() and is_last {
    @has_edited(old self, entry, key) and @plan.entry(key) == values[..1 + position]
  }

  at = entry + 1 + position
  @slots.remove(at, home, @plan)
  proof if @is_faithful() and is_last {
    plan.within_entry(@plan, before, key, entry, at - 1)
    plan.shrinking_follows(@plan, @slots.row(), before, key, entry, at)
  }

  @plan = proof_only(@plan.shrunk(key, at, before.next_anchor(at + 1) - 1))
}
