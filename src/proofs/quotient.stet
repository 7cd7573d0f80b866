// Words and lemmas that only the proofs inside a table need.
part of quotient

spec fn Table.has_place(self, place: Place, key: Key) -> Bool {
  @follows_plan()
    and @plan.is_place(place.at, key)
    and place.is_found == (@plan.entry(key).size > 0)
    and place.is_found == (@plan.key(place.at) == key)
    and place.is_first == (@plan.home(place.at - 1) < key.home)
}

// The key has an entry, which starts at this slot.
spec fn Table.has_entry(self, at: Int, key: Key) -> Bool {
  @follows_plan() and @plan.is_place(at, key) and @plan.key(at) == key and @plan.entry(key).size > 0
}

// The key's entry still starts at this slot, and no other has changed.
spec fn Table.has_edited(self, before: Table, at: Int, key: Key) -> Bool {
  @has_entry(at, key) and @plan.is_edit_of(before.plan, key, @plan.entry(key))
}

spec fn Table.has_cursor(self, cursor: Cursor, end: Int) -> Bool {
  if cursor.is_in_run {
    cursor.home < end
      and @plan.home(cursor.at) == cursor.home
      and @slots.row().role(cursor.at) == :remainder
  } else {
    @plan.home(cursor.at - 1) < cursor.home <= @plan.home(cursor.at)
  }
}

spec fn Table.is_behind(self, cursor: Cursor, fingerprint: Fingerprint) -> Bool {
  key = key_of(@shape, fingerprint)
  if cursor.is_in_run { key.is_before(@plan.key(cursor.at)) } else { key.home < cursor.home }
}

proof fn one_entry_is_one_count(after: Table, before: Table, fingerprint: Fingerprint) {
  spec key = key_of(before.shape, fingerprint)

  require before.is_sound(), after.shape == before.shape, after.follows_plan()
  require after.plan.is_edit_of(before.plan, key, after.plan.entry(key))
  require digits.is_tidy(after.plan.entry(key), after.shape.remainder_bits)

  claim after.has_gained(
    before,
    fingerprint,
    after.stored(fingerprint) - before.stored(fingerprint),
  )

  keys_differ(before.shape, fingerprint)
}

proof fn keys_differ(shape: Shape, fingerprint: Fingerprint) {
  claim every other: Fingerprint {
    other == fingerprint or key_of(shape, other) != key_of(shape, fingerprint)
  }
}
