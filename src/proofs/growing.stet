// Why a row still follows its plan once an entry has gained a slot.
part of plan

spec fn Plan.can_grow(self, slots: Row, key: Key, at: Int, value: u64) -> Bool {
  size = @entry(key).size
  @is_followed_by(slots)
    and key.home >= 0
    and key.is_before(@key(at))
    and if size == 0 {
      @key(at - 1).is_before(key) and value == key.remainder
    } else {
      @tag(at - 1) == Tag { key, position: size - 1 }
    }
}

pub proof fn growing_follows(
  plan: Plan,
  after: Row,
  before: Row,
  key: Key,
  start: Size,
  at: Size,
  slot: Slot,
) {
  spec next = plan.grown(key, slot.value, at, before.gap(at))

  require plan.is_followed_by(before), plan.is_place(start, key), at == start + plan.entry(key).size
  require key.home >= 0, at > start or slot.value == key.remainder
  require plan.is_grown(after, before, key, at, slot)

  claim next.is_followed_by(after) and next.is_place(start, key)

  if at > start { within_entry(plan, before, key, start, at - 1) }
  prove plan.can_grow(before, key, at, slot.value)
  prove every i: Size { next.has_run_at(after, i) } by {
    grown_run(plan, after, before, key, at, slot, i)
  }

  prove every i: Size { next.has_entry_at(after, i) } by {
    grown_entry(plan, after, before, key, at, slot, i)
  }
}

proof fn grown_run(plan: Plan, after: Row, before: Row, key: Key, at: Size, slot: Slot, i: Size) {
  spec gap = before.gap(at)

  require plan.can_grow(before, key, at, slot.value), plan.is_grown(after, before, key, at, slot)

  claim plan.grown(key, slot.value, at, gap).has_run_at(after, i)

  slot_at(plan, before, i)
  if i > 0 { slot_at(plan, before, i - 1) }
  if i < at { tags_rise(plan, before, i, at - 1) }
  if i > at + 1 { tags_rise(plan, before, at, i - 2) }
}

proof fn grown_entry(plan: Plan, after: Row, before: Row, key: Key, at: Size, slot: Slot, i: Size) {
  spec gap = before.gap(at)

  require plan.can_grow(before, key, at, slot.value), plan.is_grown(after, before, key, at, slot)

  claim plan.grown(key, slot.value, at, gap).has_entry_at(after, i)

  slot_at(plan, before, at)
  slot_at(plan, before, i)
  if i > 0 { slot_at(plan, before, i - 1) }
  if i < at { tags_rise(plan, before, i, at - 1) }
  if i > at + 1 { tags_rise(plan, before, at, i - 2) }
}
