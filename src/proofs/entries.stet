// Lemmas about where entries are.
part of plan

pub proof fn slot_at(plan: Plan, slots: Row, at: Size) {
  require plan.is_followed_by(slots)
  claim plan.has_run_at(slots, at) and plan.has_entry_at(slots, at)
}

// An entry's values are side by side from its place on, and a later key comes after them.
pub proof fn within_entry(plan: Plan, slots: Row, key: Key, start: Size, at: Size) {
  require plan.is_followed_by(slots),
    plan.is_place(start, key),
    start <= at <= start + plan.entry(key).size
  claim if at < start + plan.entry(key).size {
    plan.tag(at) == Tag { key, position: at - start }
      and slots.value(at) == plan.entry(key)[at - start]
  } else {
    key.is_before(plan.key(at))
  }

  claim (slots.role(at) == :digit) == (start < at < start + plan.entry(key).size)

  if at > start { within_entry(plan, slots, key, start, at - 1) }
}

proof fn tags_rise(plan: Plan, slots: Row, low: Int, high: Int) {
  require plan.is_followed_by(slots), -1 <= low <= high < row.beyond()
  decreases high - low
  claim plan.key(low).is_before(plan.key(high))
    or (plan.key(low) == plan.key(high)
      and plan.tag(high).position == plan.tag(low).position + high - low)

  if low < high { tags_rise(plan, slots, low, high - 1) }
}

// Runs only depend on the markers.
pub proof fn runs_are_kept(plan: Plan, after: Row, before: Row, at: Size, slot: Slot) {
  require plan.has_runs_of(before), after.is_written(before, at, slot), slot.role == before.role(at)
  claim plan.has_runs_of(after)
}

pub proof fn rewriting_follows(plan: Plan, after: Row, before: Row, at: Size, slot: Slot) {
  spec tag = plan.tag(at)

  require plan.is_followed_by(before), after.is_written(before, at, slot)
  require slot.role == :digit, 0 < tag.position < plan.entry(tag.key).size

  claim plan.with_entry(tag.key, plan.entry(tag.key).with_item_at(tag.position, slot.value))
    .is_followed_by(after)

  next = plan.with_entry(tag.key, plan.entry(tag.key).with_item_at(tag.position, slot.value))
  slot_at(plan, before, at)
  prove every i: Size { next.has_run_at(after, i) }
  prove every i: Size { next.has_entry_at(after, i) } by {
    tags_rise(plan, before, min(i, at), max(i, at))
  }
}

pub proof fn blank_row_is_empty(slots: Row) {
  require slots.contents == contents.blank()
  claim empty().is_followed_by(slots) and every key: Key { empty().entry(key).size == 0 }

  prove every at: Size { slots.is_empty(at) }
}
