// Lemmas about where entries are.
part of plan

pub proof fn slot_at(plan: Plan, slots: Row, at: Size) {
  require plan.is_followed_by(slots)
  claim plan.has_run_at(slots, at) and plan.has_entry_at(slots, at)

  run_at(plan, slots, at)
}

// An entry's values are side by side from its place on, and a later key comes after them.
pub proof fn within_entry(plan: Plan, slots: Row, key: Key, start: Size, at: Size) {
  require plan.is_followed_by(slots),
    plan.is_place(start, key),
    start <= at <= start + plan.entry(key).size
  claim if at < start + plan.entry(key).size {
    plan.tag(at) == Tag { key, position: at - start }
      and slots.value(at) == plan.entry(key)[at - start]
  } else {
    key.is_before(plan.key(at))
  }

  claim (slots.role(at) == :digit) == (start < at < start + plan.entry(key).size)

  slot_at(plan, slots, at)
  if at > start { within_entry(plan, slots, key, start, at - 1) }
}
