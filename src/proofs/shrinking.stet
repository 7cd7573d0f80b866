// Why a row still follows its plan once an entry has lost its last slot.
part of plan

spec fn Plan.can_shrink(self, slots: Row, key: Key, at: Int) -> Bool {
  size = @entry(key).size
  @is_followed_by(slots) and size > 0 and @tag(at) == Tag { key, position: size - 1 }
}

pub proof fn shrinking_follows(
  plan: Plan,
  after: Row,
  before: Row,
  key: Key,
  start: Size,
  at: Size,
) {
  spec next = plan.shrunk(key, at, before.next_anchor(at + 1) - 1)

  require plan.is_followed_by(before),
    plan.is_place(start, key),
    start <= at,
    at + 1 == start + plan.entry(key).size
  require plan.is_shrunk(after, before, at)

  claim next.is_followed_by(after)

  within_entry(plan, before, key, start, at)
  prove every i: Size { next.has_run_at(after, i) } by {
    shrunk_run(plan, after, before, key, at, i)
  }

  prove every i: Size { next.has_entry_at(after, i) } by {
    shrunk_entry(plan, after, before, key, at, i)
  }

  prove next.has_homes_of(after) by {
    slot_at(plan, before, at)
    slot_at(plan, before, at + 1)
  }
}

proof fn shrunk_run(plan: Plan, after: Row, before: Row, key: Key, at: Size, i: Size) {
  spec end = before.next_anchor(at + 1) - 1

  require plan.can_shrink(before, key, at), plan.is_shrunk(after, before, at)

  claim plan.shrunk(key, at, end).has_run_at(after, i)

  slot_at(plan, before, at)
  slot_at(plan, before, i)
  if i <= end { slot_at(plan, before, i + 1) }
  if i < at { tags_rise(plan, before, i, at - 1) }
  if i > at + 1 { tags_rise(plan, before, at + 1, i - 1) }
}

proof fn shrunk_entry(plan: Plan, after: Row, before: Row, key: Key, at: Size, i: Size) {
  spec end = before.next_anchor(at + 1) - 1

  require plan.can_shrink(before, key, at), plan.is_shrunk(after, before, at)

  claim plan.shrunk(key, at, end).has_entry_at(after, i)

  slot_at(plan, before, at)
  slot_at(plan, before, at + 1)
  slot_at(plan, before, i)
  if i <= end { slot_at(plan, before, i + 1) }
  if i < at { tags_rise(plan, before, i, at - 1) }
  if i > at + 1 { tags_rise(plan, before, at + 1, i - 1) }
  cases i < at, i == at, i < end, i == end, i == end + 1
}
