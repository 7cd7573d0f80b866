import random

fn new_filter(capacity: Int, fingerprint_bits: Int, min_remainder_bits: Int) -> Filter {
  first = shape.smallest_for(capacity, fingerprint_bits, min_remainder_bits) else panic("it fits")
  restore(first_state([7; 16], first), (_, summary) => {
    var in_memory = Pages(0)
    in_memory.extend_to(summary.page_count)
    in_memory
  })
}

// The model keeps every name, and knows nothing of tables or doubling.
type Model { fingerprint_bits: Int, names: List<Text> = [] }

fn Model.fingerprint(self, name: Str) -> u64 {
  siphash.siphash([7; 16], name) >> (64 - @fingerprint_bits)
}

fn Model.counts(self) -> Map<u64, Int> {
  var counts = Map<u64, Int>()
  for name in @names { counts.increment(@fingerprint(name)) }
  counts
}

// Compares the names from "0" up to `universe`, whether they're registered or not.
fn Filter.expect_to_match(edit self, model: Model, universe: Int) {
  counts = model.counts()
  for number in 0..universe {
    expect @count("{number}") == (counts.get(model.fingerprint("{number}")) else 0)
  }

  expect @totals().names == model.names.size and @totals().fingerprints == counts.size
}

type Name = Int where 0 <= it < 40
type FewHomes = Int where 0 <= it <= 5
type Step = add(Name) | remove(u8) | begin | move(FewHomes)
type Steps = List<Step> where it.size <= 100

// With 8-bit fingerprints, some of the 40 names collide.
test "the filter agrees with a list of names at every point of a doubling" (steps: Steps) {
  var filter = new_filter(1, 8, 1), model = Model { fingerprint_bits: 8 }
  for step in steps {
    match step {
      :add(number) => {
        filter.add("{number}")
        model.names.push("{number}")
      }
      :remove(choice) => if model.names.size > 0 {
        expect filter.remove(model.names.remove(Int(choice) % model.names.size))
      }
      :begin => if filter.shape().remainder_bits > 1 { filter.begin_doubling() }
      :move(homes) => filter.continue_doubling(homes)
    }

    filter.expect_to_match(model, 40)
  }
}

test "a long run of adds and removals, through many doublings" {
  var rng = random.new(1)
  fingerprint_bits = each(15, 24, 56)
  var filter = new_filter(1, fingerprint_bits, 1), model = Model { fingerprint_bits }
  var checks_while_doubling = 0
  for round in 1..=12_000 {
    if rng.below(4) == 0 and model.names.size > 0 {
      expect filter.remove(model.names.swap_remove(rng.below(model.names.size)))
    } else {
      name = "{rng.below(rng.below(6000) + 1)}"  // Low numbers come up often, and get large counts.
      filter.add(name)
      model.names.push(name)
    }

    if filter.moved_homes() is not none and round % 50 == 0 {
      filter.expect_to_match(model, 6000)
      checks_while_doubling += 1
    }
  }

  filter.expect_to_match(model, 6000)
  expect filter.shape().homes() >= 4096 and checks_while_doubling >= 5
}

test "removing one name leaves another with the same fingerprint" {
  model = Model { fingerprint_bits: 6 }
  twin = List
      .filled_by(500, i => "{i}")
      .first_where(name => model.fingerprint(name) == model.fingerprint("a"))
    else panic("some name collides")
  var filter = new_filter(12, 6, 1)
  filter.add("a")
  filter.add(twin)
  filter.begin_doubling()
  filter.continue_doubling(each(0..=16))

  expect filter.remove("a")
  expect filter.count(twin) == 1
  filter.continue_doubling(16)
  expect filter.count(twin) == 1
  expect filter.remove(twin)
  expect not filter.remove(twin)
}

test "with no bit to spare it refuses to grow, fills to 95%, and then refuses names" {
  var filter = new_filter(1, 16, 10), added = 0
  while filter.totals().used_slots < 60 {
    filter.add("{added}")
    added += 1
  }

  expect filter.shape().homes() == 64 and filter.moved_homes() is none
  expect filter.begin_doubling() fails Refusal.too_few_bits
  expect filter.add("one more") fails Refusal.full
  for number in 0..added { expect filter.count("{number}") > 0 }

  expect filter.remove("0")
  filter.add("one more")
}

test "the error rate is the share of unknown names that get through" {
  var filter = new_filter(1, 16, 1)
  for number in 0..3200 { filter.add("package-{number}") }
  expect filter.moved_homes() is not none

  var passed = 0
  for number in 0..100_000 {
    if filter.count("missing-{number}") > 0 { passed += 1 }
  }

  // About 4,770 are expected, with a standard deviation of 67.
  expect (F64(passed) - 100_000.0 * filter.error_rate()).abs() < 200.0
}

test "a filter is restored from its state and its pages, at any point of a doubling" {
  var filter = new_filter(12, 12, 1), model = Model { fingerprint_bits: 12 }
  for number in 0..10 {
    filter.add("{number}")
    model.names.push("{number}")
  }

  filter.begin_doubling()
  filter.continue_doubling(each(0..=16))

  changes = filter.changes()
  var restored = restore(filter.state(), (its_shape, summary) => {
    saved = changes.first_where(each => each.shape == its_shape) else panic("it was saved")
    in_memory = pages.open(pages.Source {
      label: 0,
      file: none,
      kept_pages: 0,
      pending: saved.pages.images,
      group_digests: summary.group_digests,
      digest: summary.digest,
    })

    expect in_memory.count() == summary.page_count
    in_memory
  })

  expect restored.state() == filter.state()
  restored.continue_doubling(16)
  restored.expect_to_match(model, 40)
}

type Listed = List<Name> where it.size <= 100

// With one bit in a slot, counts take the most room that they can.
test "a successor has the key and none of the names, and takes its list with no doubling" (
  listed: Listed,
  has_narrow_slots: Bool,
) {
  var before = new_filter(1, 20, 1)
  before.add("0")
  before.begin_doubling()

  roomy = shape.best_for(listed.size, 9, 1) else panic("it fits")
  fingerprint_bits = if has_narrow_slots { roomy.address_bits + 1 } else { 9 }
  first = shape.best_for(listed.size, fingerprint_bits, 1) else panic("it fits")
  var rebuilt = successor(before.state(), first), model = Model { fingerprint_bits }
  for number in listed {
    rebuilt.add("{number}")
    model.names.push("{number}")
  }

  rebuilt.expect_to_match(model, 40)
  expect rebuilt.shape() == first and rebuilt.moved_homes() is none
  expect rebuilt.state().rebuilds == 1

  // The claim on this says nothing of a call that panics or is refused.
  expect passes_audit(before.state(), first, model.names.map(name => copy name.bytes), "0")
}

// The claim on `is_right_after` says nothing of a history that panics or is refused.
test "the history that the rules are proved for runs to its end" (steps: Steps) {
  first = shape.smallest_for(1, 56, 1) else panic("it fits")
  history = steps.map(step => match step {
    :add(number) => Event.add(copy "{number}".bytes)
    :remove(choice) => :remove(copy "{choice % 40}".bytes)
    :begin => :begin_doubling
    :move(homes) => :move(homes)
  })

  expect is_right_after([7; 16], first, history, "0")
}
