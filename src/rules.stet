// The spec's rules about names, which follow from what filter.stet claims about counts.
//
// `registered` lists the hash of each name that has been added and not removed, once for each add.
// The lemmas cover each way to change any sound filter, and `is_right_after` puts them together.
part of filter

// Each name's count is the number of registered names that share its fingerprint.
pub spec fn Filter.holds(self, registered: [u64]) -> Bool {
  every hash: u64 {
    @stored(hash) == registered.count(other => @confuses(other, hash))
  }
}

spec fn Filter.confuses(self, a: u64, b: u64) -> Bool {
  @current.shape.fingerprint_of(a) == @current.shape.fingerprint_of(b)
}

// Every method of a Filter claims this.
spec fn Filter.has_fingerprints_of(self, before: Filter) -> Bool {
  @current.shape.fingerprint_bits() == before.current.shape.fingerprint_bits()
}

// `Filter.count` returns what's stored, so it's above 0.
pub proof fn a_registered_name_is_never_absent(filter: Filter, registered: [u64], hash: u64) {
  require filter.holds(registered), registered.has(hash)
  claim filter.stored(hash) > 0
}

// This is for `Filter.add`.
pub proof fn an_add_registers_its_name(
  after: Filter,
  before: Filter,
  registered: [u64],
  hash: u64,
) {
  require before.holds(registered), after.has_fingerprints_of(before)
  require after.has_gained(before, before.current.shape.fingerprint_of(hash), 1)
  claim after.holds(registered + [hash])
}

// This is for `Filter.remove` of a registered name. It holds even of names with that fingerprint.
pub proof fn a_removal_hides_no_other_name(
  after: Filter,
  before: Filter,
  registered: [u64],
  at: Size,
) {
  require before.holds(registered), after.has_fingerprints_of(before), at < registered.size
  require after.has_gained(before, before.current.shape.fingerprint_of(registered[at]), -1)
  claim after.holds(registered.without(at))
  claim every hash in registered.without(at) { after.stored(hash) > 0 }
}

// This is for `Filter.begin_doubling`, `Filter.continue_doubling` and the lookups.
pub proof fn a_doubling_loses_no_name(after: Filter, before: Filter, registered: [u64]) {
  require before.holds(registered), after.has_fingerprints_of(before), after.has_counts_of(before)
  claim after.holds(registered)
}

// The removal of a name that isn't registered is skipped.
pub type Event =
  | add(List<u8>)
  | remove(List<u8>)
  | look_up(List<u8>)
  | look_up_folded(List<u8>)
  | begin_doubling
  | move(Size)

// Takes a new filter through any history, and looks a name up. The program never calls this. It's
// here for its claim, which needs no word about plans, soundness or disks.
pub fn is_right_after(key: HashKey, first: Shape, history: [Event], name: [u8]) -> Bool {
  claim if succeeds { result }

  var filter = in_memory(key, first), registered = List<u64>()
  for event in history {
    invariant filter.is_fresh() and filter.is_sound() and filter.holds(registered)

    play(edit filter, edit registered, event)
  }

  // A registered name is never absent, and any other is unless it shares a fingerprint with one.
  (hash, fingerprint) = (filter.hash(name), filter.fingerprint(name))
  sharers = registered.count(other => filter.current.shape.fingerprint_of(other) == fingerprint)
  count = filter.count(name)
  count == sharers and (count > 0 or not registered.has(hash))
}

// The same for `check --fold`. A registered name is found as it was added, and by any spelling
// whose plain form it is.
pub fn is_found_folded_after(
  key: HashKey,
  first: Shape,
  history: [Event],
  name: [u8],
  asked: [u8],
) -> Bool {
  proved require asked == name or folded(asked) == name
  claim if succeeds { result }

  var filter = in_memory(key, first), registered = List<u64>()
  for event in history { play(edit filter, edit registered, event) }

  if not registered.has(filter.hash(name)) { return true }
  proof a_registered_name_is_never_absent(filter, registered, filter.hash(name))
  filter.count_folded(asked) > 0
}

fn play(edit filter: Filter, edit registered: List<u64>, event: Event) {
  proved require filter.is_fresh() and filter.is_sound() and filter.holds(registered)
  claim if succeeds {
    filter.is_fresh() and filter.is_sound() and filter.holds(registered)
  }

  match event {
    :add(name) => {
      filter.add(name)
      proof an_add_registers_its_name(filter, old filter, registered, filter.hash(name))
      registered.push(filter.hash(name))
    }
    :remove(name) => if registered.find(filter.hash(name)) is some(at) {
      // The name is there to be removed, and the others stay.
      proof a_registered_name_is_never_absent(filter, registered, filter.hash(name))
      _ = filter.remove(name)
      _ = registered.remove(at)
    }
    :look_up(name) => _ = filter.count(name)
    :look_up_folded(name) => _ = filter.count_folded(name)
    :begin_doubling => filter.begin_doubling()
    :move(homes) => filter.continue_doubling(homes)
  }
}

// Does to a filter in memory what a rebuild and then an audit of the same list do. Like
// `is_right_after`, it's only here for its claim: nothing is missing, and no name has a count left.
pub fn passes_audit(before: State, first: Shape, listed: [List<u8>], other: [u8]) -> Bool {
  claim if succeeds { result }

  var filter = successor(before, first), registered = List<u64>()
  for at, name in listed {
    invariant filter.is_fresh() and filter.is_sound() and filter.holds(registered)
    invariant filter.key == before.key and registered == listed[..at].map(each => filter.hash(each))

    spec previous = filter
    filter.add(name)
    proof an_add_registers_its_name(filter, previous, registered, filter.hash(name))
    registered.push(filter.hash(name))
  }

  for at, name in listed {
    invariant filter.is_fresh() and filter.is_sound() and filter.holds(registered)
    invariant filter.key == before.key and registered == listed[at..].map(each => filter.hash(each))

    spec previous = filter
    proof a_registered_name_is_never_absent(filter, registered, filter.hash(name))
    if not filter.remove(name) { return false }
    proof a_removal_hides_no_other_name(filter, previous, registered, 0)
    _ = registered.remove(0)
  }

  filter.count(other) == 0
}
