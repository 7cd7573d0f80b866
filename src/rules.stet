// The spec's rules about names, which follow from what filter.stet claims about counts.
//
// `registered` lists the hash of each name that has been added and not removed, once for each add.
// A new filter holds the empty list, and the lemmas here cover each way to change one. So a filter
// holds its list after any history.
part of filter

// Each name's count is the number of registered names that share its fingerprint.
pub spec fn Filter.holds(self, registered: [u64]) -> Bool {
  every hash: u64 {
    @stored(hash) == registered.count(other => @confuses(other, hash))
  }
}

spec fn Filter.confuses(self, a: u64, b: u64) -> Bool {
  @current.shape.fingerprint_of(a) == @current.shape.fingerprint_of(b)
}

// Every method of a Filter claims this.
spec fn Filter.has_fingerprints_of(self, before: Filter) -> Bool {
  @current.shape.fingerprint_bits() == before.current.shape.fingerprint_bits()
}

// `Filter.count` returns what's stored, so it's above 0.
pub proof fn a_registered_name_is_never_absent(filter: Filter, registered: [u64], hash: u64) {
  require filter.holds(registered), registered.has(hash)
  claim filter.stored(hash) > 0
}

// This is for `Filter.add`.
pub proof fn an_add_registers_its_name(
  after: Filter,
  before: Filter,
  registered: [u64],
  hash: u64,
) {
  require before.holds(registered), after.has_fingerprints_of(before)
  require after.has_gained(before, before.current.shape.fingerprint_of(hash), 1)
  claim after.holds(registered + [hash])
}

// This is for `Filter.remove` of a registered name. It holds even of names with that fingerprint.
pub proof fn a_removal_hides_no_other_name(
  after: Filter,
  before: Filter,
  registered: [u64],
  at: Size,
) {
  require before.holds(registered), after.has_fingerprints_of(before), at < registered.size
  require after.has_gained(before, before.current.shape.fingerprint_of(registered[at]), -1)
  claim after.holds(registered.without(at))
  claim every hash in registered.without(at) { after.stored(hash) > 0 }
}

// This is for `Filter.begin_doubling`, `Filter.continue_doubling` and `Filter.count`.
pub proof fn a_doubling_loses_no_name(after: Filter, before: Filter, registered: [u64]) {
  require before.holds(registered), after.has_fingerprints_of(before), after.has_counts_of(before)
  claim after.holds(registered)
}
