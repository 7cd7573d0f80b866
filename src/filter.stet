// The filter as its users see it: names go in and out, and it doubles as it fills.
//
// A doubling fills a larger table from the current one, in the order of the homes. Meanwhile each
// fingerprint lives in exactly one of the two: in the larger if its home has been moved, and
// otherwise in the current one. So a lookup always searches one table.
import siphash
import ./pages { Pages }
import ./quotient { Summary, Table, Totals }
import ./shape { Fingerprint, Shape }
import ./slots
import ./spelling { folded, plain_form }

part rules

// Each add moves this many homes. A doubling that begins at 75% full is then over before the homes
// that are still waiting are 82% full.
const homes_moved_per_add = 16

// Names are hashed with a secret key, so that nobody can choose ones that collide or pile up.
pub type HashKey = [u8; 16]

pub type Refusal = too_few_bits | full

pub type Filter {
  key: HashKey,
  current: Table,
  doubling: Doubling? = none,
  pub readonly rebuilds: Size = 0,  // how many filters have been replaced on the way to this one
  pub readonly has_changed_names: Bool = false,  // by an add or a removal, since it was opened
  were_faithful: ProofOnly<Bool> = proof_only(true),  // of the tables that it has finished with
}
  claim if @doubling is some(doubling) { @current.shape.doubled() == doubling.larger.shape }

  // Whatever is done to a filter, each name keeps its fingerprint, and the operator's minimum
  // stands.
  claim every method except [table_for] {
    @key == old @key
      and @current.shape.fingerprint_bits() == (old @current.shape).fingerprint_bits()
      and @current.shape.min_remainder_bits == old @current.shape.min_remainder_bits
  }

  claim every method except [table_for] { @is_fresh() or not (old self).is_fresh() }

  claim every method except [table_for, add, remove] {
    @has_changed_names == old @has_changed_names
  }

  // No method leaves a sound filter unsound, unless it fails.
  claim every method except [table_for] {
    if @is_faithful() {
      (old self).is_faithful() and (fails or @is_sound() or not (old self).is_sound())
    }
  }

// Every page that has been read so far was the one that had been saved.
pub spec fn Filter.is_faithful(self) -> Bool {
  @were_faithful
    and @current.is_faithful()
    and if @doubling is some(doubling) { doubling.larger.is_faithful() }
}

// It began empty and has never left memory, so it's faithful whatever a disk does.
spec fn Filter.is_fresh(self) -> Bool {
  @were_faithful
    and @current.is_fresh()
    and if @doubling is some(doubling) { doubling.larger.is_fresh() }
}

// The tables are sound, and the larger has nothing from a home that's yet to be moved.
pub spec fn Filter.is_sound(self) -> Bool {
  @current.is_sound()
    and if @doubling is some(Doubling { larger, moved_homes }) {
      larger.is_sound() and moved_homes <= @current.shape.homes() and every each: Fingerprint {
        @current.shape.home(each) < moved_homes or larger.stored(each) == 0
      }
    }
}

// The count that the filter holds for a name with this hash: what's in the larger table, and what
// the current one has yet to hand over.
pub spec fn Filter.stored(self, hash: u64) -> Int {
  fingerprint = @current.shape.fingerprint_of(hash)
  doubling = @doubling else return @current.stored(fingerprint)
  is_waiting = @current.shape.home(fingerprint) >= doubling.moved_homes
  doubling.larger.stored(fingerprint) + if is_waiting { @current.stored(fingerprint) } else { 0 }
}

// Each name with this fingerprint has `more` added to its count, and all others keep theirs.
pub spec fn Filter.has_gained(self, before: Filter, fingerprint: Int, more: Int) -> Bool {
  every hash: u64 {
    @stored(hash)
      == before.stored(hash)
        + if before.current.shape.fingerprint_of(hash) == fingerprint { more } else { 0 }
  }
}

pub spec fn Filter.has_counts_of(self, before: Filter) -> Bool {
  every hash: u64 { @stored(hash) == before.stored(hash) }
}

type Doubling { larger: Table, moved_homes: Size }

type Move = stay | double | refuse

// Everything about a filter that isn't in its pages.
pub data State {
  key: HashKey,
  shape: Shape,
  current: Summary,
  doubling: DoublingState? = none,
  rebuilds: Size = 0,
} where doubling is none or shape.remainder_bits > shape.min_remainder_bits

pub data DoublingState { larger: Summary, moved_homes: Size }

// The state has all that decides a name's fingerprint, and which table holds it.
pub spec fn Filter.has_state(self, state: State) -> Bool {
  state.key == @key
    and state.shape == @current.shape
    and state.doubling?.moved_homes == @moved_homes()
}

// The state of an empty filter, whose table has just the pages that its homes are in.
pub fn first_state(key: HashKey, first: Shape) -> State {
  page_count = slots.pages_for(first.homes(), first.remainder_bits)
  State { key, shape: first, current: Summary { page_count } }
}

// An empty filter that has no files.
fn in_memory(key: HashKey, first: Shape) -> Filter {
  claim result.is_fresh() and result.is_sound() and result.holds([])

  var current = Table(first, Totals {}, Pages(page_label(key, first)))
  current.cover(first.homes())
  Filter { key, current }
}

// An empty filter to take the place of the one with this state.
pub fn successor(state: State, first: Shape) -> Filter {
  claim result.is_fresh() and result.is_sound() and result.holds([])
  claim result.key == state.key and result.shape() == first

  Filter { ..in_memory(state.key, first), rebuilds: state.rebuilds + 1 }
}

// `open_pages` is given each table's shape and summary.
pub fn restore<E>(state: State, open_pages: fn(Shape, Summary) -> Pages fails E) -> Filter {
  claim if succeeds { result.has_state(state) and not result.has_changed_names }

  current = Table(state.shape, state.current.totals, open_pages(state.shape, state.current))
  var filter = Filter { key: state.key, current, rebuilds: state.rebuilds }
  if state.doubling is some(DoublingState { larger: saved, moved_homes }) {
    doubled = state.shape.doubled() else panic("a State only doubles with a bit to spare")
    larger = Table(doubled, saved.totals, open_pages(doubled, saved))
    filter.doubling = Doubling { larger, moved_homes }
  }

  filter
}

// Returns each table's pages, by their label.
pub fn into_pages(take filter: Filter) -> Map<u64, Pages> {
  Filter { key, current, doubling, .. } = take filter
  var tables: List<Table> = [current], by_label = Map<u64, Pages>()
  if take doubling is some(Doubling { larger, .. }) { tables.push(larger) }
  for each in take tables {
    label = page_label(key, each.shape)
    by_label[label] = quotient.into_pages(each)
  }

  by_label
}

pub fn Filter.state(self) -> State {
  claim @has_state(result)

  var state = State {
    key: @key,
    shape: @current.shape,
    current: @current.summary(),
    rebuilds: @rebuilds,
  }

  if @doubling is some(doubling) {
    state.doubling = DoublingState {
      larger: doubling.larger.summary(),
      moved_homes: doubling.moved_homes,
    }
  }

  state
}

pub data TableChanges { shape: Shape, pages: pages.Changes }

// Returns the changed pages of each table that's still in use.
pub fn Filter.changes(self) -> List<TableChanges> {
  claim result.size == 1 + Int(@doubling is not none)
  claim result.get(0) is some(first)
    and first.shape == @current.shape
    and @current.is_saved_by(first.pages)
  claim if @doubling is some(Doubling { larger, .. }) {
    result.get(1) is some(second)
      and second.shape == larger.shape
      and larger.is_saved_by(second.pages)
  }

  var tables: List<TableChanges> = [
    TableChanges { shape: @current.shape, pages: @current.changes() },
  ]
  if @doubling is some(doubling) {
    tables.push(TableChanges { shape: doubling.larger.shape, pages: doubling.larger.changes() })
  }

  tables
}

pub fn Filter.verify(self) {
  @current.verify()
  if @doubling is some(doubling) { doubling.larger.verify() }
}

// Reads every page, so that the filter needs its files no more.
pub fn Filter.load_all(edit self) {
  claim @has_counts_of(old self)

  @current.load_all()
  if edit @doubling is some(doubling) { doubling.larger.load_all() }
}

pub fn page_label(key: HashKey, its_shape: Shape) -> u64 {
  siphash.siphash(key, "\ntable {its_shape.address_bits}")  // No name has a line break.
}

// Says that the name will be used soon. It only affects speed.
pub fn Filter.prefetch(self, name: [u8]) {
  fingerprint = @fingerprint(name)
  @table_for(fingerprint).prefetch(fingerprint)
}

// Returns how often the name, or any other with its fingerprint, has been added and not removed.
pub fn Filter.count(edit self, name: [u8]) -> Size {
  claim @has_counts_of(old self)
  claim if succeeds and @is_faithful() and (old self).is_sound() { result == @stored(@hash(name)) }

  fingerprint = @fingerprint(name)
  @table_for(fingerprint).count(fingerprint)
}

// Returns the count of the name's plain form, or else its own. It may have been registered just as
// it's spelled, and then it mustn't be absent.
pub fn Filter.count_folded(edit self, name: [u8]) -> Size {
  claim @has_counts_of(old self)
  claim if succeeds and @is_faithful() and (old self).is_sound() {
    (result > 0) == (@stored(@hash(plain_form(name))) > 0 or @stored(@hash(name)) > 0)
  }

  plain = plain_form(name)
  count = @count(plain)
  if count > 0 or plain == name { count } else { @count(name) }
}

pub fn Filter.add(edit self, name: [u8]) {
  claim if succeeds and @is_faithful() and (old self).is_sound() {
    @has_gained(old self, @fingerprint(name), 1)
  }

  claim if succeeds { @has_changed_names }

  if @doubling is none {
    match next_move(@current.shape, @current.totals.used_slots) {
      :stay => {}
      :double => @begin_doubling()
      :refuse => fail Refusal.full
    }
  }

  @continue_doubling(homes_moved_per_add)
  fingerprint = @fingerprint(name)
  @table_for(fingerprint).add(fingerprint, 1)
  @has_changed_names = true
}

// Returns false if the name is certainly absent.
pub fn Filter.remove(edit self, name: [u8]) -> Bool {
  claim if succeeds and @is_faithful() and (old self).is_sound() {
    result == ((old self).stored(@hash(name)) > 0)
      and @has_gained(old self, @fingerprint(name), -Int(result))
  }

  claim if succeeds { @has_changed_names == (result or old @has_changed_names) }

  fingerprint = @fingerprint(name)
  is_removed = @table_for(fingerprint).remove(fingerprint)
  if is_removed { @has_changed_names = true }
  is_removed
}

// What to do before an add, when no doubling is under way.
fn next_move(current: Shape, used_slots: Size) -> Move {
  // A name is only turned away by a table that's 95% full and has no bit to spare.
  claim (result == :refuse)
    == (current.remainder_bits == current.min_remainder_bits
      and 20 * (used_slots + 1) > 19 * current.homes())
  claim (result == :double)
    == (current.remainder_bits > current.min_remainder_bits
      and 4 * used_slots >= 3 * current.homes())

  if used_slots < current.capacity() { return :stay }
  if current.doubled() is not none { return :double }
  if used_slots < current.slot_limit() { :stay } else { :refuse }
}

// Does nothing if a doubling is already under way.
pub fn Filter.begin_doubling(edit self) {
  claim fails
    == (old @doubling is none
      and @current.shape.remainder_bits == @current.shape.min_remainder_bits)
  claim if succeeds { @doubling is not none }
  claim @has_counts_of(old self)

  if @doubling is not none { return }
  doubled = @current.shape.doubled() else fail Refusal.too_few_bits
  larger = Table(doubled, Totals {}, Pages(page_label(@key, doubled)))
  @doubling = Doubling { larger, moved_homes: 0 }
}

// Moves up to `homes` more homes, if a doubling is under way, and ends it after the last.
pub fn Filter.continue_doubling(edit self, homes: Size) {
  // Each step starts where the last one stopped, and the old table is kept until the last home.
  claim if succeeds and (old self).moved_homes() is some(from) {
    end = @moved_homes() else (old self).shape().homes()
    end == min(from + homes, (old self).shape().homes())
      and Table.hand_over(from: from, end: end) returned _
  }

  claim if succeeds and @is_faithful() and (old self).is_sound() { @has_counts_of(old self) }

  edit doubling = @doubling else return
  end = min(doubling.moved_homes + homes, @current.shape.homes())
  doubling.larger.cover(2 * end)
  @current.hand_over(doubling.moved_homes, end, edit doubling.larger)
  doubling.moved_homes = end
  prove every hash: u64 {
    fingerprint = @current.shape.fingerprint_of(hash)
    doubling.larger.shape.fingerprint_of(hash) == fingerprint
      and @current.shape.home(fingerprint) < @current.shape.homes()
  } by {
    shape.every_name_has_a_home(@current.shape, hash)
  }

  if end == @current.shape.homes() and @doubling.take() is some(done) {
    @were_faithful = proof_only(@were_faithful and @current.is_faithful())
    @current = take done.larger
  }
}

// The shape of the table that's in use, or that's being emptied during a doubling.
pub fn Filter.shape(self) -> Shape { @current.shape }

// How many homes the doubling has moved, or none if there isn't one under way.
pub fn Filter.moved_homes(self) -> Size? { @doubling?.moved_homes }

pub fn Filter.totals(self) -> Totals {
  @current.totals.plus(@doubling?.larger.totals else Totals {})
}

pub fn Filter.error_rate(self) -> F64 { @current.shape.error_rate(@totals().fingerprints) }

fn Filter.hash(self, name: [u8]) -> u64 { siphash.siphash(@key, name) }

fn Filter.fingerprint(self, name: [u8]) -> Fingerprint {
  @current.shape.fingerprint_of(@hash(name))
}

fn Filter.table_for(self, fingerprint: Fingerprint) -> edit Table {
  if edit @doubling is some(doubling) and @current.shape.home(fingerprint) < doubling.moved_homes {
    doubling.larger
  } else {
    @current
  }
}
