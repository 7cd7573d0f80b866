// Creates, reads and changes the filter in a folder. Readers share the folder's lock, and a writer
// has it alone.
import io
import ./drafts { Draft }
import ./filter { Filter, State, TableChanges }
import ./journal { Journal, Unconfirmed }
import ./layout { Head, Revision, Serial, head_file, journal_file }
import ./pages { Damaged }
import ./sealed { Stamp }
import ./store/heads
import ./store/locks { FolderSwapped, is_at, take_turn, turn_to_read }
import ./store/versions { Version }

pub type Problem = old_serial(last: Serial) | wrong_revision(current: Revision) | files_replaced

// Reads a filter any number of times, and keeps each page that it has loaded until a change comes
// near it.
pub type Reader { path: Path, last: View? = none }

// The stamps are those of the head and the journal. Every change gives one of them a new stamp, and
// so does replacing the folder, after which the files that the filter has open aren't its own.
type View { stamps: (Stamp?, Stamp?), head: Head, filter: Filter }

// Fails at once if there's no filter to read.
pub fn Reader.new(path: Path) -> Reader {
  var reader = Reader { path }
  reader.catch_up()
  reader
}

// The serial of the last change that had one, as of the latest `read`.
pub fn Reader.last_serial(self) -> Serial? { @last?.head.last_serial }

// Passes `look` the filter as it was at this call's turn. Changes may go on meanwhile, since no
// page is used unless it belongs with the head from that turn.
//
// So what seems to be damage may be a later change, or a table that a good copy has replaced. To
// find out, this opens the files anew, and calls `look` again with the lock held.
pub fn Reader.read<T: Owned, E>(edit self, look: fn(edit Filter) -> T fails E | Damaged) -> T {
  @catch_up()
  look(edit @filter()) catch Damaged(_) {
    (folder, _lock) = turn_to_read(@path)
    @refresh(folder)
    look(edit @filter())
  }
}

fn Reader.catch_up(edit self) {
  (folder, _lock) = turn_to_read(@path)
  if @last?.stamps != stamps_in(folder) { @refresh(folder) }
}

// Opens the latest files. If others were open, it keeps their pages that are still good.
fn Reader.refresh(edit self, folder: io.Folder) {
  stamps = stamps_in(folder)
  latest = versions.latest(folder)
  earlier = if @last.take() is some(stale) { take stale.filter } else { none }
  @last = View { stamps, head: latest.head(), filter: latest.open(folder, earlier) }
}

fn Reader.filter(self) -> edit Filter {
  edit view = @last else panic("it's only used once it has been opened")
  view.filter
}

fn stamps_in(folder: io.Folder) -> (Stamp?, Stamp?) {
  (sealed.stamp(folder, head_file), sealed.stamp(folder, journal_file))
}

// Checks every page, while changes wait.
pub fn verify(path: Path) {
  (folder, _lock) = turn_to_read(path)
  versions.latest(folder).open(folder).verify()
}

// Returns a copy of the filter in memory. Nothing that's done to it is saved, or holds anyone up.
pub fn snapshot(path: Path) -> Filter {
  (folder, _lock) = turn_to_read(path)
  var opened = versions.latest(folder).open(folder)
  opened.load_all()
  opened
}

// Opens no table, so it works even if one is damaged or missing.
pub fn latest_head(path: Path) -> Head {
  (folder, _lock) = turn_to_read(path)
  versions.latest(folder).head()
}

// Changes a filter any number of times, for as long as its folder stays at the path.
pub type Writer { path: Path, folder: io.Folder }

pub fn Writer.new(path: Path) -> Writer { Writer { path, folder: io.Folder.open_to_edit(path) } }

// Whoever had the lock may have put another folder at the path. A change to ours would be lost.
fn Writer.lock(self, shared: Bool) -> io.Lock {
  claim before is_at(_, _) { take_turn(shared: shared) returned _ }
  claim if succeeds { last is_at returned true }

  lock = take_turn(@folder, shared)
  if not is_at(@folder, @path) { fail FolderSwapped {} }
  lock
}

// Saves all that `work` does to the filter, or none of it if `work` fails.
pub fn Writer.change<E>(self, serial: Serial?, work: fn(edit Filter) fails E) {
  // Even a replay waits until the folder is locked and found at its path.
  claim before journal.recover(_) { Writer.lock(shared: false) returned _ }

  // A new journal never replaces one that has yet to be replayed.
  claim before save(_, _, _, _) { journal.recover returned _ }
  claim if succeeds { save returned _ }

  _lock = @lock(shared: false)
  heads.check_present(@folder)
  journal.recover(@folder)

  before = heads.read(@folder)
  last_serial = serial_after(before.last_serial, serial)
  var opened = Version.written(before).open(@folder)
  work(edit opened)
  save(@folder, opened, before, last_serial)
}

fn save(folder: io.Folder, opened: Filter, previous_head: Head, last_serial: Serial?) {
  // The journal gets all of the filter's changes.
  claim before journal.commit(_, given) {
    last Filter.changes returned tables and given.tables == tables
  }

  claim if succeeds { journal.commit returned _ }

  // No change both adds and removes names, so their number shows whether it did either.
  state = opened.state()
  revision = previous_head.revision + Int(state.names() != previous_head.state.names())
  head = Head { state, generation: previous_head.generation + 1, last_serial, revision }
  journal.commit(folder, Journal { head, tables: opened.changes(), previous_head })
}

// Puts the filter that `build` makes in place of the one whose state it's given, and opens none of
// that one's tables. Other commands go on until the new table is on the disk.
pub fn Writer.rebuild<E>(
  self,
  revision: Revision,
  serial: Serial?,
  build: fn(State) -> Filter fails E,
) {
  // No journal names a draft that isn't whole and durable.
  claim before journal.commit(_, given) {
    Draft.fill returned _ and given.head.revision == revision + 1
  }

  // The switch checks these again. This only saves building a table that would be refused.
  at_first = @latest_head()
  check_revision(at_first, revision)
  _ = serial_after(at_first.last_serial, serial)

  built = build(at_first.state)
  state = built.state()
  [whole] = built.changes() else panic("a rebuild's table has no need to double")
  draft = @begin_draft()
  {
    draft.fill(@folder, whole.pages.images)
    @switch_to(draft, state, revision, serial)
  } catch failure {
    // An unconfirmed journal may last, and then it needs its draft.
    if failure is not Unconfirmed(_) {
      @folder.remove(draft.name) catch _ {}
    }

    fail failure
  }
}

fn Writer.latest_head(self) -> Head {
  _lock = @lock(shared: true)
  versions.latest(@folder).head()
}

fn Writer.begin_draft(self) -> Draft {
  _lock = @lock(shared: true)
  drafts.create(@folder)
}

fn Writer.switch_to(self, draft: Draft, state: State, revision: Revision, serial: Serial?) {
  // What's replaced has the given revision, even counting a change that was still in its journal.
  claim before versions.latest(_) { Writer.lock(shared: false) returned _ }

  claim before journal.commit(_, given) {
    last versions.latest returned replaced
      and replaced.head().revision == revision
      and given.head.revision == revision + 1
      and given.head.state.key == replaced.head().state.key
      and given.head.last_serial == (serial else replaced.head().last_serial)
  }

  // A pending journal may need a table that's lost. So it isn't replayed, and the rebuild's takes
  // its place, beside the same head.
  claim never uses journal.recover
  claim before journal.commit(_, given) {
    last heads.read returned in_file and given.previous_head == in_file
  }

  claim if succeeds { journal.commit returned _ }

  _lock = @lock(shared: false)
  before = versions.latest(@folder).head()
  check_revision(before, revision)
  last_serial = serial_after(before.last_serial, serial)
  if before.state.key != state.key or not draft.is_in(@folder) { fail Problem.files_replaced }

  head = Head { state, generation: before.generation + 1, last_serial, revision: revision + 1 }
  unchanged = pages.Changes { kept_pages: state.current.page_count, images: [] }
  journal.commit(@folder, Journal {
    head,
    tables: [TableChanges { shape: state.shape, pages: unchanged }],
    previous_head: heads.read(@folder),
    draft: draft.name,
  })
}

fn check_revision(head: Head, given: Revision) {
  if head.revision != given { fail Problem.wrong_revision(head.revision) }
}

// Returns the last serial once a change has been made, or fails if the change may be a repeat.
fn serial_after(last: Serial?, given: Serial?) -> Serial? {
  claim fails == (last is some(used) and given is some(serial) and serial <= used)

  // A serial is never forgotten, even by a change that has none.
  claim if succeeds {
    every seen in [last, given] {
      if seen is some(serial) { result is some(kept) and kept >= serial }
    }
  }

  if last is some(used) and given is some(serial) and serial <= used {
    fail Problem.old_serial(used)
  }

  given else last
}
