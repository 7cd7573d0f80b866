// Changes the filter in a folder. Each change has the folder's lock alone, and saves one journal.
import io
import ../drafts { Draft }
import ../filter { Filter, State, TableChanges }
import ../journal { Journal, Unconfirmed }
import ../layout { Head, Revision, Serial }
import ../pages
import ./heads
import ./locks { FolderSwapped, is_at, take_turn }
import ./versions { Version }

part rebuilding

pub type Problem = old_serial(last: Serial) | wrong_revision(current: Revision) | files_replaced

// Changes a filter any number of times, for as long as its folder stays at the path.
pub type Writer { path: Path, folder: io.Folder }

pub fn Writer.new(path: Path) -> Writer { Writer { path, folder: io.Folder.open_to_edit(path) } }

// Whoever had the lock may have put another folder at the path. A change to ours would be lost.
fn Writer.lock(self, shared: Bool) -> io.Lock {
  claim before is_at(_, _) { take_turn(shared: shared) returned _ }
  claim if succeeds { last is_at returned true }

  lock = take_turn(@folder, shared)
  if not is_at(@folder, @path) { fail FolderSwapped {} }
  lock
}

// Saves all that `work` does to the filter, or none of it if `work` fails, and returns its result.
pub fn Writer.change<T: Owned, E>(self, serial: Serial?, work: fn(edit Filter) -> T fails E) -> T {
  // Even a replay waits until the folder is locked and found at its path.
  claim before journal.recover(_) { Writer.lock(shared: false) returned _ }

  // A new journal never replaces one that has yet to be replayed.
  claim before save(_, _, _, _) { journal.recover returned _ }
  claim if succeeds { save returned _ }

  _lock = @lock(shared: false)
  heads.check_present(@folder)
  journal.recover(@folder)

  before = heads.read(@folder)
  last_serial = serial_after(before.last_serial, serial)
  var opened = Version.written(before).open(@folder)
  outcome = work(edit opened)
  save(@folder, opened, before, last_serial)
  outcome
}

fn save(folder: io.Folder, opened: Filter, previous_head: Head, last_serial: Serial?) {
  // The journal gets all of the filter's changes.
  claim before journal.commit(_, given) {
    last Filter.changes returned tables and given.tables == tables
  }

  claim if succeeds { journal.commit returned _ }

  state = opened.state()
  revision = previous_head.revision + Int(opened.has_changed_names)
  head = Head { state, generation: previous_head.generation + 1, last_serial, revision }
  journal.commit(folder, Journal { head, tables: opened.changes(), previous_head })
}

// Returns the last serial once a change has been made, or fails if the change may be a repeat.
fn serial_after(last: Serial?, given: Serial?) -> Serial? {
  claim fails == (last is some(used) and given is some(serial) and serial <= used)

  // A serial is never forgotten, even by a change that has none.
  claim if succeeds {
    every seen in [last, given] {
      if seen is some(serial) { result is some(kept) and kept >= serial }
    }
  }

  if last is some(used) and given is some(serial) and serial <= used {
    fail Problem.old_serial(used)
  }

  given else last
}
