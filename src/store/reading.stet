// The ways to read the filter in a folder, none of which changes it.
//
// Each shares the folder's lock while it finds the latest version. `verify` and `snapshot` hold it
// until they've read every page, but a Reader lets go before its lookups, unless they meet damage.
import io
import ../filter { Filter }
import ../layout { Head, Serial, head_file, journal_file }
import ../pages { Damaged }
import ../sealed { Stamp }
import ./locks { turn_to_read }
import ./versions

// Reads a filter any number of times, and keeps each page that it has loaded until a change comes
// near it.
pub type Reader { path: Path, last: View? = none }

// The stamps are those of the head and the journal. Every change gives one of them a new stamp, and
// so does replacing the folder, after which the files that the filter has open aren't its own.
type View { stamps: (Stamp?, Stamp?), head: Head, filter: Filter }

// Fails at once if there's no filter to read.
pub fn Reader.new(path: Path) -> Reader {
  var reader = Reader { path }
  reader.catch_up()
  reader
}

// The serial of the last change that had one, as of the latest `read`.
pub fn Reader.last_serial(self) -> Serial? { @last?.head.last_serial }

// Passes `look` the filter as it was at this call's turn. Changes may go on meanwhile, since no
// page is used unless it belongs with the head from that turn.
//
// So what seems to be damage may be a later change, or a table that a good copy has replaced. To
// find out, this opens the files anew, and calls `look` again with the lock held.
pub fn Reader.read<T: Owned, E>(edit self, look: fn(edit Filter) -> T fails E | Damaged) -> T {
  @catch_up()
  look(edit @filter()) catch Damaged(_) {
    (folder, _lock) = turn_to_read(@path)
    @refresh(folder)
    look(edit @filter())
  }
}

fn Reader.catch_up(edit self) {
  (folder, _lock) = turn_to_read(@path)
  if @last?.stamps != stamps_in(folder) { @refresh(folder) }
}

// Opens the latest files. If others were open, it keeps their pages that are still good.
fn Reader.refresh(edit self, folder: io.Folder) {
  stamps = stamps_in(folder)
  latest = versions.latest(folder)
  earlier = if @last.take() is some(stale) { take stale.filter } else { none }
  @last = View { stamps, head: latest.head(), filter: latest.open(folder, earlier) }
}

fn Reader.filter(self) -> edit Filter {
  edit view = @last else panic("it's only used once it has been opened")
  view.filter
}

fn stamps_in(folder: io.Folder) -> (Stamp?, Stamp?) {
  (sealed.stamp(folder, head_file), sealed.stamp(folder, journal_file))
}

// Checks every page, while changes wait.
pub fn verify(path: Path) {
  (folder, _lock) = turn_to_read(path)
  versions.latest(folder).open(folder).verify()
}

// Returns a copy of the filter in memory. Nothing that's done to it is saved, or holds anyone up.
pub fn snapshot(path: Path) -> Filter {
  (folder, _lock) = turn_to_read(path)
  var opened = versions.latest(folder).open(folder)
  opened.load_all()
  opened
}

// Opens no table, so it works even if one is damaged or missing.
pub fn latest_head(path: Path) -> Head {
  (folder, _lock) = turn_to_read(path)
  versions.latest(folder).head()
}
