// Reads a filter's head, and tells a filter that has lost its head from a folder with no filter.
import io
import ../layout { Head, head_file, turnstile_file }
import ../pages { Damaged }
import ../sealed
import ./creating { is_left_by_create }

pub type Problem = no_filter | no_head

// Returns the head that's in its file. A pending journal may have a later one.
pub fn read(folder: io.Folder) -> Head {
  sealed.read<Head>(folder, head_file) else fail Problem.no_head
}

// Fails if the folder has no filter, or one that has lost its head.
pub fn check_present(folder: io.Folder) {
  has_head = folder.stat(head_file)?.kind == :file
  is_filter = if has_head { is_head_ours(folder) } else { has_remains_of_filter(folder) }
  if not is_filter { fail Problem.no_filter }
  if not has_head { fail Problem.no_head }
}

// A file called head may be anyone's, unless it's sound or has another of a filter's files beside
// it. The turnstile is tried first, since it's nearly always there, and saves listing the folder.
fn is_head_ours(folder: io.Folder) -> Bool {
  folder.exists(turnstile_file) or has_table(folder.list()) or is_head_sound(folder)
}

fn is_head_sound(folder: io.Folder) -> Bool {
  _ = read(folder) catch Damaged(_) { return false }
  true
}

// A table shows that there was a filter, unless an interrupted `create` could have left all this.
fn has_remains_of_filter(folder: io.Folder) -> Bool {
  entries = folder.list()
  has_table(entries) and not entries.all(entry => is_left_by_create(folder, entry))
}

fn has_table(entries: [io.Entry]) -> Bool {
  entries.any(entry => entry.stat.kind == :file and layout.is_table_file(entry.name))
}
