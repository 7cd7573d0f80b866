// How commands take turns with a filter's folder. Those that read share its lock, and a change has
// it alone.
//
// The lock is on the folder and not on its path, so whoever has it may put another folder there.
import io
import ../layout { head_file, turnstile_file }

// The folder that a change has locked is no longer at its path.
pub data FolderSwapped {}

// Locks whichever folder is at the path once any wait is over.
pub fn turn_to_read(path: Path) -> (io.Folder, io.Lock) {
  loop {
    folder = io.Folder.open_to_read(path)

    // Looking the path up twice for every batch would slow a `check` down.
    lock = take_turn(folder, shared: true, wait: 0s) catch io.Error { reason: :busy, .. } {
      waited_for = take_turn(folder, shared: true)
      if not is_at(folder, path) { continue }
      waited_for
    }

    return (folder, lock)
  }
}

// Whether the path leads to this folder now, through any links.
pub fn is_at(folder: io.Folder, path: Path) -> Bool {
  folder.stat() is some(opened) and io.stat(path) is some(found) and found.is_same_file(opened)
}

// A lock's waiters aren't served in order, so `grow` could take it back after every step, or
// overlapping readers could keep a writer out for good. With a turnstile, nobody gets past a
// command that's already waiting there.
pub fn take_turn(folder: io.Folder, shared: Bool, wait: Duration = forever) -> io.Lock {
  turnstile = open_turnstile(folder) else return folder.lock(wait, shared)
  turnstile.lock(wait, shared)
  lock = folder.lock(wait, shared)
  turnstile.unlock()
  lock
}

// If the turnstile is lost, the head stands in for it until a change puts it back.
fn open_turnstile(folder: io.Folder) -> io.File? {
  folder.open(turnstile_file) catch io.Error { reason: :missing, .. } {
    if folder.stat(head_file)?.kind != :file { return none }
    folder.open(head_file)
  }
}
