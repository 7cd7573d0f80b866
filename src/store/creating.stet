// Makes an empty filter. It exists once its head does, and anything before that can be done again.
import file_trees
import io
import ../filter { HashKey }
import ../layout { Head, head_file, table_file, turnstile_file }
import ../pages
import ../sealed
import ../shape { Shape }
import ./locks { FolderSwapped, is_at }

pub type NotEmpty {}

pub fn create(path: Path, key: HashKey, first: Shape) {
  folder = io.Folder.open_or_create(path)
  _lock = folder.lock()
  if not is_at(folder, path) { fail FolderSwapped {} }
  if not folder.list().all(entry => is_left_by_create(folder, entry)) { fail NotEmpty {} }

  _ = folder.open_to_write(turnstile_file)
  var state = filter.first_state(key, first)
  label = filter.page_label(key, first)
  folder.save_with(table_file(first), add => {
    for number in 0..state.current.page_count {
      page = pages.empty_image(label, number).bytes
      pages.add_to_digest(edit state.current.group_digests, number, pages.checksum_in(page))
      add(page)
    }
  })

  state.current.digest = pages.digest(state.current.group_digests)
  folder.save(head_file, sealed.encode(Head { state }))
}

// Whether an interrupted `create` could have left this. A name alone doesn't show that, since a
// filter that has lost its head has the same files.
pub fn is_left_by_create(folder: io.Folder, entry: io.Entry) -> Bool {
  if file_trees.is_unfinished(entry.name) { return true }
  if entry.stat.kind != :file { return false }
  if entry.name == turnstile_file { return entry.stat.size == 0 }
  layout.is_table_file(entry.name) and pages.are_all_empty(folder.open(entry.name))
}
