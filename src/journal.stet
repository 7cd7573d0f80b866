// The redo journal, which makes a change to many pages happen whole or not at all.
//
// A change is made at the moment that its journal is saved. The pages are then written in place,
// and the journal is removed. Until then, readers take those pages from the journal, and the next
// writer writes them again. Saving, reading or replaying a journal needs the folder's lock.
//
// A rebuild's journal has no pages. It names a draft, which is renamed to be the table. It needs
// none of the old tables, so it can take the place of a journal that hasn't been replayed.
import bytes { Bytes }
import file_trees
import io
import ./drafts
import ./filter { TableChanges }
import ./layout { Head, head_file, journal_file, table_file, turnstile_file, unfinished_file }
import ./new_files
import ./pages { Damaged, Image, page_bytes }
import ./sealed

// How many bytes of neighboring pages are gathered into one write.
const write_bytes = 1 << 20

pub data Journal {
  head: Head,
  tables: List<TableChanges>,   // every table that the head uses, even one that has no changes
  previous_head: Head? = none,  // none in a journal that an earlier build wrote
  draft: Text? = none,          // the file that a rebuild wrote the head's table to
}

Journal is Bytes { is_saved = true }

// The journal is in place but couldn't be synced, so the change may or may not last.
pub type Unconfirmed { pub cause: io.Error }

// Returns the change that an earlier run left in the journal, if any.
pub fn pending(folder: io.Folder) -> Journal? {
  claim if succeeds and result is not none { io.Folder.sync returned _ }

  journal = try sealed.read<Journal>(folder, journal_file)
  if not (sealed.read<Head>(folder, head_file) is some(head) and journal.belongs_with(head)) {
    fail Damaged { file: folder.name_of(journal_file), problem: "it doesn't belong with the head" }
  }

  // That run may have been killed before the journal's name was durable. Nobody may act on the
  // change, or even report it, while a power cut could still undo it.
  folder.sync()
  journal
}

// It was saved beside `head`, or is the change that made it. Any other came from a backup or from
// another filter, and replaying it would lose names.
fn Journal.belongs_with(self, head: Head) -> Bool { @head == head or @follows(head) }

fn Journal.follows(self, head: Head) -> Bool {
  if @previous_head is some(previous) { return previous == head }

  // An earlier build's journal has only these to go by, though copies of a filter may share them.
  @head.state.key == head.state.key and @head.generation == head.generation + 1
}

// The name of a rebuild's draft, until that has been renamed.
pub fn Journal.waiting_draft(self, folder: io.Folder) -> Text? {
  name = try @draft
  if folder.exists(name) { name } else { none }
}

// Makes a change. Its journal replaces any that's pending, so only a rebuild may leave one there.
pub fn commit(folder: io.Folder, journal: Journal) {
  // No page is touched, and no success is reported, until the journal is durable.
  claim before apply(_, _) { new_files.save(name: journal_file) returned _ }
  claim if succeeds { new_files.save(name: journal_file) returned _ }

  earlier = sealed.stamp(folder, journal_file)
  new_files.save(folder, journal_file, sealed.encode(journal)) catch io.Error(cause) {
    may_be_in_place = (sealed.stamp(folder, journal_file) != earlier) catch _ { true }
    if may_be_in_place { fail Unconfirmed { cause } }
    fail cause
  }

  // The change is safe by now. Reporting a failure would invite the caller to repeat it, and a
  // repeated removal can hide another name.
  apply(folder, journal) catch e {
    Log.line("name-filter: the change is saved, but is still in the journal: {e}")
  }
}

pub fn recover(folder: io.Folder) {
  claim if succeeds { pending returned none or apply returned _ }

  if pending(folder) is some(journal) { apply(folder, journal) }
}

// This can be cut short and repeated any number of times.
fn apply(folder: io.Folder, journal: Journal) {
  // Neither the journal nor an old table is removed until the new head is durable.
  claim before io.Folder.remove(_, name, _) {
    name == unfinished_file or io.Folder.save(path: head_file, durable: true) returned _
  }

  claim before io.Folder.save(_, _, _, _, _) { write_table never failed }

  // The old table is only replaced durably, and the head waits for that.
  claim before io.Folder.save(_, _, _, _, _) {
    last Journal.waiting_draft returned none or io.Folder.rename(durable: true) returned _
  }

  if journal.waiting_draft(folder) is some(draft) {
    folder.rename(draft, table_file(journal.head.state.shape))
  }

  for changed in journal.tables {
    if not changed.pages.images.is_empty() { write_table(folder, changed) }
  }

  folder.save(head_file, sealed.encode(journal.head))
  if not folder.exists(turnstile_file) { new_files.save(folder, turnstile_file, []) }

  in_use = journal.tables.map(each => table_file(each.shape))
  for name in folder.list_names() {
    is_old_table = layout.is_table_file(name) and not in_use.has(name)
    if is_old_table or is_left_by_earlier_build(name) or drafts.is_abandoned(folder, name) {
      folder.remove(name)
    }
  }

  // If a power cut brings the journal back, it's still the latest, since the next one replaces it.
  folder.remove(journal_file, durable: false)
}

// An earlier build leaves this if it's killed as it saves a journal. It may hold the secret key,
// and be more open than the head.
fn is_left_by_earlier_build(name: Str) -> Bool {
  name.starts_with(".{journal_file}.") and file_trees.is_unfinished(name)
}

fn write_table(folder: io.Folder, changed: TableChanges) {
  claim if succeeds {
    after io.File.write_at(_, _, _) returned _ { io.File.sync returned _ }
  }

  (name, kept_pages) = (table_file(changed.shape), changed.pages.kept_pages)
  if kept_pages == 0 { new_files.save(folder, name, []) }
  file = folder.open_to_write(name, create: false)

  // After a failed sync, pages that were added to a file can stay lost until they're cut off.
  if file.size() > kept_pages * page_bytes { file.resize(kept_pages * page_bytes) }

  write_images(file, changed.pages.images)
  file.sync()
}

fn write_images(file: io.File, images: [Image]) {
  var gathered = List<u8>()
  for position, image in images {
    gathered.extend(image.bytes)
    if images.get(position + 1)?.number != image.number + 1 or gathered.size >= write_bytes {
      file.write_at((image.number + 1) * page_bytes - gathered.size, gathered)
      gathered.clear()
    }
  }
}
