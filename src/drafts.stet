// The file that a rebuild writes its table to, while other commands go on using the old one.
//
// The rebuild keeps its draft locked, so one that isn't locked has been abandoned.
import io
import ./layout
import ./new_files
import ./pages { Image }

// How many pages are gathered into one write.
const pages_per_write = 256

pub type Draft { pub readonly name: Text, file: io.File }

// This needs the folder's lock, or a change could delete the draft before it's locked.
pub fn create(folder: io.Folder) -> Draft {
  name = layout.draft_file(Random.bytes(layout.draft_id_bytes))
  file = new_files.create(folder, name)
  file.lock()
  Draft { name, file }
}

pub fn is_abandoned(folder: io.Folder, name: Str) -> Bool {
  if not layout.is_draft_file(name) { return false }

  // A rebuild that fails deletes its own draft, without waiting for a turn.
  file = folder.open(name) catch io.Error { reason: :missing, .. } { return false }
  file.lock(wait: 0s, shared: true) catch io.Error { reason: :busy, .. } { return false }
  true
}

// Writes all the pages of a table, and makes them and the draft's name durable.
pub fn Draft.fill(self, folder: io.Folder, images: [Image]) {
  claim if succeeds { io.File.sync returned _ and io.Folder.sync returned _ }
  claim before io.File.add(_, _) { io.File.sync never called }

  for chunk in images.chunks(pages_per_write) {
    var gathered = List<u8>()
    for image in chunk { gathered.extend(image.bytes) }
    @file.add(gathered)
  }

  @file.sync()
  folder.sync()
}

// It isn't if someone has deleted it, or has put another file under its name.
pub fn Draft.is_in(self, folder: io.Folder) -> Bool {
  folder.stat(@name) is some(found) and found.is_same_file(@file.stat())
}
