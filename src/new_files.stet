// Makes files in the folder of a filter that already exists. Each has the head's permissions before
// anything is written to it, whatever the umask.
import file_details
import io
import ./layout { head_file, unfinished_file }

// A user who isn't in the head's group may only be able to make a file that's less open.
pub type Narrowed {}

pub Narrowed is Shown {
  fn text(self) -> LogLine { "this user can't give a new file the head's permissions" }
}

// Fails if the name is taken.
pub fn create(folder: io.Folder, name: Str) -> io.File {
  wanted = mode_of(folder.open(head_file))
  file = folder.create_new(name, replacing: head_file)
  remove_on_failure(folder, name, () => if mode_of(file) != wanted { fail Narrowed {} })
  file
}

fn mode_of(file: io.File) -> Int { file_details.metadata_of(file).mode & 0o777 }

// Replaces any file that has the name, whole or not at all. This needs the folder's lock, unshared.
pub fn save(folder: io.Folder, name: Str, contents: [u8]) {
  // The file is whole and durable before it has the name, and then the name is made durable.
  claim before io.Folder.rename(_, _, _, _, _) {
    io.File.add(data: contents) returned _
      and after io.File.add(_, _) returned _ { io.File.sync returned _ }
  }

  claim if succeeds {
    io.Folder.rename(to: name) returned _
      and after io.Folder.rename(_, _, _, _, _) returned _ { io.Folder.sync returned _ }
  }

  folder.remove(unfinished_file, durable: false)
  file = create(folder, unfinished_file)
  remove_on_failure(folder, unfinished_file, () => {
    file.add(contents)
    file.sync()
    folder.rename(unfinished_file, name, durable: false)
  })

  folder.sync()
}

fn remove_on_failure<E>(folder: io.Folder, name: Str, work: fn() fails E) {
  work() catch failure {
    folder.remove(name) catch _ {}  // The next change tries again.
    fail failure
  }
}
