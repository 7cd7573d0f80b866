// These tests call the modules in store/ together, on a fake disk.
import codec
import io
import system { FakeDisk }
import ./filter { Filter }
import ./journal { Journal }
import ./layout { Head, head_file }
import ./pages
import ./sealed
import ./shape
import ./store/creating { create }
import ./store/heads
import ./store/reading { Reader, latest_head, snapshot }
import ./store/versions { Version }
import ./store/writing { Writer }

with Fs, Disk, FileInfo, FileControl = FakeDisk.new()

// Makes a filter in the folder f. Its slots are so wide that a page has just a few hundred.
fn create_for(capacity: Int) {
  create("f", [7; 16], shape.smallest_for(capacity, 56, 1) else panic("it fits"))
}

fn add_numbers(edit opened: Filter, from: Int, end: Int) {
  for number in from..end { opened.add("{number}") }
}

// Leaves a change as its writer would, if it were killed just after saving the journal.
fn leave_pending(from: Int, end: Int) {
  folder = io.Folder.open_to_edit("f")
  before = heads.read(folder)
  var opened = Version.written(before).open(folder)
  add_numbers(edit opened, from, end)
  head = Head { state: opened.state(), generation: before.generation + 1 }
  pending = Journal { head, tables: opened.changes(), previous_head: before }
  folder.save(layout.journal_file, sealed.encode(pending))
}

fn bytes_read() -> Int {
  Fs.read.calls.sum(call => if call.result is some(:ok(data)) { data.size } else { 0 })
    + Disk.read_at.calls.sum(call => if call.result is some(:ok(size)) { size } else { 0 })
    + Disk.read_at_yielding.calls.sum(call => if call.result is some(:ok(size)) { size } else { 0 })
}

fn Reader.count(edit self, name: Str) -> Size { @read((edit opened) => opened.count(name)) }

test "a reader reads a pending journal once, however many lookups it makes" {
  create_for(1)
  leave_pending(0, 5000)
  (journal_size, before) = (io.read("f/journal").size, bytes_read())
  var reader = Reader("f")
  for number in 0..20 { expect reader.count("{number}") == 1 }
  expect journal_size <= bytes_read() - before < 2 * journal_size
}

type Names = Int where 0 <= it <= 3000

test "whatever the files hold, asking again reads just a few bytes until there's a change" (
  saved: Names,
  is_doubling: Bool,
  pending: Names?,
) {
  create_for(1)
  Writer("f").change(none, (edit opened) => {
    add_numbers(edit opened, 0, saved)
    if is_doubling {
      opened.begin_doubling()
      opened.continue_doubling(1)
    }
  })

  if pending is some(more) { leave_pending(saved, saved + more) }
  var reader = Reader("f")
  count = reader.count("0")
  expect count == Int(saved + (pending else 0) > 0)

  before = bytes_read()
  expect reader.count("0") == count
  expect bytes_read() - before <= 32
}

test "after an add of one name, a reader reads little of the table again" {
  create_for(100_000)
  var reader = Reader("f")
  reader.read((edit opened) => opened.load_all())
  Writer("f").change(none, (edit opened) => opened.add("a"))

  before = bytes_read()
  reader.read((edit opened) => opened.load_all())
  expect bytes_read() - before < Fs.files["f/table-18"].size / 10
  expect reader.count("a") == 1
}

// Like `cp from/* to`, this writes into the files that are there.
fn copy_files(from: Path, to: Path) {
  io.make_folders(to)
  for name in io.list_names(from) {
    file = io.open_to_write("{to}/{name}")
    file.resize(0)
    file.write_at(0, io.read("{from}/{name}"))
  }
}

test "a reader follows a copy that takes the folder's place" {
  create_for(1)
  Writer("f").change(none, (edit opened) => opened.add("a"))
  var reader = Reader("f")
  io.rename("f", "old")
  copy_files("old", "f")
  Writer("old").change(none, (edit opened) => _ = opened.remove("a"))
  expect reader.count("a") == 1
}

test "a snapshot holds no lock, and stays as it was while the filter changes" {
  create_for(3000)
  Writer("f").change(none, (edit opened) => {
    add_numbers(edit opened, 0, 2000)
    opened.begin_doubling()
    opened.continue_doubling(2000)
  })

  var taken = snapshot("f")
  Writer("f")
    .change(none, (edit opened) => for number in 0..2000 { expect opened.remove("{number}") })
  for number in 0..2000 { expect taken.count("{number}") == 1 }
}

test "a change that removes as many names as it adds raises the revision" {
  create_for(1)
  Writer("f").change(none, (edit opened) => opened.add("a"))
  Writer("f").change(none, (edit opened) => {
    opened.add("b")
    expect opened.remove("a")
  })

  expect latest_head("f").revision == 2
}

type Name = Int where 0 <= it < 4

type Upkeep =
  | toggle(Name)
  | toggle_in_spare(Name)
  | swap
  | copy_to_spare
  | copy_back
  | ruin_and_replace(u8)
  | ask(Name)

type Upkeeps = List<Upkeep> where it.size <= 12

// Adds the name if it isn't registered, and otherwise removes it.
fn toggle(path: Path, edit registered: Set<Int>, name: Int) {
  is_there = registered.has(name)
  Writer(path).change(none, (edit opened) => {
    if is_there { expect opened.remove("{name}") } else { opened.add("{name}") }
  })

  if is_there { _ = registered.swap_remove(name) } else { _ = registered.add(name) }
}

test "a reader answers for whichever filter is in its folder now" (steps: Upkeeps) {
  create_for(3000)
  copy_files("f", "spare")
  var reader = Reader("f"), here = Set<Int>(), spare = Set<Int>()
  for step in steps {
    match step {
      :toggle(name) => toggle("f", edit here, name)
      :toggle_in_spare(name) => toggle("spare", edit spare, name)
      :swap => {
        io.rename("f", "between")
        io.rename("spare", "f")
        io.rename("between", "spare")
        swap(edit here, edit spare)
      }
      :copy_to_spare => {
        copy_files("f", "spare")
        spare = here
      }
      :copy_back => {
        copy_files("spare", "f")
        here = spare
      }
      :ruin_and_replace(choice) => {
        files = io.list_names("f")
        path: Path = "f/{files[Int(choice) % files.size]}"
        good = io.read(path)
        io.open_to_write(path).resize(0)
        io.save(path, good)
      }
      :ask(name) => expect reader.count("{name}") == Int(here.has(name))
    }
  }

  for name in 0..4 { expect reader.count("{name}") == Int(here.has(name)) }
}

// Something that happens to a filter between two lookups.
type Happening =
  | add(u8)
  | remove(u8)
  | killed_add(u8)
  | move(u16)
  | rebuild(u8, is_larger: Bool)
  | back_up
  | restore

type Happenings = List<Happening> where it.size <= 8

fn Happening.make(self) {
  writer = Writer("f")
  match self {
    :add(name) => writer.change(none, (edit opened) => opened.add("{name % 16}"))
    :remove(name) => writer.change(none, (edit opened) => _ = opened.remove("{name % 16}"))
    :killed_add(name) => {
      journal.recover(io.Folder.open_to_edit("f"))
      leave_pending(name % 16, name % 16 + 1)
    }
    :move(homes) => writer.change(none, (edit opened) => {
      opened.begin_doubling()
      opened.continue_doubling(2 * Int(homes))
    })
    :rebuild(names, is_larger) => writer.rebuild(latest_head("f").revision, none, before => {
      chosen = shape.smallest_for(if is_larger { 60_000 } else { 30_000 }, 56, 1)
      var built = filter.successor(before, chosen else panic("it fits"))
      add_numbers(edit built, 0, names % 16)
      built
    })
    :back_up => {
      io.remove_tree("spare")
      copy_files("f", "spare")
    }
    :restore => {
      io.remove_tree("f")
      copy_files("spare", "f")
    }
  }
}

fn current_counts() -> List<Size> {
  var fresh = Reader("f")
  List.filled_by(16, name => fresh.count("{name}"))
}

// The checksum of each page of each table, counting a change that's still in the journal.
fn page_checksums() -> Map<(Text, Int), u64> {
  var found = Map<(Text, Int), u64>()
  for name in io.list_names("f").filter(name => layout.is_table_file(name)) {
    contents = io.read("f/{name}")
    for number in 0..contents.size / pages.page_bytes {
      found[(name, number)] = pages.checksum_in(contents[number * pages.page_bytes..])
    }
  }

  pending = journal.pending(io.Folder.open_to_read("f")) else return found
  for changed in pending.tables {
    for image in changed.pages.images {
      found[(layout.table_file(changed.shape), image.number)] = pages.checksum_in(image.bytes)
    }
  }

  found
}

test "whatever happens, a reader is right, and only reads the pages near those that changed" (
  history: Happenings,
) {
  set_time_limit(120s)
  create_for(30_000)
  Writer("f").change(none, (edit opened) => add_numbers(edit opened, 0, 8))
  copy_files("f", "spare")
  var reader = Reader("f")
  reader.read((edit opened) => opened.load_all())

  for happening in history {
    known = page_checksums()
    happening.make()
    changed = page_checksums().count((page, checksum) => known.get(page) != checksum)
    journal_size = io.stat("f/journal")?.size else 0

    // A changed page costs at most its group of 32, and their checksums. A head is under 500 bytes.
    before = bytes_read()
    reader.read((edit opened) => opened.load_all())
    expect bytes_read() - before <= changed * 32 * (pages.page_bytes + 8) + journal_size + 500

    expect List.filled_by(16, name => reader.count("{name}")) == current_counts()
  }
}

test "a change needn't wait for a lookup, which sees all of it or none" (
  happening: Happening,
  asked_first: Name,
) {
  set_time_limit(120s)
  create_for(30_000)
  copy_files("f", "spare")
  Writer("f").change(none, (edit opened) => add_numbers(edit opened, 0, 8))
  before = current_counts()

  var reader = Reader("f"), has_happened = false
  seen = reader.read((edit opened) => List.filled_by(16, name => {
    if name == asked_first and not has_happened {
      has_happened = true
      happening.make()
    }

    opened.count("{name}")
  }))

  after = current_counts()
  expect seen == before or seen == after
  expect List.filled_by(16, name => reader.count("{name}")) == after
}

fn from_hex(hex: Str) -> List<u8> { codec.from_hex(hex) else panic("it's hex") }

// The release before groups of pages wrote this head, for `create_for(30_000)` and the name "0".
const head_without_groups =
  "833604c74af4e80184e544bf6279a05cb683cb2a59d597ed0110182883dc975e99f9ac83522b8491"
    + "6a97010101185e1f924019211ae678355007070707070707070707070707070707e0e0996b0cef77581512"

test "a filter from before there were groups is checked as a whole, and upgraded by a change" {
  create_for(30_000)
  empty_table = io.read("f/table-16")
  Writer("f").change(none, (edit opened) => opened.add("0"))
  folder = io.Folder.open_to_edit("f")
  (state, full_table) = (heads.read(folder).state, io.read("f/table-16"))
  folder.save(head_file, from_hex(head_without_groups))
  expect heads.read(folder).state.current.group_digests.is_empty()
  expect latest_head("f").revision == 0

  io.save("f/table-16", empty_table)
  expect Reader("f") fails pages.Damaged { .. }
  expect Writer("f").change(none, (edit _) => {}) fails pages.Damaged { .. }

  io.save("f/table-16", full_table)
  if each(false, true) { leave_pending(0, 0) }
  var reader = Reader("f")
  expect reader.count("0") == 1
  Writer("f").change(none, (edit _) => {})
  expect heads.read(folder).state == state and state.current.group_digests.size == 3
}

// The release before `previous_head` left this journal, for `create_for(1)` and the name "0".
fn journal_without_previous_head() -> List<u8> {
  concat([
    from_hex("824d2faa79a1022f3ee544827c979d97a102766bb5b5005900100000000000008006a809c5a70304"),
    List.filled(418, u8(0)),
    from_hex("02"),
    List.filled(3655, u8(0)),
    from_hex("faef0467edb2d9c10183cb2a59d597ed01021836833604c74af4e80184e544bf6279a05cb683"),
    from_hex("cb2a59d597ed0102183684dc975e995aa4f9ac83522b84916a9701010101eb01faef0467edb2"),
    from_hex("d9c11ffaef0467edb2d9c15007070707070707070707070707070707e0e07e8b4e5be26b9511"),
  ])
}

test "an earlier build's journal is read and replayed, unless it's out of date" {
  create_for(1)
  io.save("f/journal", journal_without_previous_head())
  var reader = Reader("f")
  expect reader.count("0") == 1 and latest_head("f").revision == 0
  Writer("f").change(none, (edit opened) => opened.add("1"))
  expect latest_head("f").revision == 1
  expect reader.count("0") == 1 and reader.count("1") == 1 and not io.exists("f/journal")

  io.save("f/journal", journal_without_previous_head())
  expect Reader("f") fails pages.Damaged { .. }
}

test "an earlier build's journal is an error in a filter with another key" {
  create("f", [8; 16], shape.smallest_for(1, 56, 1) else panic("it fits"))
  io.save("f/journal", journal_without_previous_head())
  expect Reader("f") fails pages.Damaged { .. }
}
