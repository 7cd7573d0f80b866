// The tests in this folder run the real main on a simulated machine, with the filter in the folder
// f. Each file has one subject, and this one has the helpers that more than one of them use.
import io
import sim
import siphash
import server/scenarios {
  CommandResult, HostProcess, main_host, read_file_bytes, remove_file, run_command, start_command,
  wait, write_file,
}
import ../main

// Lists of names

pub type Name = Int where 0 <= it < 30

pub type Listing = List<Name> where it.size <= 40

// Returns the lines "name-{from}" up to but not including "name-{end}", each after `prefix`.
pub fn numbered(from: Int, end: Int, prefix: Str = "") -> Text {
  List.filled_by(end - from, i => "{prefix}name-{from + i}\n").join("")
}

pub fn lines_of(numbers: [Name]) -> Text { numbers.map(number => "name-{number}\n").join("") }

pub fn prefixed(prefix: Str, lines: [Text]) -> Text {
  lines.map(line => "{prefix}{line}\n").join("")
}

pub fn hash_of(name: Str) -> u64 {
  siphash.siphash([0, 1, 2, 3, 4, 5, 6, 7, 8, 9, 10, 11, 12, 13, 14, 15], name)
}

// Running commands

pub const key_option = "--key 000102030405060708090a0b0c0d0e0f"

// These slots are so wide that a table with 1,024 homes takes two pages. It doubles at 768 names.
pub const wide_slots = "--capacity 768 --fingerprint-bits 56"

pub fn with_tool(scene: fn()) { scenarios.run(main.main, autostart: false, scene) }

// Runs a command that has to work, and returns what it prints.
pub fn output_of(arguments: Str, input: Str = "") -> Text {
  outcome = run_command(arguments, input: input)
  expect outcome.exit_code == 0 and outcome.stderr == ""
  outcome.stdout
}

pub fn with_filter(options: Str, scene: fn()) {
  with_tool(() => {
    expect output_of("create f {key_option} {options}") == ""
    scene()
  })
}

pub fn stat(label: Str) -> Text {
  report = output_of("stats f")
  report.lines().filter_map(line => line.strip_prefix("{label}: ")).first() else panic("no {label}")
}

// Waits for a command that has been started, and has to end within that time.
pub fn result_of(process: HostProcess, time_limit: Duration = 1s) -> CommandResult {
  exit_code = process.wait_for_exit(time_limit) else panic("it's still running")
  CommandResult { exit_code, stdout: process.stdout(), stderr: process.stderr() }
}

// Starts a command while f's lock is held, and lets go of that after `meanwhile`.
pub fn run_after_waiting(
  arguments: Str,
  input: Str,
  shared: Bool,
  meanwhile: fn(),
) -> CommandResult {
  process = main_host().run_function(() => {
    _lock = io.lock("f/", shared: shared)
    waiting = start_command(arguments)
    waiting.type_text(input)
    waiting.close_input()
    wait(1s)
    expect waiting.exit_code() is none
    meanwhile()
    waiting
  })

  result_of(process)
}

// What commands print

pub fn failure(exit_code: Int, message: Str) -> CommandResult {
  CommandResult { exit_code, stderr: "name-filter: {message}\n" }
}

pub const cut_off = "nothing was changed, as the last line has no line feed"

pub const no_head = "the filter is damaged, as the head is missing"

pub fn audit_report(missing: [Text], listed: Int, surplus: Int) -> CommandResult {
  totals = "listed: {listed}\nmissing: {missing.size}\nsurplus: {surplus}\n"
  CommandResult {
    exit_code: Int(missing.size + surplus > 0),
    stdout: prefixed("missing ", missing) + totals,
  }
}

// Looking at files

pub fn bytes_of(path: Str) -> List<u8> { read_file_bytes(path) else panic("{path} is missing") }

pub fn file_names() -> List<Text> { main_host().run_function(() => io.list_names("f")) }

pub fn draft_paths() -> List<Text> {
  file_names().filter(name => name.starts_with("draft-")).map(name => "f/{name}")
}

// All the files in a folder, by their names.
pub type Files = Map<Text, List<u8>>

pub fn files_in(folder: Path) -> Files {
  main_host()
    .run_function(() => Map.of(io.list_names(folder), name => (name, io.read("{folder}/{name}"))))
}

pub fn without_drafts(take files: Files) -> Files {
  files.retain((name, _) => not name.starts_with("draft-"))
  files
}

// Changing files behind the program's back

// Leaves the filter's folder with these files, and no others.
pub fn put_back(backup: Files) {
  for name in file_names() {
    if not backup.has(name) { remove_file("f/{name}") }
  }

  for name, contents in backup { write_file("f/{name}", contents) }
}

// The files of a filter with `wide_slots`, during its first doubling.
pub table File  | file_name: Str {
  head          | "head"
  smaller_table | "table-10"
  larger_table  | "table-11"
}

pub fn File.path(self) -> Text { "f/{@file_name}" }

pub type Harm = flip(u8) | cut | zero | delete

pub fn Harm.befall(self, path: Str, position: u16) {
  var contents = bytes_of(path)
  at = Int(position) % contents.size
  match self {
    :flip(bit) => contents[at] ^= u8(1) << (bit % 8)
    :cut => contents.truncate(at)
    :zero => contents[at..].fill(0)
    :delete => {}
  }

  if self == :delete { remove_file(path) } else { write_file(path, contents) }
}

// Someone else's file. It has `size` zeros, and then some words.
pub data Stranger { name: StrangeName, size: u16 }
pub type StrangeName = numbered(u8) | padded(u8) | draft(u8) | turnstile

pub fn Stranger.file(self) -> Text {
  match @name {
    :numbered(number) => "table-{number}"
    :padded(number) => "table-0{number}"
    :draft(number) => "draft-{number}"
    :turnstile => "turnstile"
  }
}

pub fn Stranger.contents(self) -> List<u8> {
  concat([List.filled(Int(@size), u8(0)), "worth keeping"])
}

// Killing commands

// Kills a command just before one of its file operations, which are counted from 1.
pub type Killer { pub readonly operation: Int, pub readonly has_killed: Bool = false }

// If the command ends before it gets that far, it has to give `exit_code`.
pub fn Killer.run(edit self, arguments: Str, input: Str = "", exit_code: Int = 0) {
  (outcome, kill) = sim.pause_at_file_operation(
    @operation,
    1m,
    () => run_command(arguments, input: input),
    sim.kill,
  )

  @has_killed = kill is not none
  expect outcome.exit_code == if @has_killed { 137 } else { exit_code }
}

// Repeats `round`, whose killer strikes one file operation later each time, until the command that
// it runs gets to its end. Returns the number of kills.
pub fn kill_at_each_operation(round: fn(edit Killer)) -> Int {
  var kills = 0
  loop {
    var killer = Killer { operation: kills + 1 }
    round(edit killer)
    if not killer.has_killed { return kills }
    kills += 1
  }
}

// Kills a change as soon as its journal is there.
pub fn leave_pending(arguments: Str, input: Str = "") {
  var killer = Killer { operation: 1 }
  while read_file_bytes("f/journal") is none {
    killer.run(arguments, input)
    expect killer.has_killed
    killer.operation += 1
  }
}

// Changes that several subjects try

// Each kind of change, for a filter that has had one add, of lodash and react.
pub table Edit | arguments: Str                     | input: Str {
  add          | "add f --serial 1 vue"             | ""
  remove       | "remove f react"                   | ""
  rebuild      | "rebuild f --revision 1 --names 3" | "lodash\nreact\nvue\n"
  grow         | "grow f --step-slots 1024"         | ""
}

pub fn start_again() {
  main_host().run_function(() => for name in ["f", "old", "copy"] { io.remove_tree("./{name}") })
  _ = output_of("create f {key_option}")
  _ = output_of("add f lodash react")
}

// How many names there are before a rebuild, and after it. From 769 on, the filter is doubling.
pub table Resize | before: Int | after: Int | file: Str {
  same_table     | 700         | 720        | "table-10"
  smaller_table  | 700         | 100        | "table-8"
  ends_doubling  | 790         | 780        | "table-11"
}

// Sets the filter up. Returns a rebuild and its list, which leaves out the first ten names.
pub fn Resize.prepare(self) -> (Text, Text) {
  _ = output_of("add f", numbered(0, @before))
  ("rebuild f --revision 1 --names {@after} --serial 3", numbered(10, 10 + @after))
}

// This table has 2,048 homes, which fill its two pages exactly. The next has 1,088 slots in a page.
pub const two_full_pages = "--capacity 1536 --fingerprint-bits 39"

// Returns names whose homes in that table are among the four just before `end`.
pub fn names_just_before(end: Int, count: Int) -> List<Text> {
  var found = List<Text>(), number = 0
  while found.size < count {
    name = "name-{number}"
    if end - 4 <= Int(hash_of(name) >> 53) < end { found.push(name) }
    number += 1
  }

  found
}

// Each of these changes shifts the runs of twelve names over the end of a page.
pub table Crossing      | end: Int | file: Str    | pages: [Int; 2] {
  pushed_to_next_page   | 1024     | "f/table-11" | [0, 1]
  pushed_to_new_page    | 2048     | "f/table-11" | [1, 2]
  pulled_from_next_page | 1024     | "f/table-11" | [0, 1]
  pulled_from_new_page  | 2048     | "f/table-11" | [1, 2]
  moved_to_new_page     | 544      | "f/table-12" | [0, 1]
}

// Sets the filter up. Returns the command that makes the crossing, and the counts after it.
pub fn Crossing.prepare(self, crowd: [Text]) -> (Text, Text) {
  (few, rest) = (crowd[..3], crowd[3..])
  _ = output_of("add f {few.join(" ")}")
  match self {
    :pushed_to_next_page | :pushed_to_new_page =>
      ("add f {rest.join(" ")} --serial 1", prefixed("1 ", crowd))
    :pulled_from_next_page | :pulled_from_new_page => {
      _ = output_of("add f {rest.join(" ")}")
      ("remove f {few.join(" ")} --serial 1", prefixed("0 ", few) + prefixed("1 ", rest))
    }
    :moved_to_new_page => {
      _ = output_of("add f {rest.join(" ")}")
      _ = output_of("grow f --steps 1 --step-slots {@end - 4}")
      ("grow f --steps 1 --step-slots 4", prefixed("1 ", crowd))
    }
  }
}
