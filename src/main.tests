// These tests run the real main on a simulated machine. The filter is always in the folder f.
import file_details
import io
import sim
import server/scenarios {
  CommandResult, check_concurrent, main_host, power_loss, read_file_bytes, remove_file, run_command,
  start_command, wait, write_file,
}
import ./pages { page_bytes }
import ./end_to_end/helpers {
  Backup, Edit, File, Files, Harm, Listing, Name, Stranger, audit_report, back_up, bytes_of,
  cut_off, failure, file_names, files_in, hash_of, key_option, kill_at, leave_pending, lines_of,
  no_head, numbered, output_of, prefixed, put_back, run_after_waiting, start_again, stat,
  wide_slots, with_filter, with_tool,
}

test "a change deletes no file that couldn't be one of the filter's" (stranger: Stranger)
    with scenarios {
  if stranger.name is :turnstile | :numbered(2..=55) { return }
  with_filter("", () => {
    write_file("f/{stranger.file()}", stranger.contents())
    _ = output_of("grow f")
    expect read_file_bytes("f/{stranger.file()}") == stranger.contents()
  })
}

test "a damaged file gives an error, and never a wrong answer" (
  file: File,
  position: u16,
  harm: Harm,
) with scenarios {
  with_filter(wide_slots, () => {
    _ = output_of("add f", numbered(0, 800))
    harm.befall(file.path, position)

    // A lookup only fails if it needs the damaged page.
    checked = run_command("check f", input: numbered(0, 800))
    expect checked == CommandResult { stdout: numbered(0, 800, "maybe ") }
      or (checked.exit_code == 3 and checked.stdout == "")
    respelled = List.filled_by(800, i => "Name_{i}")
    folded = run_command("check f --fold", input: prefixed("", respelled))
    expect folded == CommandResult { ..checked, stdout: checked.stdout.replace("name-", "Name_") }
    expect run_command("verify f").exit_code == 3
    audited = run_command("audit f", input: numbered(0, 1))
    expect audited.exit_code == 3 and audited.stdout == ""

    // Only the head is needed to mend it.
    revision = run_command("revision f")
    rebuilt = run_command("rebuild f --revision 1 --names 700", input: numbered(0, 700))
    if file == :head {
      expect revision.exit_code == 3 and rebuilt.exit_code == 3
    } else {
      expect revision == CommandResult { stdout: "1\n" } and rebuilt == CommandResult {}
      expect run_command("audit f", input: numbered(0, 700)) == audit_report([], 700, 0)
    }
  })
}

test "a damaged journal is an error, and isn't skipped" with scenarios {
  with_filter("", () => {
    write_file("f/journal", "not a whole journal")
    for command in ["check f a", "add f a"] {
      expect run_command(command) == failure(3, "f/journal is damaged: it fails its checksum")
    }
  })
}

const stray_journal = "f/journal is damaged: it doesn't belong with the head"

test "an old journal doesn't undo later changes" with scenarios {
  with_filter("", () => {
    leave_pending("add f a")
    old_journal = bytes_of("f/journal")
    _ = output_of("add f b")
    write_file("f/journal", old_journal)
    for command in ["check f b", "verify f", "add f c"] {
      expect run_command(command) == failure(3, stray_journal)
    }

    remove_file("f/journal")
    expect output_of("check f a b") == "maybe a\nmaybe b\n"
  })
}

type Turn = Int where 0 <= it < 4

test "a journal is used only with the head from just before or after it" (
  grows: [Bool; 4],
  journal_turn: Turn,
  other_turn: Turn,
  is_foreign: Bool,
) with scenarios {
  with_filter("--capacity 1", () => {
    var journals = List<List<u8>>(), backups = List<Backup>(), reports = List<Text>()
    for turn, is_grow in grows {
      leave_pending(if is_grow { "grow f" } else { "add f name-{turn}" })
      journals.push(bytes_of("f/journal"))
      expect run_command("remove f unknown").exit_code == 1  // This only replays the journal.
      backups.push(back_up())
      reports.push(output_of("stats f"))
    }

    put_back(backups[other_turn])
    if is_foreign {
      put_back(Map())
      _ = output_of("create f")
    }

    write_file("f/journal", journals[journal_turn])
    if not is_foreign and journal_turn - other_turn is 0 | 1 {
      expect output_of("stats f") == reports[journal_turn]
      expect output_of("add f") == "" and output_of("verify f") == "ok\n"
    } else {
      expect_stray_journal()
    }
  })
}

// Returns the journal of a change that's killed on a copy of the filter.
fn journal_of_copy(arguments: Str) -> List<u8> {
  original = back_up()
  leave_pending(arguments)
  contents = bytes_of("f/journal")
  put_back(original)
  contents
}

fn expect_stray_journal() {
  before = back_up()
  for command in ["check f lodash", "stats f", "add f a", "grow f"] {
    expect run_command(command) == failure(3, stray_journal)
  }

  expect back_up() == before
}

test "a journal from a copy that has had other changes is an error" with scenarios {
  with_filter("--capacity 10", () => {
    stray = journal_of_copy("add f react")
    _ = output_of("add f lodash")
    write_file("f/journal", stray)
    expect_stray_journal()
  })
}

test "a journal from a copy is an error, even if it has had just one change more" with scenarios {
  with_filter("--capacity 10", () => {
    empty = back_up()
    _ = output_of("add f vue")
    stray = journal_of_copy("add f react")
    put_back(empty)
    _ = output_of("add f lodash")
    write_file("f/journal", stray)
    expect_stray_journal()
  })
}

table Update | arguments: Str {
  add_lodash | "add f lodash"
  add_react  | "add f react"
  add_none   | "add f"
  grow_a_bit | "grow f --steps 1 --step-slots 3"
  grow       | "grow f"
}

type Updates = List<Update> where it.size <= 3

test "however two copies go on, one's journal is used only with the files before or after it" (
  ours: Updates,
  theirs: Updates,
  killed: Update,
) with scenarios {
  with_filter("--capacity 10", () => {
    var our_history: List<Backup> = [back_up()]
    for update in ours {
      _ = output_of(update.arguments)
      our_history.push(back_up())
    }

    put_back(our_history[0])
    for update in theirs { _ = output_of(update.arguments) }
    (before, their_journal) = (back_up(), journal_of_copy(killed.arguments))
    _ = output_of(killed.arguments)
    (after, counts) = (back_up(), output_of("count f lodash react"))

    for files in our_history {
      put_back(files)
      write_file("f/journal", their_journal)
      if files == before or files == after {
        expect output_of("count f lodash react") == counts
        expect run_command("remove f unknown").exit_code == 1  // This only replays the journal.
        expect back_up() == after
      } else {
        expect_stray_journal()
      }
    }
  })
}

test "verify notices a table that's older than its head" with scenarios {
  with_filter("", () => {
    backup = bytes_of("f/table-11")
    _ = output_of("add f a")
    expect output_of("verify f") == "ok\n"
    write_file("f/table-11", backup)
    expect run_command("verify f")
      == failure(3, "f/table-11 is damaged: its pages aren't the ones that were last saved")
  })
}

test "a table or a head from a backup gives an error, even to a doubling" with scenarios {
  path = each("f/table-11", "f/head")
  with_filter("", () => {
    backup = bytes_of(path)
    _ = output_of("add f a")
    write_file(path, backup)
    for command in ["check f a", "remove f a", "add f b", "grow f", "verify f"] {
      expect run_command(command)
        == failure(3, "f/table-11 is damaged: its pages aren't the ones that were last saved")
    }
  })
}

// Some of a backup: the head, a table, or one page of a table.
type Piece = whole(File) | page(is_larger: Bool, number: u8)

// Puts a piece of the backup in place of the filter's own, if both have it.
fn Piece.put_back(self, backup: Backup) {
  match self {
    :whole(file) => if backup.get(file.path) is some(contents) { write_file(file.path, contents) }
    :page(is_larger, number) => {
      path = if is_larger { File.larger_table.path } else { File.smaller_table.path }
      (some(saved), some(now)) = (backup.get(path), read_file_bytes(path)) else return
      at = Int(number) * page_bytes % min(saved.size, now.size)
      write_file(path, concat([now[..at], saved[at..at + page_bytes], now[at + page_bytes..]]))
    }
  }
}

test "files from two different times give the head's answers or an error" (piece: Piece)
    with scenarios {
  (head_turn, other_turn) = (each(0..4), each(0..4))
  with_filter(wide_slots, () => {
    var backups = List<Backup>(), counts = List<Text>()

    // The second of these begins a doubling, and the last ends it.
    for (command, from, end) in [
      ("add f", 0, 700),
      ("add f", 700, 790),
      ("remove f", 0, 3),
      ("add f", 790, 840),
    ] {
      _ = output_of(command, numbered(from, end))
      backups.push(back_up())
      counts.push(output_of("count f", numbered(0, 840)))
    }

    is_head = piece is :whole(:head)
    put_back(backups[if is_head { other_turn } else { head_turn }])
    piece.put_back(backups[if is_head { head_turn } else { other_turn }])

    // Neither a change nor a doubling may turn the error into a wrong answer.
    for command in ["verify f", "add f new", "grow f", "grow f"] {
      exit_code = run_command(command).exit_code
      counted = run_command("count f", input: numbered(0, 840))
      expect counted == CommandResult { stdout: counts[head_turn] }
        or (counted.exit_code == 3 and counted.stdout == "")
      expect exit_code == 0 or (exit_code == 3 and head_turn != other_turn)
      if command == "verify f" and exit_code == 0 { expect counted.exit_code == 0 }
    }
  })
}

test "an audit prints what's missing and counts what's left, and changes nothing" with scenarios {
  with_filter("--capacity 10 --fingerprint-bits 12", () => {
    expect output_of("audit f") == "listed: 0\nmissing: 0\nsurplus: 0\n"
    _ = output_of("add f --serial 7", "lodash\nlodash\nreact\nleft-pad\n")
    before = back_up()
    expect run_command("audit f", input: "react\nvue\r\nlodash\nreact\n") == CommandResult {
      exit_code: 1,
      stdout: "missing vue\nmissing react\nlisted: 4\nmissing: 2\nsurplus: 2\n",
    }

    whole = "\u{feff}lodash\r\nreact\nleft-pad\nlodash\n"
    expect run_command("audit f", input: whole) == audit_report([], 4, 0)
    expect run_command("audit f", input: "{whole}\n") == audit_report([""], 5, 0)
    expect run_command("audit f") == audit_report([], 0, 4)

    expect run_command("audit f", input: "react\nlodash") == failure(2, cut_off)
    expect run_command("audit g", input: "react\nlodash") == failure(2, cut_off)
    expect run_command("audit g", input: whole) == failure(3, "g: no such file or folder")
    expect run_command("audit f react").exit_code == 2
    expect back_up() == before
  })
}

type Moved = Int where 1 <= it <= 64

// With 7-bit fingerprints, some of the 30 names share one.
test "an audit agrees with a count of fingerprints, at any point of a doubling" (
  added: Listing,
  listed: Listing,
  moved: Moved?,
) with scenarios {
  var counts = Map<u64, Int>(), missing = List<Text>()
  for number in added { counts.increment(hash_of("name-{number}") >> 57) }
  for number in listed {
    edit left = counts.get_or_insert(hash_of("name-{number}") >> 57, 0)
    if left > 0 { left -= 1 } else { missing.push("name-{number}") }
  }

  with_filter("--capacity 24 --fingerprint-bits 7 --min-remainder-bits 1", () => {
    _ = output_of("add f", lines_of(added))
    if moved is some(slots) and stat("slots") == "32" {
      _ = output_of("grow f --steps 1 --step-slots {slots}")
    }

    expect run_command("audit f", input: lines_of(listed))
      == audit_report(missing, listed.size, counts.values().sum())
  })
}

test "an audit reads through a pending journal, and leaves it" with scenarios {
  with_filter(wide_slots, () => {
    _ = output_of("add f", numbered(1, 800))
    leave_pending("add f name-0")
    before = back_up()
    expect run_command("audit f", input: numbered(0, 800)) == audit_report([], 800, 0)
    expect back_up() == before
  })
}

test "an audit sees one state of a filter that's being changed" with scenarios {
  other = each("add f", "remove f", "grow f")
  with_filter(wide_slots, () => {
    _ = output_of("add f", numbered(0, 800))
    (whole, some_names) = (numbered(0, 800), numbered(0, 40))
    check_concurrent(
      "audit f",
      other,
      reads: ["stats f"],
      first_input: whole,
      second_input: some_names,
    )
  })
}

test "an audit's slow sender holds nobody up" with scenarios {
  with_filter("", () => {
    auditor = start_command("audit f")
    auditor.type_text("a\n")
    wait(1s)
    _ = output_of("add f a b")
    auditor.type_text("b\n")
    auditor.close_input()
    expect auditor.wait_for_exit(1s) == 0
  })
}

type Action =
  | add(Name)
  | add_many(Name)
  | remove(u8)
  | rebuild(Listing)
  | grow_a_little
  | lose_power

type Actions = List<Action> where it.size <= 20

// These fingerprints are so long that no two of the names share one, so every count is exact.
test "the commands agree with a plain list of names" (actions: Actions) with scenarios {
  with_filter("--capacity 1", () => {
    var registered = List<Int>(), revision = 0
    for action in actions {
      match action {
        :add(number) => {
          _ = output_of("add f name-{number}")
          registered.push(number)
          revision += 1
        }
        :add_many(end) => {
          _ = output_of("add f", numbered(0, end))
          for number in 0..end { registered.push(number) }
          if end > 0 { revision += 1 }
        }
        :remove(choice) => if registered.size > 0 {
          _ = output_of("remove f name-{registered.remove(Int(choice) % registered.size)}")
          revision += 1
        }
        :rebuild(listed) => {
          _ = output_of("rebuild f --revision {revision} --names {listed.size}", lines_of(listed))
          expect stat("doubling") == "no"
          expect run_command("audit f", input: lines_of(listed)) == audit_report([], listed.size, 0)
          registered = listed.map(number => number)
          revision += 1
        }
        :grow_a_little => _ = output_of("grow f --steps 1 --step-slots 3")
        :lose_power => power_loss()
      }

      expected =
        List.filled_by(30, number => "{registered.count(each => each == number)} name-{number}\n")
      expect output_of("count f", numbered(0, 30)) == expected.join("")
      expect output_of("revision f") == "{revision}\n"
    }

    expect stat("names") == "{registered.size}" and output_of("verify f") == "ok\n"
  })
}

// How the folder called copy takes f's place. The one that was there is then called old.
type Swap = moved | linked

fn Swap.prepare(self) {
  if self == :moved { return }
  main_host().run_function(() => {
    io.rename("f", "old")
    file_details.make_symlink("old", "f")
  })
}

fn Swap.make(self) {
  for (name, contents) in files_in("f") { write_file("copy/{name}", contents) }
  main_host().run_function(() => if self == :moved {
    io.rename("f", "old")
    io.rename("copy", "f")
  } else {
    io.remove("f")
    file_details.make_symlink("copy", "f")
  })
}

const swapped = "the change wasn't made, as the folder was moved or swapped while it waited"

test "a change whose folder is swapped while it waits changes neither folder" with scenarios {
  (change, how) = (each(Edit.all), each(Swap.all))
  with_filter("", () => {
    _ = output_of("add f lodash react")
    how.prepare()
    before = files_in("f")
    var copied = before
    outcome = run_after_waiting(change.arguments, change.input, each(true, false), () => {
      how.make()
      copied = files_in("f")
    })

    expect outcome == failure(3, swapped)
    expect files_in("old") == before and files_in("f") == copied
  })
}

// Swaps the folder as README.md says, unless a command has its lock. Returns the files that it had.
fn Swap.make_if_unlocked(self) -> Files? {
  main_host().run_function(() => {
    _lock = io.lock("f/", 0s) catch io.Error { reason: :busy, .. } { return none }
    @make()
    files_in("f")
  })
}

test "whenever a folder is swapped, a change is made at its path, or else fails and does no more"
    with scenarios {
  set_time_limit(120s)
  (change, how) = (each(Edit.all), each(Swap.all))
  with_tool(() => {
    start_again()
    _ = output_of(change.arguments, change.input)
    made = files_in("f")

    var operation = 0, failures = 0
    loop {
      operation += 1
      start_again()
      how.prepare()
      (outcome, attempt) = sim.pause_at_file_operation(
        operation,
        1m,
        () => run_command(change.arguments, input: change.input),
        _ => how.make_if_unlocked(),
      )

      at_swap = attempt else break
      if outcome.exit_code == 0 {
        expect files_in("f") == made
      } else {
        expect outcome == failure(3, swapped) and files_in("f") == at_swap
        expect files_in("old")
          == files_in("f").filter(((name, _)) => not name.starts_with("draft-"))
        failures += 1
      }
    }

    expect failures > 0
  })
}

test "a command that only reads answers for the folder that's there after its wait" with scenarios {
  command = each("check f vue", "count f vue", "stats f", "verify f", "audit f", "revision f")
  how = each(Swap.all)
  with_filter("", () => {
    how.prepare()
    outcome = run_after_waiting(command, "vue\n", shared: false, () => {
      how.make()
      _ = output_of("add f vue")
      remove_file("old/table-11")
    })

    expect outcome == CommandResult { stdout: output_of(command, "vue\n") }
  })
}

test "a create whose folder is swapped while it waits makes no filter" with scenarios {
  with_tool(() => {
    write_file("f/turnstile", "")
    before = files_in("f")
    expect run_after_waiting("create f", "", shared: true, () => Swap.moved.make())
      == failure(3, swapped)
    expect files_in("f") == before and files_in("old") == before
  })
}

fn set_permissions(mode: Int, umask: Int, group: Int = 0) {
  main_host().edit_disk(disk => disk.default_umask = umask)
  main_host().run_function(
    () => for name in io.list_names("f") {
      file_details.chown("f/{name}", none, group)
      file_details.chmod("f/{name}", mode)
    }
  )
}

// Returns a file's mode and its group.
fn permissions_of(name: Str) -> (Int, Int) {
  found = main_host().run_function(() => file_details.metadata("f/{name}", follow: false))
    else panic("{name} is missing")
  (found.mode, found.group)
}

test "a doubled table has the head's mode under a strict umask" with scenarios {
  with_filter("--capacity 1", () => {
    set_permissions(0o640, umask: 0o077)
    _ = output_of(each("grow f", "add f a b c d"))
    expect permissions_of("table-3").0 == 0o640
  })
}

test "a private filter's journal is private under a loose umask" with scenarios {
  with_filter("", () => {
    set_permissions(0o600, umask: 0o022)
    leave_pending("add f a")
    expect permissions_of("journal").0 == 0o600
  })
}

// What the group and everyone else may do, or in a umask may not.
type Rights = Int where 0 <= it <= 0o077

test "wherever a change stops, no file is more or less open than the head" (
  change: Edit,
  rights: Rights,
  umask: Rights,
  group: u8,
  is_turnstile_lost: Bool,
) with scenarios {
  set_time_limit(120s)
  mode = 0o600 + rights
  with_tool(() => {
    var operation = 0, was_killed = true
    while was_killed {
      operation += 1
      start_again()
      set_permissions(mode, umask, group)
      if is_turnstile_lost { remove_file("f/turnstile") }
      was_killed = kill_at(operation, change.arguments, input: change.input)
      for (name, contents) in files_in("f") {
        // A file may begin as its owner's alone, while it's empty and no other command would use
        // it.
        is_unused = contents.is_empty() and (name.starts_with(".") or name.starts_with("draft-"))
        found = permissions_of(name)
        expect found == (mode, Int(group)) or (is_unused and found.0 == 0o600)
      }

      _ = output_of("add f later")
      for name in file_names() { expect permissions_of(name) == (mode, Int(group)) }
    }
  })
}

test "a user who can't give a file the head's group changes nothing" with scenarios {
  change = each(Edit.all)
  with_tool(() => {
    main_host().edit_disk(disk => (disk.user, disk.group) = (1000, 7))
    start_again()
    set_permissions(0o640, umask: 0o022, group: 7)
    main_host().edit_disk(disk => disk.group = 1000)

    before = files_in("f")
    outcome = run_command(change.arguments, input: change.input)
    expect outcome.exit_code == 3 and outcome.stderr.contains("the head's permissions")
    expect files_in("f") == before
  })
}

test "a change deletes the part of a journal that an earlier build left" with scenarios {
  with_filter("", () => {
    write_file("f/.journal.380681e886cb2118.saving~", "the key")
    _ = output_of("add f a")
    expect file_names() == ["head", "table-11", "turnstile"]
  })
}

const no_filter = "there's no filter in that folder"

test "a filter that has lost its turnstile works, and the next change puts it back" with scenarios {
  with_filter("", () => {
    _ = output_of("add f lodash")
    remove_file("f/turnstile")
    expect output_of("check f lodash") == "maybe lodash\n" and not file_names().has("turnstile")
    expect output_of("add f vue") == "" and file_names().has("turnstile")
  })
}

test "a table with no head is a damaged filter" with scenarios {
  with_tool(() => {
    write_file("f/table-11", "what is left of a table\n")
    if each(true, false) { write_file("f/turnstile", "") }
    for command in ["check f lodash", "rebuild f --revision 0 --names 1", "add f vue"] {
      expect run_command(command, input: "lodash\n") == failure(3, no_head)
    }

    expect run_command("create f") == failure(1, "the folder isn't empty")
  })
}

// The commands that only read. An audit's list is lodash and react.
const queries: List<Text> = [
  "check f lodash", "count f lodash", "stats f", "verify f", "audit f", "revision f",
]

fn ask_all() -> List<CommandResult> {
  queries.map(query => run_command(query, input: "lodash\nreact\n"))
}

test "every command does the same without the turnstile" with scenarios {
  (change, is_pending) = (each(Edit.all), each(false, true))
  with_tool(() => {
    [usual, without] = [false, true].map(is_lost => {
      start_again()
      if is_pending { leave_pending("grow f --step-slots 1") }
      if is_lost { remove_file("f/turnstile") }
      (before, answers) = (files_in("f"), ask_all())
      expect files_in("f") == before
      (answers, output_of(change.arguments, change.input), files_in("f"))
    }) else panic("there are two")

    expect without == usual
  })
}

// What may be in a folder that has no head.
type Remnant = turnstile | unfinished_head | empty_table | used_table | journal | notes

test "a folder with no head is a damaged filter if it has a table and create would refuse it" (
  remnants: Set<Remnant>,
) with scenarios {
  with_filter("", () => {
    empty_table = bytes_of("f/table-11")
    _ = output_of("add f lodash react")
    _ = output_of("grow f")
    leave_pending("add f vue")
    whole = back_up()
    main_host().run_function(() => for name in io.list_names("f") { io.remove("f/{name}") })
    for remnant in remnants {
      match remnant {
        :turnstile => write_file("f/turnstile", "")
        :unfinished_head => write_file("f/.head.0a8f12cc5f9a0c03.saving~", "part of a head")
        :empty_table => write_file("f/table-11", empty_table)
        :used_table => write_file("f/table-12", whole["f/table-12"])
        :journal => write_file("f/journal", whole["f/journal"])
        :notes => write_file("f/notes.txt", "not a filter\n")
      }
    }

    is_refused = remnants.any(each => each is :used_table | :journal | :notes)
    has_table = remnants.any(each => each is :used_table | :empty_table)
    expected = failure(3, if has_table and is_refused { no_head } else { no_filter })
    before = files_in("f")
    for outcome in ask_all() { expect outcome == expected }
    for change in Edit.all {
      expect run_command(change.arguments, input: change.input) == expected
    }

    expect files_in("f") == before

    expect run_command("create f {key_option}").exit_code == Int(is_refused)
    if not is_refused { expect output_of("check f lodash") == "absent lodash\n" }
  })
}

test "a head with no other file is a filter's only if it's sound" with scenarios {
  with_filter("", () => {
    for name in ["table-11", "turnstile"] { remove_file("f/{name}") }
    expect output_of("rebuild f --revision 0 --names 0") == ""

    write_file("papers/head", "dear diary")
    expect run_command("add papers a") == failure(3, no_filter)
    expect files_in("papers").size == 1
  })
}

test "a folder with no table has no filter" with scenarios {
  with_tool(() => {
    write_file("papers/notes.txt", "not a filter\n")
    expect run_command("add papers vue") == failure(3, no_filter)

    write_file("f/turnstile", "")
    expect run_command("revision f") == failure(3, no_filter)
    expect output_of("create f {key_option}") == ""
    expect output_of("check f lodash") == "absent lodash\n"
  })
}
