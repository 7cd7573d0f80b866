// These tests run the real main on a simulated machine. The filter is always in the folder f.
import file_details
import io
import sim
import server/scenarios {
  CommandResult, main_host, power_loss, read_file_bytes, remove_file, run_command, write_file,
}
import ./end_to_end/helpers {
  Edit, Files, Listing, Name, Stranger, audit_report, back_up, bytes_of, failure, file_names,
  files_in, key_option, kill_at, leave_pending, lines_of, no_head, numbered, output_of,
  run_after_waiting, start_again, stat, with_filter, with_tool,
}

test "a change deletes no file that couldn't be one of the filter's" (stranger: Stranger)
    with scenarios {
  if stranger.name is :turnstile | :numbered(2..=55) { return }
  with_filter("", () => {
    write_file("f/{stranger.file()}", stranger.contents())
    _ = output_of("grow f")
    expect read_file_bytes("f/{stranger.file()}") == stranger.contents()
  })
}

type Action =
  | add(Name)
  | add_many(Name)
  | remove(u8)
  | rebuild(Listing)
  | grow_a_little
  | lose_power

type Actions = List<Action> where it.size <= 20

// These fingerprints are so long that no two of the names share one, so every count is exact.
test "the commands agree with a plain list of names" (actions: Actions) with scenarios {
  with_filter("--capacity 1", () => {
    var registered = List<Int>(), revision = 0
    for action in actions {
      match action {
        :add(number) => {
          _ = output_of("add f name-{number}")
          registered.push(number)
          revision += 1
        }
        :add_many(end) => {
          _ = output_of("add f", numbered(0, end))
          for number in 0..end { registered.push(number) }
          if end > 0 { revision += 1 }
        }
        :remove(choice) => if registered.size > 0 {
          _ = output_of("remove f name-{registered.remove(Int(choice) % registered.size)}")
          revision += 1
        }
        :rebuild(listed) => {
          _ = output_of("rebuild f --revision {revision} --names {listed.size}", lines_of(listed))
          expect stat("doubling") == "no"
          expect run_command("audit f", input: lines_of(listed)) == audit_report([], listed.size, 0)
          registered = listed.map(number => number)
          revision += 1
        }
        :grow_a_little => _ = output_of("grow f --steps 1 --step-slots 3")
        :lose_power => power_loss()
      }

      expected =
        List.filled_by(30, number => "{registered.count(each => each == number)} name-{number}\n")
      expect output_of("count f", numbered(0, 30)) == expected.join("")
      expect output_of("revision f") == "{revision}\n"
    }

    expect stat("names") == "{registered.size}" and output_of("verify f") == "ok\n"
  })
}

// How the folder called copy takes f's place. The one that was there is then called old.
type Swap = moved | linked

fn Swap.prepare(self) {
  if self == :moved { return }
  main_host().run_function(() => {
    io.rename("f", "old")
    file_details.make_symlink("old", "f")
  })
}

fn Swap.make(self) {
  for (name, contents) in files_in("f") { write_file("copy/{name}", contents) }
  main_host().run_function(() => if self == :moved {
    io.rename("f", "old")
    io.rename("copy", "f")
  } else {
    io.remove("f")
    file_details.make_symlink("copy", "f")
  })
}

const swapped = "the change wasn't made, as the folder was moved or swapped while it waited"

test "a change whose folder is swapped while it waits changes neither folder" with scenarios {
  (change, how) = (each(Edit.all), each(Swap.all))
  with_filter("", () => {
    _ = output_of("add f lodash react")
    how.prepare()
    before = files_in("f")
    var copied = before
    outcome = run_after_waiting(change.arguments, change.input, each(true, false), () => {
      how.make()
      copied = files_in("f")
    })

    expect outcome == failure(3, swapped)
    expect files_in("old") == before and files_in("f") == copied
  })
}

// Swaps the folder as README.md says, unless a command has its lock. Returns the files that it had.
fn Swap.make_if_unlocked(self) -> Files? {
  main_host().run_function(() => {
    _lock = io.lock("f/", 0s) catch io.Error { reason: :busy, .. } { return none }
    @make()
    files_in("f")
  })
}

test "whenever a folder is swapped, a change is made at its path, or else fails and does no more"
    with scenarios {
  set_time_limit(120s)
  (change, how) = (each(Edit.all), each(Swap.all))
  with_tool(() => {
    start_again()
    _ = output_of(change.arguments, change.input)
    made = files_in("f")

    var operation = 0, failures = 0
    loop {
      operation += 1
      start_again()
      how.prepare()
      (outcome, attempt) = sim.pause_at_file_operation(
        operation,
        1m,
        () => run_command(change.arguments, input: change.input),
        _ => how.make_if_unlocked(),
      )

      at_swap = attempt else break
      if outcome.exit_code == 0 {
        expect files_in("f") == made
      } else {
        expect outcome == failure(3, swapped) and files_in("f") == at_swap
        expect files_in("old")
          == files_in("f").filter(((name, _)) => not name.starts_with("draft-"))
        failures += 1
      }
    }

    expect failures > 0
  })
}

test "a command that only reads answers for the folder that's there after its wait" with scenarios {
  command = each("check f vue", "count f vue", "stats f", "verify f", "audit f", "revision f")
  how = each(Swap.all)
  with_filter("", () => {
    how.prepare()
    outcome = run_after_waiting(command, "vue\n", shared: false, () => {
      how.make()
      _ = output_of("add f vue")
      remove_file("old/table-11")
    })

    expect outcome == CommandResult { stdout: output_of(command, "vue\n") }
  })
}

test "a create whose folder is swapped while it waits makes no filter" with scenarios {
  with_tool(() => {
    write_file("f/turnstile", "")
    before = files_in("f")
    expect run_after_waiting("create f", "", shared: true, () => Swap.moved.make())
      == failure(3, swapped)
    expect files_in("f") == before and files_in("old") == before
  })
}

fn set_permissions(mode: Int, umask: Int, group: Int = 0) {
  main_host().edit_disk(disk => disk.default_umask = umask)
  main_host().run_function(
    () => for name in io.list_names("f") {
      file_details.chown("f/{name}", none, group)
      file_details.chmod("f/{name}", mode)
    }
  )
}

// Returns a file's mode and its group.
fn permissions_of(name: Str) -> (Int, Int) {
  found = main_host().run_function(() => file_details.metadata("f/{name}", follow: false))
    else panic("{name} is missing")
  (found.mode, found.group)
}

test "a doubled table has the head's mode under a strict umask" with scenarios {
  with_filter("--capacity 1", () => {
    set_permissions(0o640, umask: 0o077)
    _ = output_of(each("grow f", "add f a b c d"))
    expect permissions_of("table-3").0 == 0o640
  })
}

test "a private filter's journal is private under a loose umask" with scenarios {
  with_filter("", () => {
    set_permissions(0o600, umask: 0o022)
    leave_pending("add f a")
    expect permissions_of("journal").0 == 0o600
  })
}

// What the group and everyone else may do, or in a umask may not.
type Rights = Int where 0 <= it <= 0o077

test "wherever a change stops, no file is more or less open than the head" (
  change: Edit,
  rights: Rights,
  umask: Rights,
  group: u8,
  is_turnstile_lost: Bool,
) with scenarios {
  set_time_limit(120s)
  mode = 0o600 + rights
  with_tool(() => {
    var operation = 0, was_killed = true
    while was_killed {
      operation += 1
      start_again()
      set_permissions(mode, umask, group)
      if is_turnstile_lost { remove_file("f/turnstile") }
      was_killed = kill_at(operation, change.arguments, input: change.input)
      for (name, contents) in files_in("f") {
        // A file may begin as its owner's alone, while it's empty and no other command would use
        // it.
        is_unused = contents.is_empty() and (name.starts_with(".") or name.starts_with("draft-"))
        found = permissions_of(name)
        expect found == (mode, Int(group)) or (is_unused and found.0 == 0o600)
      }

      _ = output_of("add f later")
      for name in file_names() { expect permissions_of(name) == (mode, Int(group)) }
    }
  })
}

test "a user who can't give a file the head's group changes nothing" with scenarios {
  change = each(Edit.all)
  with_tool(() => {
    main_host().edit_disk(disk => (disk.user, disk.group) = (1000, 7))
    start_again()
    set_permissions(0o640, umask: 0o022, group: 7)
    main_host().edit_disk(disk => disk.group = 1000)

    before = files_in("f")
    outcome = run_command(change.arguments, input: change.input)
    expect outcome.exit_code == 3 and outcome.stderr.contains("the head's permissions")
    expect files_in("f") == before
  })
}

test "a change deletes the part of a journal that an earlier build left" with scenarios {
  with_filter("", () => {
    write_file("f/.journal.380681e886cb2118.saving~", "the key")
    _ = output_of("add f a")
    expect file_names() == ["head", "table-11", "turnstile"]
  })
}

const no_filter = "there's no filter in that folder"

test "a filter that has lost its turnstile works, and the next change puts it back" with scenarios {
  with_filter("", () => {
    _ = output_of("add f lodash")
    remove_file("f/turnstile")
    expect output_of("check f lodash") == "maybe lodash\n" and not file_names().has("turnstile")
    expect output_of("add f vue") == "" and file_names().has("turnstile")
  })
}

test "a table with no head is a damaged filter" with scenarios {
  with_tool(() => {
    write_file("f/table-11", "what is left of a table\n")
    if each(true, false) { write_file("f/turnstile", "") }
    for command in ["check f lodash", "rebuild f --revision 0 --names 1", "add f vue"] {
      expect run_command(command, input: "lodash\n") == failure(3, no_head)
    }

    expect run_command("create f") == failure(1, "the folder isn't empty")
  })
}

// The commands that only read. An audit's list is lodash and react.
const queries: List<Text> = [
  "check f lodash", "count f lodash", "stats f", "verify f", "audit f", "revision f",
]

fn ask_all() -> List<CommandResult> {
  queries.map(query => run_command(query, input: "lodash\nreact\n"))
}

test "every command does the same without the turnstile" with scenarios {
  (change, is_pending) = (each(Edit.all), each(false, true))
  with_tool(() => {
    [usual, without] = [false, true].map(is_lost => {
      start_again()
      if is_pending { leave_pending("grow f --step-slots 1") }
      if is_lost { remove_file("f/turnstile") }
      (before, answers) = (files_in("f"), ask_all())
      expect files_in("f") == before
      (answers, output_of(change.arguments, change.input), files_in("f"))
    }) else panic("there are two")

    expect without == usual
  })
}

// What may be in a folder that has no head.
type Remnant = turnstile | unfinished_head | empty_table | used_table | journal | notes

test "a folder with no head is a damaged filter if it has a table and create would refuse it" (
  remnants: Set<Remnant>,
) with scenarios {
  with_filter("", () => {
    empty_table = bytes_of("f/table-11")
    _ = output_of("add f lodash react")
    _ = output_of("grow f")
    leave_pending("add f vue")
    whole = back_up()
    main_host().run_function(() => for name in io.list_names("f") { io.remove("f/{name}") })
    for remnant in remnants {
      match remnant {
        :turnstile => write_file("f/turnstile", "")
        :unfinished_head => write_file("f/.head.0a8f12cc5f9a0c03.saving~", "part of a head")
        :empty_table => write_file("f/table-11", empty_table)
        :used_table => write_file("f/table-12", whole["f/table-12"])
        :journal => write_file("f/journal", whole["f/journal"])
        :notes => write_file("f/notes.txt", "not a filter\n")
      }
    }

    is_refused = remnants.any(each => each is :used_table | :journal | :notes)
    has_table = remnants.any(each => each is :used_table | :empty_table)
    expected = failure(3, if has_table and is_refused { no_head } else { no_filter })
    before = files_in("f")
    for outcome in ask_all() { expect outcome == expected }
    for change in Edit.all {
      expect run_command(change.arguments, input: change.input) == expected
    }

    expect files_in("f") == before

    expect run_command("create f {key_option}").exit_code == Int(is_refused)
    if not is_refused { expect output_of("check f lodash") == "absent lodash\n" }
  })
}

test "a head with no other file is a filter's only if it's sound" with scenarios {
  with_filter("", () => {
    for name in ["table-11", "turnstile"] { remove_file("f/{name}") }
    expect output_of("rebuild f --revision 0 --names 0") == ""

    write_file("papers/head", "dear diary")
    expect run_command("add papers a") == failure(3, no_filter)
    expect files_in("papers").size == 1
  })
}

test "a folder with no table has no filter" with scenarios {
  with_tool(() => {
    write_file("papers/notes.txt", "not a filter\n")
    expect run_command("add papers vue") == failure(3, no_filter)

    write_file("f/turnstile", "")
    expect run_command("revision f") == failure(3, no_filter)
    expect output_of("create f {key_option}") == ""
    expect output_of("check f lodash") == "absent lodash\n"
  })
}
