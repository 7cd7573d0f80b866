// Folders that lack a turnstile or a head, or have files that the filter doesn't use.
import io
import server/scenarios {
  CommandResult, main_host, read_file_bytes, remove_file, run_command, write_file,
}
import ./helpers {
  Edit, Stranger, bytes_of, failure, file_names, files_in, key_option, leave_pending, no_head,
  output_of, start_again, with_filter, with_tool,
}

test "a filter that has lost its turnstile works, and the next change puts it back" with scenarios {
  with_filter("", () => {
    _ = output_of("add f lodash")
    remove_file("f/turnstile")
    expect output_of("check f lodash") == "maybe lodash\n" and not file_names().has("turnstile")
    expect output_of("add f vue") == "" and file_names().has("turnstile")
  })
}

// The commands that only read. An audit's list is lodash and react.
const queries: List<Text> = [
  "check f lodash", "count f lodash", "stats f", "verify f", "audit f", "revision f",
]

fn ask_all() -> List<CommandResult> {
  queries.map(query => run_command(query, input: "lodash\nreact\n"))
}

test "every command does the same without the turnstile" with scenarios {
  (change, is_pending) = (each(Edit.all), each(false, true))
  with_tool(() => {
    [usual, without] = [false, true].map(is_lost => {
      start_again()
      if is_pending { leave_pending("grow f --step-slots 1") }
      if is_lost { remove_file("f/turnstile") }
      (before, answers) = (files_in("f"), ask_all())
      expect files_in("f") == before
      (answers, output_of(change.arguments, change.input), files_in("f"))
    }) else panic("there are two")

    expect without == usual
  })
}

test "a table with no head is a damaged filter" with scenarios {
  with_tool(() => {
    write_file("f/table-11", "what is left of a table\n")
    if each(true, false) { write_file("f/turnstile", "") }
    for command in ["check f lodash", "rebuild f --revision 0 --names 1", "add f vue"] {
      expect run_command(command, input: "lodash\n") == failure(3, no_head)
    }

    expect run_command("create f") == failure(1, "the folder isn't empty")
  })
}

const no_filter = "there's no filter in that folder"

test "a folder with no table has no filter" with scenarios {
  with_tool(() => {
    write_file("papers/notes.txt", "not a filter\n")
    expect run_command("add papers vue") == failure(3, no_filter)

    write_file("f/turnstile", "")
    expect run_command("revision f") == failure(3, no_filter)
    expect output_of("create f {key_option}") == ""
    expect output_of("check f lodash") == "absent lodash\n"
  })
}

// What may be in a folder that has no head.
type Remnant = turnstile | unfinished_head | empty_table | used_table | journal | notes

test "a folder with no head is a damaged filter if it has a table and create would refuse it" (
  remnants: Set<Remnant>,
) with scenarios {
  with_filter("", () => {
    empty_table = bytes_of("f/table-11")
    _ = output_of("add f lodash react")
    _ = output_of("grow f")
    leave_pending("add f vue")
    whole = files_in("f")
    main_host().run_function(() => for name in io.list_names("f") { io.remove("f/{name}") })
    for remnant in remnants {
      match remnant {
        :turnstile => write_file("f/turnstile", "")
        :unfinished_head => write_file("f/.head.0a8f12cc5f9a0c03.saving~", "part of a head")
        :empty_table => write_file("f/table-11", empty_table)
        :used_table => write_file("f/table-12", whole["table-12"])
        :journal => write_file("f/journal", whole["journal"])
        :notes => write_file("f/notes.txt", "not a filter\n")
      }
    }

    is_refused = remnants.any(each => each is :used_table | :journal | :notes)
    has_table = remnants.any(each => each is :used_table | :empty_table)
    expected = failure(3, if has_table and is_refused { no_head } else { no_filter })
    before = files_in("f")
    for outcome in ask_all() { expect outcome == expected }
    for change in Edit.all {
      expect run_command(change.arguments, input: change.input) == expected
    }

    expect files_in("f") == before

    expect run_command("create f {key_option}").exit_code == Int(is_refused)
    if not is_refused { expect output_of("check f lodash") == "absent lodash\n" }
  })
}

test "a head with no other file is a filter's only if it's sound" with scenarios {
  with_filter("", () => {
    for name in ["table-11", "turnstile"] { remove_file("f/{name}") }
    expect output_of("rebuild f --revision 0 --names 0") == ""

    write_file("papers/head", "dear diary")
    expect run_command("add papers a") == failure(3, no_filter)
    expect files_in("papers").size == 1
  })
}

test "a change deletes no file that couldn't be one of the filter's" (stranger: Stranger)
    with scenarios {
  if stranger.name is :turnstile | :numbered(2..=55) { return }
  with_filter("", () => {
    write_file("f/{stranger.file()}", stranger.contents())
    _ = output_of("grow f")
    expect read_file_bytes("f/{stranger.file()}") == stranger.contents()
  })
}

test "a change deletes the part of a journal that an earlier build left" with scenarios {
  with_filter("", () => {
    write_file("f/.journal.380681e886cb2118.saving~", "the key")
    _ = output_of("add f a")
    expect file_names() == ["head", "table-11", "turnstile"]
  })
}
