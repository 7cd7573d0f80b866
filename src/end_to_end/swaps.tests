// A folder that's swapped for a copy while a command is using it.
import file_details
import io
import sim
import server/scenarios { CommandResult, main_host, remove_file, run_command, write_file }
import ./helpers {
  Edit, Files, failure, files_in, output_of, run_after_waiting, start_again, with_filter, with_tool,
  without_drafts,
}

// How the folder called copy takes f's place. The one that was there is then called old.
type Swap = moved | linked

fn Swap.prepare(self) {
  if self == :moved { return }
  main_host().run_function(() => {
    io.rename("f", "old")
    file_details.make_symlink("old", "f")
  })
}

fn Swap.make(self) {
  for name, contents in files_in("f") { write_file("copy/{name}", contents) }
  main_host().run_function(() => if self == :moved {
    io.rename("f", "old")
    io.rename("copy", "f")
  } else {
    io.remove("f")
    file_details.make_symlink("copy", "f")
  })
}

const swapped = "the change wasn't made, as the folder was moved or swapped while it waited"

test "a change whose folder is swapped while it waits changes neither folder" with scenarios {
  (change, how) = (each(Edit.all), each(Swap.all))
  with_filter("", () => {
    _ = output_of("add f lodash react")
    how.prepare()
    before = files_in("f")
    var copied = before
    outcome = run_after_waiting(change.arguments, change.input, each(true, false), () => {
      how.make()
      copied = files_in("f")
    })

    expect outcome == failure(3, swapped)
    expect files_in("old") == before and files_in("f") == copied
  })
}

// Swaps the folder as README.md says, unless a command has its lock. Returns the files that it had.
fn Swap.make_if_unlocked(self) -> Files? {
  main_host().run_function(() => {
    _lock = io.lock("f/", 0s) catch io.Error { reason: :busy, .. } { return none }
    @make()
    files_in("f")
  })
}

test "whenever a folder is swapped, a change is made at its path, or else fails and does no more"
    with scenarios {
  set_time_limit(120s)
  (change, how) = (each(Edit.all), each(Swap.all))
  with_tool(() => {
    start_again()
    _ = output_of(change.arguments, change.input)
    made = files_in("f")

    var operation = 0, failures = 0
    loop {
      operation += 1
      start_again()
      how.prepare()
      (outcome, attempt) = sim.pause_at_file_operation(
        operation,
        1m,
        () => run_command(change.arguments, input: change.input),
        _ => how.make_if_unlocked(),
      )

      at_swap = attempt else break
      if outcome.exit_code == 0 {
        expect files_in("f") == made
      } else {
        expect outcome == failure(3, swapped) and files_in("f") == at_swap
        expect files_in("old") == without_drafts(files_in("f"))
        failures += 1
      }
    }

    expect failures > 0
  })
}

test "a command that only reads answers for the folder that's there after its wait" with scenarios {
  command = each("check f vue", "count f vue", "stats f", "verify f", "audit f", "revision f")
  how = each(Swap.all)
  with_filter("", () => {
    how.prepare()
    outcome = run_after_waiting(command, "vue\n", shared: false, () => {
      how.make()
      _ = output_of("add f vue")
      remove_file("old/table-11")
    })

    expect outcome == CommandResult { stdout: output_of(command, "vue\n") }
  })
}

test "a create whose folder is swapped while it waits makes no filter" with scenarios {
  with_tool(() => {
    write_file("f/turnstile", "")
    before = files_in("f")
    expect run_after_waiting("create f", "", shared: true, () => Swap.moved.make())
      == failure(3, swapped)
    expect files_in("f") == before and files_in("old") == before
  })
}
