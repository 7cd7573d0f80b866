// How commands that run at the same time take turns.
import server/scenarios {
  CommandResult, HostProcess, check_concurrent, remove_file, start_command, wait,
}
import ./helpers { numbered, output_of, run_after_waiting, with_filter }

// The filter has 15 names, and 8 of its 32 slots have been moved.
table Concurrent | arguments: Str {
  add            | "add f name-1 new"
  remove         | "remove f name-1 name-2"
  count          | "count f name-1 name-2 new"
  check_folded   | "check f --fold Name_1 NAME.2 New"
  grow           | "grow f"
}

test "two commands at once act as if one ran after the other" (
  first: Concurrent,
  second: Concurrent,
  is_turnstile_lost: Bool,
) with scenarios {
  with_filter("--capacity 24", () => {
    _ = output_of("add f", numbered(0, 15))
    _ = output_of("grow f --steps 1 --step-slots 8")
    if is_turnstile_lost { remove_file("f/turnstile") }
    check_concurrent(first.arguments, second.arguments, reads: [
      "stats f",
      "count f name-1 name-2 new",
    ])
  })
}

test "readers don't get past a change that's waiting, with or without the turnstile"
    with scenarios {
  with_filter("", () => {
    if each(false, true) { remove_file("f/turnstile") }
    var checkers = List<HostProcess>()
    outcome = run_after_waiting("add f a", "", shared: true, () => {
      checkers.push(start_command("check f a"))
      wait(1s)
    })

    expect outcome == CommandResult {}
    expect checkers[0].wait_for_exit(1s) == 0 and checkers[0].stdout() == "maybe a\n"
  })
}
