// These tests run the real main on a simulated machine. The filter is always in the folder f.
import server/scenarios {
  CommandResult, check_all_or_nothing, read_file, run_command, start_command, becomes_true,
  write_file,
}

const key_option = "--key 000102030405060708090a0b0c0d0e0f"

fn with_tool(scene: fn()) { scenarios.run(main, autostart: false, scene) }

// Runs a command that has to work, and returns what it prints.
fn output_of(arguments: Str, input: Str = "") -> Text {
  outcome = run_command(arguments, input: input)
  expect outcome.exit_code == 0 and outcome.stderr == ""
  outcome.stdout
}

fn with_filter(options: Str, scene: fn()) {
  with_tool(() => {
    expect output_of("create f {key_option} {options}") == ""
    scene()
  })
}

fn failure(exit_code: Int, message: Str) -> CommandResult {
  CommandResult { exit_code, stderr: "name-filter: {message}\n" }
}

test "a new filter is empty" with scenarios {
  with_tool(() => {
    expect output_of("create f") == ""
    expect output_of("stats f") == """
      names: 0
      fingerprints: 0
      slots: 2048
      used slots: 0
      fingerprint bits: 36
      remainder bits: 25
      min remainder bits: 8
      doubling: no
      expected error rate: 0

      """
  })
}

test "create refuses bad options, and overwrites nothing" with scenarios {
  with_filter("", () => {
    expect run_command("create f") == failure(1, "the folder isn't empty")
    write_file("papers/journal", "dear diary")
    expect run_command("create papers") == failure(1, "the folder isn't empty")
    expect read_file("papers/journal") == "dear diary"

    expect run_command("create g --capacity 193 --fingerprint-bits 16")
      == failure(2, "that capacity leaves too few fingerprint bits in a slot")
    for option in ["--fingerprint-bits 57", "--min-remainder-bits 0", "--key 12", "--capacity=-1"] {
      expect run_command("create g {option}").exit_code == 2
    }

    expect run_command("stats g") == failure(3, "g: no such file or folder")
    expect run_command("stats papers").exit_code == 3
  })
}

test "whatever fails, create makes a whole filter or none" with scenarios {
  with_tool(() => {
    write_file("f/table-5", "left by a create that was killed")
    check_all_or_nothing("create f {key_option}", reads: ["stats f"])
  })
}

test "every name is absent from a new filter" with scenarios {
  with_filter("", () => {
    expect output_of("check f left-pad -- -x") == "absent left-pad\nabsent -x\n"
    expect output_of("count f", input: "a\r\n\nb c") == "0 a\n0 \n0 b c\n"
    expect output_of("check f") == ""
    expect run_command("check g") == failure(3, "g: no such file or folder")
  })
}

test "check answers each line as soon as it's whole" with scenarios {
  with_filter("", () => {
    checker = start_command("check f")
    checker.type_text("a\nlef")
    expect becomes_true(1s, () => checker.stdout() == "absent a\n")
    checker.type_text("t-")
    checker.type_text("pad\n")
    expect becomes_true(1s, () => checker.stdout() == "absent a\nabsent left-pad\n")
    checker.close_input()
    expect checker.wait_for_exit(1s) == 0
  })
}
