// The serial that a caller gives a change, and the revision that counts changes to the names.
import server/scenarios { power_loss, run_command }
import ./helpers { failure, leave_pending, output_of, stat, with_filter }

test "a serial has to be above every earlier one" with scenarios {
  with_filter("", () => {
    _ = output_of("add f a a --serial 7")
    _ = output_of("add f b")
    for command in ["add f c --serial 7", "remove f a --serial 0"] {
      expect run_command(command)
        == failure(1, "nothing was changed, as the last serial is already 7")
    }

    expect run_command("remove f c --serial 9").exit_code == 1  // A refused change uses no serial.
    _ = output_of("remove f a --serial 8")
    expect output_of("count f a b c") == "1 a\n1 b\n0 c\n" and stat("last serial") == "8"
  })
}

test "whatever fails, a removal that's repeated with its serial happens once" with scenarios {
  with_filter("", () => {
    _ = output_of("add f a a a")
    first = simulate(() => run_command("remove f a --serial 1"))
    second = run_command("remove f a --serial 1")

    // The exit codes 1 and 3 promise that nothing was changed.
    if first.exit_code is 1 | 3 { expect second.exit_code == 0 }
    if first.exit_code == 0 { expect second.exit_code == 1 }

    power_loss()
    expect output_of("count f a") == "2 a\n"
  })
}

test "only a change to the names raises the revision" with scenarios {
  with_filter("--capacity 1 --fingerprint-bits 24 --min-remainder-bits 21", () => {
    expect output_of("revision f") == "0\n"
    for (command, exit_code, revision) in [
      ("add f a b", 0, 1),
      ("add f --serial 1", 0, 1),
      ("remove f", 0, 1),
      ("grow f --steps 1 --step-slots 2", 0, 1),
      ("remove f a", 0, 2),
      ("remove f b c", 1, 2),
      ("add f c --serial 1", 1, 2),
      ("add f b", 0, 3),
      ("grow f", 1, 3),
      ("add f c d e f g h i j", 1, 3),
    ] {
      expect run_command(command).exit_code == exit_code
      expect output_of("revision f") == "{revision}\n"
    }

    expect run_command("revision g") == failure(3, "g: no such file or folder")
  })
}

test "the revision counts a change whose journal is pending" with scenarios {
  with_filter("", () => {
    leave_pending("add f a")
    expect output_of("revision f") == "1\n"
    _ = output_of("add f")
    expect output_of("revision f") == "1\n"
  })
}
