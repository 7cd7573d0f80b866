// Doubling, by adds and by `grow`.
import io
import server/scenarios {
  main_host, power_loss, read_file_bytes, run_command, set_disk_fault, start_command, wait,
}
import ./helpers {
  audit_report, failure, files_in, numbered, output_of, put_back, result_of, stat, wide_slots,
  with_filter,
}

test "adds double the filter a little at a time, and the old table is then deleted" with scenarios {
  with_filter("", () => {
    _ = output_of("add f", numbered(0, 1536))
    expect stat("doubling") == "no"
    _ = output_of("add f", numbered(1536, 1546))
    expect stat("doubling") == "160 of 2048 slots moved"
    expect output_of("check f", numbered(0, 1546)) == numbered(0, 1546, "maybe ")

    _ = output_of("add f", numbered(1546, 1700))
    expect stat("doubling") == "no" and stat("slots") == "4096" and stat("remainder bits") == "24"
    expect output_of("check f", numbered(0, 1700)) == numbered(0, 1700, "maybe ")
    expect read_file_bytes("f/table-11") is none and read_file_bytes("f/journal") is none
  })
}

test "grow pauses and resumes, keeps the error rate, and stops at the minimum of bits"
    with scenarios {
  with_filter("--capacity 48 --fingerprint-bits 16", () => {
    _ = output_of("add f", numbered(0, 40))
    rate = stat("expected error rate")
    expect output_of("grow f --steps 2 --step-slots 10") == "paused with 20 of 64 slots moved\n"
    expect output_of("check f", numbered(0, 40)) == numbered(0, 40, "maybe ")
    expect output_of("grow f --step-slots 10") == "doubled to 128 slots\n"
    expect output_of("grow f") == "doubled to 256 slots\n"

    before = output_of("stats f")
    expect run_command("grow f")
      == failure(1, "can't grow, as too few fingerprint bits would remain in a slot")
    expect output_of("stats f") == before
    expect stat("remainder bits") == "8" and stat("expected error rate") == rate
    expect output_of("check f", numbered(0, 40)) == numbered(0, 40, "maybe ")
    expect run_command("grow f --steps 0").exit_code == 2
  })
}

test "whatever fails during grow, no name is lost, and it goes on from a whole step"
    with scenarios {
  with_filter("{wide_slots} --min-remainder-bits 45", () => {
    _ = output_of("add f", numbered(0, 700))
    _ = simulate(() => run_command("grow f --step-slots 400"))

    expect output_of("count f", numbered(0, 700)) == numbered(0, 700, "1 ")
    expect stat("doubling") is "no" | "400 of 1024 slots moved" | "800 of 1024 slots moved"
    if stat("slots") == "1024" { expect output_of("grow f") == "doubled to 2048 slots\n" }

    _ = output_of("add f name-700")
    power_loss()
    expect output_of("count f", numbered(0, 701)) == numbered(0, 701, "1 ")
    expect output_of("verify f") == "ok\n"
    expect stat("slots") == "2048" and read_file_bytes("f/table-10") is none
  })
}

test "other commands get their turn between the steps of a long grow" with scenarios {
  with_filter("", () => {
    _ = output_of("add f a b")
    set_disk_fault(:slow(20ms))
    grower = start_command("grow f --step-slots 16")
    wait(1s)

    others = ["check f a", "add f c", "remove f b"].map(arguments => start_command(arguments))
    for other in others { expect other.wait_for_exit(2s) == 0 }
    expect others[0].stdout() == "maybe a\n"
    expect stat("doubling") != "no" and grower.exit_code() is none

    expect grower.wait_for_exit(1m) == 0
    expect output_of("count f a b c") == "1 a\n0 b\n1 c\n" and stat("slots") == "4096"
  })
}

// The new table is smaller than the one that's doubling, the same size, or as large as its double.
test "a running grow stops when the filter is rebuilt" with scenarios {
  (names, slots) = each((3, "4"), (1000, "2048"), (2000, "4096"))
  with_filter("", () => {
    set_disk_fault(:slow(20ms))
    grower = start_command("grow f --step-slots 16")
    wait(1s)
    _ = output_of("rebuild f --revision 0 --names {names}", numbered(0, names))
    expect result_of(grower) == failure(1, "stopped growing, as the filter was rebuilt")
    expect stat("doubling") == "no" and stat("slots") == slots

    expect output_of("grow f --step-slots 1000").starts_with("doubled")
    expect run_command("audit f", input: numbered(0, names)) == audit_report([], names, 0)
  })
}

test "grow doesn't report a doubling that a restore has undone" with scenarios {
  with_filter("", () => {
    backup = files_in("f")
    if each(false, true) { _ = output_of("grow f") }
    set_disk_fault(:slow(20ms))
    grower = start_command("grow f --step-slots 16")
    wait(1s)
    main_host().run_function(() => {
      _turn = (io.lock("f/turnstile"), io.lock("f/"))
      put_back(backup)
    })

    expect result_of(grower) == failure(3, "stopped growing, as the filter's files were replaced")
    expect files_in("f") == backup
  })
}
