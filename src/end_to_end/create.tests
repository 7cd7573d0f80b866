// Making a filter, and what `create` refuses to overwrite.
import server/scenarios {
  check_all_or_nothing, read_file, read_file_bytes, remove_file, run_command, write_file,
}
import ../pages
import ./helpers {
  Stranger, bytes_of, failure, key_option, kill_at_each_operation, no_head, output_of, with_filter,
  with_tool,
}

test "a new filter is empty" with scenarios {
  with_tool(() => {
    expect output_of("create f") == ""
    expect output_of("stats f") == """
      names: 0
      fingerprints: 0
      slots: 2048
      used slots: 0
      fingerprint bits: 36
      remainder bits: 25
      min remainder bits: 8
      doubling: no
      expected error rate: 0
      last serial: none

      """
  })
}

test "every name is absent from a new filter" with scenarios {
  with_filter("", () => {
    expect output_of("check f left-pad -- -x") == "absent left-pad\nabsent -x\n"
    expect output_of("count f", input: "a\r\n\nb c") == "0 a\n0 \n0 b c\n"
    expect output_of("check f") == ""
    expect run_command("check g") == failure(3, "g: no such file or folder")
  })
}

test "create refuses bad options, and overwrites nothing" with scenarios {
  with_filter("", () => {
    expect run_command("create f") == failure(1, "the folder isn't empty")
    write_file("papers/journal", "dear diary")
    expect run_command("create papers") == failure(1, "the folder isn't empty")
    expect read_file("papers/journal") == "dear diary"

    expect run_command("create g --capacity 193 --fingerprint-bits 16")
      == failure(2, "that capacity leaves too few fingerprint bits in a slot")
    for option in ["--fingerprint-bits 57", "--min-remainder-bits 0", "--key 12", "--capacity=-1"] {
      expect run_command("create g {option}").exit_code == 2
    }

    expect run_command("stats g") == failure(3, "g: no such file or folder")
    expect run_command("stats papers").exit_code == 3
  })
}

test "create refuses a folder whose files are only named like tables" with scenarios {
  with_tool(() => {
    for name in ["table-00", "table-01"] { write_file("parts/{name}", "rows from split -d") }
    expect run_command("create parts") == failure(1, "the folder isn't empty")
  })
}

test "create refuses a folder with anyone's data in it" (stranger: Stranger, has_leftovers: Bool)
    with scenarios {
  with_tool(() => {
    if has_leftovers {
      _ = output_of("create f")
      remove_file("f/head")
    }

    write_file("f/{stranger.file()}", stranger.contents())
    expect run_command("create f") == failure(1, "the folder isn't empty")
    expect bytes_of("f/{stranger.file()}") == stranger.contents()
  })
}

test "create doesn't put an empty filter in place of one that has lost its head" with scenarios {
  with_filter("", () => {
    _ = output_of("add f a")
    remove_file("f/head")
    expect run_command("create f") == failure(1, "the folder isn't empty")
    expect run_command("check f a") == failure(3, no_head)
  })
}

test "create refuses whatever is left of a filter that had a name" (name: u16) with scenarios {
  with_filter("--capacity 10000", () => {
    _ = output_of("add f name-{name}")
    for lost in each(["head"], ["head", "turnstile"]) { remove_file("f/{lost}") }
    expect run_command("create f") == failure(1, "the folder isn't empty")
  })
}

test "whatever fails, create makes a whole filter or none" with scenarios {
  with_tool(() => {
    write_file("f/table-5", pages.empty_image(7, 0).bytes)  // left by a create that was killed
    check_all_or_nothing("create f {key_option}", reads: ["verify f", "stats f"])
  })
}

test "a create that was killed at any point can be run again" with scenarios {
  with_tool(() => {
    kills = kill_at_each_operation((edit killer) => {
      folder = "f{killer.operation}"
      killer.run("create {folder} --capacity 10000")
      if read_file_bytes("{folder}/head") is none { _ = output_of("create {folder}") }
      expect output_of("verify {folder}") == "ok\n"
    })

    expect kills >= 5
  })
}
