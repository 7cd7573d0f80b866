// A `check` that keeps running, as a server's does, while the filter changes.
import file_details
import io
import server/scenarios {
  HostProcess, becomes_true, main_host, read_file_bytes, remove_file, start_command, wait,
  write_file,
}
import ../pages { page_bytes }
import ./helpers {
  Crossing, Resize, bytes_of, draft_paths, file_names, files_in, key_option, kill_at_each_operation,
  leave_pending, names_just_before, numbered, output_of, prefixed, put_back, two_full_pages,
  wide_slots, with_filter, with_tool,
}

// Gives the names to a `check` that's running, which has to give this verdict on each.
fn expect_verdicts(checker: HostProcess, asked: [Text], verdict: Str) {
  expected = checker.stdout() + prefixed("{verdict} ", asked)
  checker.type_text(prefixed("", asked))
  _ = becomes_true(1s, () => checker.stdout() == expected)
  expect checker.stdout() == expected
}

test "check answers each line as soon as it's whole" with scenarios {
  with_filter("", () => {
    checker = start_command("check f")
    checker.type_text("a\nlef")
    expect becomes_true(1s, () => checker.stdout() == "absent a\n")
    checker.type_text("t-")
    checker.type_text("pad\n")
    expect becomes_true(1s, () => checker.stdout() == "absent a\nabsent left-pad\n")
    checker.close_input()
    expect checker.wait_for_exit(1s) == 0
  })
}

test "a check that keeps running sees each change" with scenarios {
  with_filter("--capacity 1", () => {
    checker = start_command("check f")
    for (change, verdict) in [
      ("add f b", "absent"),
      ("add f a c d e", "maybe"),
      ("remove f a", "absent"),
    ] {
      _ = output_of(change)
      expect_verdicts(checker, ["a"], verdict)
    }
  })
}

test "a check --fold that keeps running sees each change" with scenarios {
  with_filter("--capacity 1", () => {
    checker = start_command("check f --fold")
    for (change, verdict) in [
      ("add f ab", "absent"),
      ("add f a-b c d e", "maybe"),
      ("grow f --steps 1 --step-slots 4", "maybe"),
      ("remove f a-b", "absent"),
    ] {
      _ = output_of(change)
      expect_verdicts(checker, ["A_B", "a-b", "a..b", "A_B"], verdict)
    }

    leave_pending("add f a-b")
    expect_verdicts(checker, ["A_B"], "maybe")
  })
}

test "a check that keeps running is right while a journal is pending, and once it's replayed"
    with scenarios {
  crossing = each(Crossing.all)
  ends_doubling = crossing == :moved_to_new_page and each(false, true)
  crowd = names_just_before(crossing.end, 12)
  elsewhere = names_just_before(if crossing.end == 2048 { 4 } else { 2000 }, 2)
  (few, rest) = (crowd[..3], crowd[3..])
  is_add = crossing is :pushed_to_next_page | :pushed_to_new_page
  is_removal = crossing is :pulled_from_next_page | :pulled_from_new_page

  with_tool(() => {
    var journals_left = 0
    _ = kill_at_each_operation((edit killer) => {
      for name in ["head", "table-11", "table-12"] { remove_file("f/{name}") }
      _ = output_of("create f {key_option} {two_full_pages}")
      _ = output_of("add f {elsewhere.join(" ")}")
      (command, _) = crossing.prepare(crowd)
      stats_before = output_of("stats f")
      checker = start_command("check f")
      expect_verdicts(checker, few, "maybe")

      killer.run(if ends_doubling { "grow f" } else { command })
      is_pending = read_file_bytes("f/journal") is not none
      is_made = output_of("stats f") != stats_before
      expect is_made or (killer.has_killed and not is_pending)
      journals_left += Int(is_pending)

      of_few = if is_removal and is_made { "absent" } else { "maybe" }
      of_rest = if is_add and not is_made { "absent" } else { "maybe" }
      expect_verdicts(checker, few, of_few)
      expect_verdicts(checker, rest, of_rest)

      // A refused change replays the journal, and until it saves the head, the checker goes on with
      // the pages that it has. That replay is killed too, later each time, until it gets through.
      _ = kill_at_each_operation((edit replay_killer) => {
        replay_killer.run("remove f unknown", exit_code: 1)
        expect_verdicts(checker, few, of_few)
        expect_verdicts(checker, rest, of_rest)
      })

      expect read_file_bytes("f/journal") is none
      expect_verdicts(checker, elsewhere, "maybe")
      _ = output_of("add f later")
      expect_verdicts(checker, elsewhere + ["later"], "maybe")
      checker.close_input()
      expect checker.wait_for_exit(1s) == 0
    })

    expect journals_left >= 5
  })
}

fn whole_state() -> Text {
  output_of("revision f") + output_of("stats f") + output_of("count f", numbered(0, 800))
}

test "a check that keeps running is right wherever a rebuild is killed" with scenarios {
  resize = each(Resize.all)
  with_filter(wide_slots, () => {
    (command, list) = resize.prepare()
    (original, names_before, before) = (files_in("f"), file_names(), whole_state())
    _ = output_of(command, list)
    after = whole_state()

    var drafts_left = 0
    _ = kill_at_each_operation((edit killer) => {
      put_back(original)
      checker = start_command("check f")
      expect_verdicts(checker, ["name-0"], "maybe")
      killer.run(command, list)
      drafts_left += draft_paths().size
      is_made = whole_state() == after

      for _ in ["pending", "replayed"] {
        expect whole_state() == if is_made { after } else { before }
        expect_verdicts(checker, ["name-0"], if is_made { "absent" } else { "maybe" })
        expect_verdicts(checker, ["name-10", "name-50", "name-99"], "maybe")
        _ = output_of("add f")
      }

      expect file_names() == if is_made { ["head", resize.file, "turnstile"] } else { names_before }
      checker.close_input()
      expect checker.wait_for_exit(1s) == 0
    })

    expect drafts_left >= 5
  })
}

// Changes a file's contents, but not its identity, size or modification time.
fn overwrite_unnoticed(name: Str, contents: [u8]) {
  main_host().run_function(() => {
    file = io.open_to_write("f/{name}")
    before = file.stat()
    file.write_at(0, contents)
    file_details.set_metadata(file, modified: before.modified)
    expect file.stat() == before and before.size == contents.size
  })
}

test "a check that keeps running sees files that are overwritten with their times kept"
    with scenarios {
  is_pending = each(false, true)
  with_filter("", () => {
    empty = files_in("f")
    files: List<Text> = if is_pending { ["journal"] } else { ["head", "table-11"] }
    if is_pending { leave_pending("add f lodash") } else { _ = output_of("add f lodash") }
    with_lodash = files.map(name => (name, bytes_of("f/{name}")))

    put_back(empty)
    if is_pending { leave_pending("add f react") } else { _ = output_of("add f react") }
    checker = start_command("check f")
    expect_verdicts(checker, ["lodash"], "absent")

    for (name, contents) in with_lodash { overwrite_unnoticed(name, contents) }
    expect_verdicts(checker, ["lodash"], "maybe")
    expect_verdicts(checker, ["react"], "absent")
  })
}

test "a check that keeps running uses the good copy that has replaced a damaged table"
    with scenarios {
  with_filter("--capacity 10", () => {
    _ = output_of("add f lodash")
    write_file("good", bytes_of("f/table-4"))
    checker = start_command("check f")
    wait(1s)
    overwrite_unnoticed("table-4", List.filled(page_bytes, u8(1)))
    main_host().run_function(() => io.rename("good", "f/table-4"))
    expect_verdicts(checker, ["lodash"], "maybe")
  })
}
