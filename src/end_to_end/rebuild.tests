// Rebuilds: on their own, when something fails, beside other commands, and over a pending journal.
import server/scenarios {
  CommandResult, becomes_true, check_all_or_nothing, check_concurrent, main_host, power_loss,
  read_file_bytes, remove_file, run_command, set_disk_fault, start_command, wait, write_file,
}
import ../pages { page_bytes }
import ./helpers {
  File, Files, Harm, Listing, Resize, audit_report, bytes_of, draft_paths, failure, file_names,
  files_in, key_option, leave_pending, lines_of, numbered, output_of, result_of, stat, wide_slots,
  with_filter, without_drafts,
}

fn wrong_revision(current: Int) -> CommandResult {
  failure(1, "nothing was changed, as the current revision is {current}")
}

test "a rebuild needs the current revision and the list's count, and replaces the names"
    with scenarios {
  with_filter("--capacity 10 --fingerprint-bits 12", () => {
    _ = output_of("add f --serial 7", "lodash\nlodash\nreact\nleft-pad\n")
    (before, list) = (files_in("f"), "react\nvue\nlodash\n")
    expect run_command("rebuild f --revision 0 --names 3 --serial 8", input: list)
      == wrong_revision(1)
    expect run_command("rebuild f --revision 0 --names 3", input: "react\nvue\n")
      == failure(2, "nothing was changed, as --names is 3 but the list has 2")
    expect files_in("f") == before

    expect output_of("rebuild f --revision 1 --names 3 --fingerprint-bits 40", list) == ""
    expect output_of("stats f") == """
      names: 3
      fingerprints: 3
      slots: 4
      used slots: 3
      fingerprint bits: 40
      remainder bits: 38
      min remainder bits: 8
      doubling: no
      expected error rate: 0.00000000000273 (1 in 366503875925)
      last serial: 7

      """
    expect output_of("revision f") == "2\n"
    expect output_of("count f lodash vue left-pad") == "1 lodash\n1 vue\n0 left-pad\n"
    expect run_command("audit f", input: list) == audit_report([], 3, 0)
    expect file_names() == ["head", "table-2", "turnstile"]

    expect output_of("rebuild f --revision 2 --names 0 --serial 8 --min-remainder-bits 3") == ""
    expect stat("names") == "0" and stat("last serial") == "8"
    expect stat("fingerprint bits") == "40" and stat("min remainder bits") == "3"
  })
}

// The filter has revision 1, serial 5 and 24 bits, of which a slot keeps 20. The list has 16 names.
table BadRebuild | options: Str                                     | exit_code: Int {
  no_revision    | "--names 16"                                     | 2
  no_count       | "--revision 1"                                   | 2
  operand        | "a --revision 1 --names 16"                      | 2
  too_many_bits  | "--revision 1 --names 16 --fingerprint-bits 57"  | 2
  no_bits        | "--revision 1 --names 16 --min-remainder-bits 0" | 2
  long_list      | "--revision 0 --names 15 --serial 5"             | 2
  short_list     | "--revision 1 --names 72057594037927936"         | 2
  later_revision | "--revision 2 --names 16 --fingerprint-bits 30"  | 1
  used_serial    | "--revision 1 --names 16 --fingerprint-bits 30 --serial 5" | 1
  no_table       | "--revision 1 --names 16 --fingerprint-bits 21"  | 1
  overfull       | "--revision 1 --names 16 --serial 6"             | 1
}

test "a rebuild that's refused changes no file, and a 2 comes first" with scenarios {
  bad = each(BadRebuild.all)
  with_filter("--capacity 1 --fingerprint-bits 24 --min-remainder-bits 20", () => {
    _ = output_of("add f a --serial 5")
    before = files_in("f")
    refusal = run_command("rebuild f {bad.options}", input: numbered(0, 16))
    expect refusal.exit_code == bad.exit_code and refusal.stdout == ""
    expect run_command("rebuild f {bad.options}", input: "{numbered(0, 16)}a").exit_code == 2
    expect files_in("f") == before
    expect run_command("rebuild g {bad.options}", input: numbered(0, 16)).exit_code
      == if bad.exit_code == 2 { 2 } else { 3 }
  })
}

test "a rebuild fills the largest table just as far as an add would" (listed: Listing)
    with scenarios {
  bits = "--fingerprint-bits 6 --min-remainder-bits 2"
  with_filter("--capacity 1", () => {
    _ = output_of("create g {key_option} --capacity 12 {bits}")
    added = run_command("add g", input: lines_of(listed))
    expect run_command(
      "rebuild f --revision 0 --names {listed.size} {bits}",
      input: lines_of(listed),
    ) == added
    if added.exit_code == 0 {
      expect stat("slots")
        == if listed.size <= 3 { "4" } else if listed.size <= 6 { "8" } else { "16" }
      expect output_of("count f", numbered(0, 30)) == output_of("count g", numbered(0, 30))
      expect run_command("audit f", input: lines_of(listed)) == audit_report([], listed.size, 0)
    }
  })
}

test "whatever fails, a rebuild happens whole or not at all" with scenarios {
  resize = each(Resize.all)
  with_filter(wide_slots, () => {
    (command, list) = resize.prepare()
    check_all_or_nothing(command, input: list, reads: [
      "revision f",
      "stats f",
      "count f name-0 name-10 name-99 name-699 name-729",
      "verify f",
      "add f",  // If the disk fails once the journal is saved, the old table waits for this.
    ])
  })
}

test "whatever fails, a rebuild's exit code is true, and the next change tidies up" with scenarios {
  with_filter("--capacity 10", () => {
    _ = output_of("add f old both")
    outcome = simulate(
      () => run_command("rebuild f --revision 1 --names 7", input: "both\n{numbered(0, 6)}")
    )
    is_made = output_of("revision f") == "2\n"
    if outcome.exit_code is 0 | 1 | 2 | 3 { expect is_made == (outcome.exit_code == 0) }

    power_loss()
    counts = "{Int(not is_made)} old\n1 both\n{Int(is_made)} name-0\n"
    expect output_of("count f old both name-0") == counts
    _ = output_of("add f later")
    expect output_of("count f old both name-0") == counts

    // `simulate` may cut the power again, which can bring back the journal of that add.
    expect file_names().filter(name => name != "journal") == ["head", "table-4", "turnstile"]
  })
}

test "a journal whose draft is lost gives errors, until another rebuild" with scenarios {
  with_filter("--capacity {each(1, 1000)}", () => {
    _ = output_of("add f old")
    leave_pending("rebuild f --revision 1 --names 1", input: "new\n")
    for path in draft_paths() { remove_file(path) }
    for command in ["check f new", "add f a", "check f new", "verify f"] {
      expect run_command(command).exit_code == 3
    }

    _ = output_of("rebuild f --revision 2 --names 1", "new\n")
    expect output_of("check f new") == "maybe new\n"
  })
}

table Rival   | arguments: Str {
  add         | "add f new"
  remove      | "remove f name-1"
  take_serial | "add f --serial 9"
  keep_serial | "add f --serial 2"
  grow        | "grow f --steps 1 --step-slots 8"
  count       | "count f name-1 name-2 name-20"
  revision    | "revision f"
  rebuild     | "rebuild f --revision 1 --names 0"
}

test "a rebuild and another command at once act as if one ran after the other" with scenarios {
  (rival, is_first) = (each(Rival.all), each(true, false))
  serial = if rival == :take_serial { "--serial 5" } else { "" }
  (command, list) = ("rebuild f --revision 1 --names 20 {serial}", numbered(2, 22))
  reads: List<Text> = ["revision f", "stats f", "count f name-1 name-2 name-20 new"]
  with_filter("--capacity 24", () => {
    _ = output_of("add f", numbered(0, 15))
    if is_first {
      check_concurrent(command, rival.arguments, reads: reads, first_input: list)
    } else {
      check_concurrent(rival.arguments, command, reads: reads, second_input: list)
    }
  })
}

// Rebuilds a new filter with the name a, and runs `meanwhile` as the draft is being synced, or
// else its name. That's the last thing before the switch.
fn rebuild_beside(is_late: Bool = false, meanwhile: fn()) -> CommandResult {
  set_disk_fault(:slow(10s))
  rebuilder = start_command("rebuild f --revision 0 --names 1")
  rebuilder.type_text("a\n")
  wait(1s)
  expect output_of("check f a") == "absent a\n" and draft_paths().is_empty()
  rebuilder.close_input()
  expect becomes_true(1s, () => draft_paths().any(path => bytes_of(path).size > 0))
  if is_late { wait(11s) }

  set_disk_fault(:ok)
  meanwhile()
  expect rebuilder.exit_code() is none
  outcome = result_of(rebuilder, 1m)
  expect draft_paths().is_empty()
  outcome
}

test "other commands go on while a rebuild reads its list and writes its table" with scenarios {
  with_filter("", () => {
    outcome = rebuild_beside(() => {
      for command in ["check f a", "grow f", "add f --serial 4"] { _ = output_of(command) }
      leave_pending("grow f --steps 1 --step-slots 1")
    })

    expect outcome == CommandResult {} and output_of("check f a") == "maybe a\n"
    expect stat("last serial") == "4" and file_names() == ["head", "table-2", "turnstile"]
  })
}

test "a rebuild doesn't undo a change that's made while it works, even a killed one"
    with scenarios {
  is_killed = each(false, true)
  with_filter("", () => {
    outcome = rebuild_beside(() => if is_killed {
      leave_pending("add f b")
    } else {
      _ = output_of("add f b")
    })

    expect outcome == wrong_revision(1) and output_of("check f a b") == "absent a\nmaybe b\n"
  })
}

test "a rebuild changes nothing if its draft or the filter is replaced meanwhile" with scenarios {
  mishap = each("draft deleted", "draft replaced", "another key")
  with_filter("", () => {
    _ = output_of("create g")
    var before = Files()
    outcome = rebuild_beside(is_late: true, () => {
      [draft] = draft_paths() else panic("there's one draft")
      if mishap == "another key" {
        for name in ["head", "table-11"] { write_file("f/{name}", bytes_of("g/{name}")) }
      } else {
        remove_file(draft)
        if mishap == "draft replaced" { write_file(draft, "part of a copy") }
      }

      before = without_drafts(files_in("f"))  // It deletes whatever has its draft's name.
    })

    expect outcome == failure(3, "nothing was changed, as files were replaced during the rebuild")
    expect files_in("f") == before
  })
}

test "a rebuild mends a table that was lost while a journal was pending" with scenarios {
  with_filter("", () => {
    _ = output_of("add f", numbered(0, 500))
    leave_pending("add f name-500")
    remove_file("f/table-11")
    expect output_of("revision f") == "2\n"
    expect output_of("rebuild f --revision 2 --names 501", numbered(0, 501)) == ""
    expect run_command("audit f", input: numbered(0, 501)) == audit_report([], 501, 0)
  })
}

// A change that's left in its journal, and the number of names that were added before it.
table Pending      | names: Int | arguments: Str                                | revision: Int {
  one_table        | 700        | "add f new --serial 5"                        | 2
  doubling_begins  | 768        | "add f new --serial 5"                        | 2
  doubling_goes_on | 790        | "add f a b c d e f g h --serial 5"            | 2
  doubling_ends    | 831        | "add f new --serial 5"                        | 2
  removal          | 800        | "remove f name-1 name-2 name-3 --serial 5"    | 2
  step             | 790        | "grow f --step-slots 100"                     | 1
  rebuild          | 790        | "rebuild f --revision 1 --names 0 --serial 5" | 2
}

fn Pending.leave(self) {
  _ = output_of("add f --serial {if self == :step { 5 } else { 4 }}", numbered(0, @names))
  leave_pending(@arguments)
}

test "whatever is pending and whatever has become of the tables, a rebuild needs none of them" (
  pending: Pending,
  harms: [Harm?; 3],
  position: u16,
) with scenarios {
  set_time_limit(120s)
  with_filter(wide_slots, () => {
    pending.leave()
    paths = [File.smaller_table.path(), File.larger_table.path(), draft_paths().first() else "none"]
    for at, path in paths {
      if harms[at] is some(harm) and read_file_bytes(path)?.is_empty() == false {
        harm.befall(path, position)
      }
    }

    (command, list) = ("rebuild f --names 700 --revision", numbered(10, 710))
    expect run_command("{command} {pending.revision - 1}", input: list)
      == wrong_revision(pending.revision)
    expect run_command("{command} {pending.revision} --serial 5", input: list)
      == failure(1, "nothing was changed, as the last serial is already 5")

    expect output_of("{command} {pending.revision}", list) == ""
    expect run_command("audit f", input: list) == audit_report([], 700, 0)
    expect output_of("revision f") == "{pending.revision + 1}\n" and stat("last serial") == "5"
    expect file_names() == ["head", "table-10", "turnstile"]
  })
}

test "a rebuild fails if the head or the pending journal is damaged" (harm: Harm, position: u16)
    with scenarios {
  path = if harm == :delete { "f/head" } else { each("f/head", "f/journal") }
  with_filter("", () => {
    leave_pending("add f a")
    harm.befall(path, position)
    before = files_in("f")
    expect run_command("rebuild f --revision 1 --names 1", input: "a\n").exit_code == 3
    expect files_in("f") == before
  })
}

test "whatever fails, a rebuild over a pending journal is made, or else keeps that change"
    with scenarios {
  with_filter("--capacity 10", () => {
    leave_pending("add f old both --serial 1")
    expect output_of("revision f") == "1\n"  // Once it has been seen, the change has to last.
    outcome = simulate(() => run_command("rebuild f --revision 1 --names 2", input: "both\nnew\n"))
    is_made = output_of("revision f") == "2\n"
    if outcome.exit_code is 0 | 1 | 2 | 3 { expect is_made == (outcome.exit_code == 0) }

    power_loss()
    for _ in ["pending", "replayed"] {
      expect output_of("count f old both new")
        == "{Int(not is_made)} old\n1 both\n{Int(is_made)} new\n"
      expect stat("last serial") == "1"
      _ = output_of("add f")
    }
  })
}

test "a rebuild that has no room for its journal changes nothing, though one is pending"
    with scenarios {
  with_filter("", () => {
    leave_pending("add f a")
    before = files_in("f")
    main_host().edit_disk(disk => disk.free_bytes = page_bytes)  // This is enough for the draft.
    expect run_command("rebuild f --revision 1 --names 0").exit_code == 3
    expect files_in("f") == before
  })
}
