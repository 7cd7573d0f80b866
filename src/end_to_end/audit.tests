// Comparing a filter with a list, by `audit`.
import server/scenarios { CommandResult, check_concurrent, run_command, start_command, wait }
import ./helpers {
  Listing, audit_report, cut_off, failure, files_in, hash_of, leave_pending, lines_of, numbered,
  output_of, stat, wide_slots, with_filter,
}

test "an audit prints what's missing and counts what's left, and changes nothing" with scenarios {
  with_filter("--capacity 10 --fingerprint-bits 12", () => {
    expect output_of("audit f") == "listed: 0\nmissing: 0\nsurplus: 0\n"
    _ = output_of("add f --serial 7", "lodash\nlodash\nreact\nleft-pad\n")
    before = files_in("f")
    expect run_command("audit f", input: "react\nvue\r\nlodash\nreact\n") == CommandResult {
      exit_code: 1,
      stdout: "missing vue\nmissing react\nlisted: 4\nmissing: 2\nsurplus: 2\n",
    }

    whole = "\u{feff}lodash\r\nreact\nleft-pad\nlodash\n"
    expect run_command("audit f", input: whole) == audit_report([], 4, 0)
    expect run_command("audit f", input: "{whole}\n") == audit_report([""], 5, 0)
    expect run_command("audit f") == audit_report([], 0, 4)

    expect run_command("audit f", input: "react\nlodash") == failure(2, cut_off)
    expect run_command("audit g", input: "react\nlodash") == failure(2, cut_off)
    expect run_command("audit g", input: whole) == failure(3, "g: no such file or folder")
    expect run_command("audit f react").exit_code == 2
    expect files_in("f") == before
  })
}

type Moved = Int where 1 <= it <= 64

// With 7-bit fingerprints, some of the 30 names share one.
test "an audit agrees with a count of fingerprints, at any point of a doubling" (
  added: Listing,
  listed: Listing,
  moved: Moved?,
) with scenarios {
  var counts = Map<u64, Int>(), missing = List<Text>()
  for number in added { counts.increment(hash_of("name-{number}") >> 57) }
  for number in listed {
    edit left = counts.get_or_insert(hash_of("name-{number}") >> 57, 0)
    if left > 0 { left -= 1 } else { missing.push("name-{number}") }
  }

  with_filter("--capacity 24 --fingerprint-bits 7 --min-remainder-bits 1", () => {
    _ = output_of("add f", lines_of(added))
    if moved is some(slots) and stat("slots") == "32" {
      _ = output_of("grow f --steps 1 --step-slots {slots}")
    }

    expect run_command("audit f", input: lines_of(listed))
      == audit_report(missing, listed.size, counts.values().sum())
  })
}

test "an audit reads through a pending journal, and leaves it" with scenarios {
  with_filter(wide_slots, () => {
    _ = output_of("add f", numbered(1, 800))
    leave_pending("add f name-0")
    before = files_in("f")
    expect run_command("audit f", input: numbered(0, 800)) == audit_report([], 800, 0)
    expect files_in("f") == before
  })
}

test "an audit sees one state of a filter that's being changed" with scenarios {
  other = each("add f", "remove f", "grow f")
  with_filter(wide_slots, () => {
    _ = output_of("add f", numbered(0, 800))
    (whole, some_names) = (numbered(0, 800), numbered(0, 40))
    check_concurrent(
      "audit f",
      other,
      reads: ["stats f"],
      first_input: whole,
      second_input: some_names,
    )
  })
}

test "an audit's slow sender holds nobody up" with scenarios {
  with_filter("", () => {
    auditor = start_command("audit f")
    auditor.type_text("a\n")
    wait(1s)
    _ = output_of("add f a b")
    auditor.type_text("b\n")
    auditor.close_input()
    expect auditor.wait_for_exit(1s) == 0
  })
}
