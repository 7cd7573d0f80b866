// Adds and removals, each of which happens whole or not at all.
import server/scenarios { check_all_or_nothing, power_loss, run_command }
import ./helpers { failure, numbered, output_of, stat, wide_slots, with_filter }

test "added names are found and counted" with scenarios {
  with_filter("", () => {
    expect output_of("add f a b a") == ""
    expect output_of("add f", input: "a\r\nc\n") == ""
    expect output_of("check f a b c d A") == "maybe a\nmaybe b\nmaybe c\nabsent d\nabsent A\n"
    expect output_of("count f a b d") == "3 a\n1 b\n0 d\n"
    expect stat("names") == "5" and stat("fingerprints") == "3" and stat("used slots") == "4"
    expect stat("expected error rate") == "0.0000000000437 (1 in 22906492245)"
  })
}

const overfull =
  "nothing was added, as the filter would overfill and has no fingerprint bit to spare for growth"

test "an add that doesn't fit is refused as a whole" with scenarios {
  with_filter("--capacity 1 --fingerprint-bits 24 --min-remainder-bits 20", () => {
    _ = output_of("add f", numbered(0, 10))
    expect run_command("add f", input: numbered(10, 16)) == failure(1, overfull)
    expect stat("names") == "10"
    _ = output_of("add f", numbered(10, 15))
  })
}

test "a name stays until it's been removed as often as it was added" with scenarios {
  with_filter("", () => {
    _ = output_of("add f a a b")
    expect output_of("remove f a b") == ""
    expect output_of("count f a b") == "1 a\n0 b\n"
    expect run_command("remove f a b")
      == failure(1, `nothing was removed, as "b" isn't in the filter`)
    expect run_command("remove f a a")
      == failure(1, `nothing was removed, as "a" isn't in the filter`)
    expect output_of("remove f", input: "a\n") == ""
    expect output_of("check f a") == "absent a\n" and stat("used slots") == "0"
  })
}

test "removing half of many colliding names hides none of the rest" with scenarios {
  with_filter("--capacity 1 --fingerprint-bits 10 --min-remainder-bits 1", () => {
    _ = output_of("add f", numbered(0, 200))
    expect stat("fingerprints").to_int() is some(distinct) and distinct < 195
    expect stat("doubling") != "no"
    _ = output_of("remove f", numbered(0, 100))
    expect output_of("check f", numbered(100, 200)) == numbered(100, 200, "maybe ")
  })
}

// How many names there are before an add, and after it.
table Stage        | before: Int | after: Int {
  one_table        | 700         | 720
  doubling_begins  | 760         | 790
  doubling_goes_on | 790         | 810
  doubling_ends    | 810         | 840
}

test "whatever fails, an add happens whole or not at all" with scenarios {
  stage = each(Stage.all)
  with_filter(wide_slots, () => {
    _ = output_of("add f", numbered(0, stage.before))
    sample = List.filled_by(42, i => "name-{20 * i}").join(" ")
    check_all_or_nothing("add f", input: numbered(stage.before, stage.after), reads: [
      "stats f",
      "count f {sample}",
    ])
  })
}

test "whatever fails, a removal happens whole or not at all" with scenarios {
  with_filter(wide_slots, () => {
    _ = output_of("add f", numbered(0, 800))
    check_all_or_nothing("remove f", input: numbered(0, 20), reads: [
      "stats f",
      "count f name-0 name-19 name-20",
    ])
  })
}

// An operator who sees the serial in `stats` won't send the change again.
test "a change that a reader has seen survives a power cut, even if its writer was killed"
    with scenarios {
  with_filter("", () => {
    _ = simulate(only: [:crash], () => run_command("add f a --serial 1"))
    is_seen = stat("last serial") == "1"
    power_loss()
    expect output_of("check f a") == if is_seen { "maybe a\n" } else { "absent a\n" }
  })
}
