// Many different commands in a row, on one filter.
import server/scenarios { power_loss, run_command }
import ./helpers {
  Listing, Name, audit_report, failure, lines_of, numbered, output_of, stat, with_filter,
}

// With 6-bit fingerprints, async shares one with a name that stays.
test "a small filter goes through an add, a paused doubling and a removal, to its last bit"
    with scenarios {
  with_filter("--capacity 6 --fingerprint-bits 6 --min-remainder-bits 2", () => {
    expect output_of("add f --serial 5", "left-pad\nasync\nchalk\nuuid\nlodash\n") == ""
    expect output_of("grow f --steps 1 --step-slots 4") == "paused with 4 of 8 slots moved\n"
    expect output_of("remove f --serial 6 async uuid") == ""
    expect run_command("remove f --serial 6 async uuid")
      == failure(1, "nothing was changed, as the last serial is already 6")
    expect output_of("grow f") == "doubled to 16 slots\n"
    expect run_command("grow f")
      == failure(1, "can't grow, as too few fingerprint bits would remain in a slot")
    expect output_of("count f left-pad chalk lodash async react")
      == "1 left-pad\n1 chalk\n1 lodash\n1 async\n0 react\n"
  })
}

type Action =
  | add(Name)
  | add_many(Name)
  | remove(u8)
  | rebuild(Listing)
  | grow_a_little
  | lose_power

type Actions = List<Action> where it.size <= 20

// These fingerprints are so long that no two of the names share one, so every count is exact.
test "the commands agree with a plain list of names" (actions: Actions) with scenarios {
  with_filter("--capacity 1", () => {
    var registered = List<Int>(), revision = 0
    for action in actions {
      match action {
        :add(number) => {
          _ = output_of("add f name-{number}")
          registered.push(number)
          revision += 1
        }
        :add_many(end) => {
          _ = output_of("add f", numbered(0, end))
          for number in 0..end { registered.push(number) }
          if end > 0 { revision += 1 }
        }
        :remove(choice) => if registered.size > 0 {
          _ = output_of("remove f name-{registered.remove(Int(choice) % registered.size)}")
          revision += 1
        }
        :rebuild(listed) => {
          _ = output_of("rebuild f --revision {revision} --names {listed.size}", lines_of(listed))
          expect stat("doubling") == "no"
          expect run_command("audit f", input: lines_of(listed)) == audit_report([], listed.size, 0)
          registered = listed.map(number => number)
          revision += 1
        }
        :grow_a_little => _ = output_of("grow f --steps 1 --step-slots 3")
        :lose_power => power_loss()
      }

      expected =
        List.filled_by(30, number => "{registered.count(each => each == number)} name-{number}\n")
      expect output_of("count f", numbered(0, 30)) == expected.join("")
      expect output_of("revision f") == "{revision}\n"
    }

    expect stat("names") == "{registered.size}" and output_of("verify f") == "ok\n"
  })
}
