// Journals that are damaged, or don't belong with the head.
import server/scenarios { remove_file, run_command, write_file }
import ./helpers {
  Files, bytes_of, failure, files_in, leave_pending, output_of, put_back, with_filter,
}

test "a damaged journal is an error, and isn't skipped" with scenarios {
  with_filter("", () => {
    write_file("f/journal", "not a whole journal")
    for command in ["check f a", "add f a"] {
      expect run_command(command) == failure(3, "f/journal is damaged: it fails its checksum")
    }
  })
}

const stray_journal = "f/journal is damaged: it doesn't belong with the head"

test "an old journal doesn't undo later changes" with scenarios {
  with_filter("", () => {
    leave_pending("add f a")
    old_journal = bytes_of("f/journal")
    _ = output_of("add f b")
    write_file("f/journal", old_journal)
    for command in ["check f b", "verify f", "add f c"] {
      expect run_command(command) == failure(3, stray_journal)
    }

    remove_file("f/journal")
    expect output_of("check f a b") == "maybe a\nmaybe b\n"
  })
}

// Returns the journal of a change that's killed on a copy of the filter.
fn journal_of_copy(arguments: Str) -> List<u8> {
  original = files_in("f")
  leave_pending(arguments)
  contents = bytes_of("f/journal")
  put_back(original)
  contents
}

fn expect_stray_journal() {
  before = files_in("f")
  for command in ["check f lodash", "stats f", "add f a", "grow f"] {
    expect run_command(command) == failure(3, stray_journal)
  }

  expect files_in("f") == before
}

test "a journal from a copy that has had other changes is an error" with scenarios {
  with_filter("--capacity 10", () => {
    stray = journal_of_copy("add f react")
    _ = output_of("add f lodash")
    write_file("f/journal", stray)
    expect_stray_journal()
  })
}

test "a journal from a copy is an error, even if it has had just one change more" with scenarios {
  with_filter("--capacity 10", () => {
    empty = files_in("f")
    _ = output_of("add f vue")
    stray = journal_of_copy("add f react")
    put_back(empty)
    _ = output_of("add f lodash")
    write_file("f/journal", stray)
    expect_stray_journal()
  })
}

type Turn = Int where 0 <= it < 4

test "a journal is used only with the head from just before or after it" (
  grows: [Bool; 4],
  journal_turn: Turn,
  other_turn: Turn,
  is_foreign: Bool,
) with scenarios {
  with_filter("--capacity 1", () => {
    var journals = List<List<u8>>(), backups = List<Files>(), reports = List<Text>()
    for turn, is_grow in grows {
      leave_pending(if is_grow { "grow f" } else { "add f name-{turn}" })
      journals.push(bytes_of("f/journal"))
      expect run_command("remove f unknown").exit_code == 1  // This only replays the journal.
      backups.push(files_in("f"))
      reports.push(output_of("stats f"))
    }

    put_back(backups[other_turn])
    if is_foreign {
      put_back(Map())
      _ = output_of("create f")
    }

    write_file("f/journal", journals[journal_turn])
    if not is_foreign and journal_turn - other_turn is 0 | 1 {
      expect output_of("stats f") == reports[journal_turn]
      expect output_of("add f") == "" and output_of("verify f") == "ok\n"
    } else {
      expect_stray_journal()
    }
  })
}

table Update | arguments: Str {
  add_lodash | "add f lodash"
  add_react  | "add f react"
  add_none   | "add f"
  grow_a_bit | "grow f --steps 1 --step-slots 3"
  grow       | "grow f"
}

type Updates = List<Update> where it.size <= 3

test "however two copies go on, one's journal is used only with the files before or after it" (
  ours: Updates,
  theirs: Updates,
  killed: Update,
) with scenarios {
  with_filter("--capacity 10", () => {
    var our_history: List<Files> = [files_in("f")]
    for update in ours {
      _ = output_of(update.arguments)
      our_history.push(files_in("f"))
    }

    put_back(our_history[0])
    for update in theirs { _ = output_of(update.arguments) }
    (before, their_journal) = (files_in("f"), journal_of_copy(killed.arguments))
    _ = output_of(killed.arguments)
    (after, counts) = (files_in("f"), output_of("count f lodash react"))

    for files in our_history {
      put_back(files)
      write_file("f/journal", their_journal)
      if files == before or files == after {
        expect output_of("count f lodash react") == counts
        expect run_command("remove f unknown").exit_code == 1  // This only replays the journal.
        expect files_in("f") == after
      } else {
        expect_stray_journal()
      }
    }
  })
}
