// Heads and tables that are damaged, or are from different times.
import server/scenarios { CommandResult, read_file_bytes, run_command, write_file }
import ../pages { page_bytes }
import ./helpers {
  File, Files, Harm, audit_report, bytes_of, failure, files_in, numbered, output_of, prefixed,
  put_back, wide_slots, with_filter,
}

test "a damaged file gives an error, and never a wrong answer" (
  file: File,
  position: u16,
  harm: Harm,
) with scenarios {
  with_filter(wide_slots, () => {
    _ = output_of("add f", numbered(0, 800))
    harm.befall(file.path(), position)

    // A lookup only fails if it needs the damaged page.
    checked = run_command("check f", input: numbered(0, 800))
    expect checked == CommandResult { stdout: numbered(0, 800, "maybe ") }
      or (checked.exit_code == 3 and checked.stdout == "")
    respelled = List.filled_by(800, i => "Name_{i}")
    folded = run_command("check f --fold", input: prefixed("", respelled))
    expect folded == CommandResult { ..checked, stdout: checked.stdout.replace("name-", "Name_") }
    expect run_command("verify f").exit_code == 3
    audited = run_command("audit f", input: numbered(0, 1))
    expect audited.exit_code == 3 and audited.stdout == ""

    // Only the head is needed to mend it.
    revision = run_command("revision f")
    rebuilt = run_command("rebuild f --revision 1 --names 700", input: numbered(0, 700))
    if file == :head {
      expect revision.exit_code == 3 and rebuilt.exit_code == 3
    } else {
      expect revision == CommandResult { stdout: "1\n" } and rebuilt == CommandResult {}
      expect run_command("audit f", input: numbered(0, 700)) == audit_report([], 700, 0)
    }
  })
}

test "verify notices a table that's older than its head" with scenarios {
  with_filter("", () => {
    backup = bytes_of("f/table-11")
    _ = output_of("add f a")
    expect output_of("verify f") == "ok\n"
    write_file("f/table-11", backup)
    expect run_command("verify f")
      == failure(3, "f/table-11 is damaged: its pages aren't the ones that were last saved")
  })
}

test "a table or a head from a backup gives an error, even to a doubling" with scenarios {
  path = each("f/table-11", "f/head")
  with_filter("", () => {
    backup = bytes_of(path)
    _ = output_of("add f a")
    write_file(path, backup)
    for command in ["check f a", "remove f a", "add f b", "grow f", "verify f"] {
      expect run_command(command)
        == failure(3, "f/table-11 is damaged: its pages aren't the ones that were last saved")
    }
  })
}

// Some of a backup: the head, a table, or one page of a table.
type Piece = whole(File) | page(is_larger: Bool, number: u8)

// Puts a piece of the backup in place of the filter's own, if both have it.
fn Piece.put_back(self, backup: Files) {
  match self {
    :whole(file) => if backup.get(file.file_name) is some(saved) { write_file(file.path(), saved) }
    :page(is_larger, number) => {
      file = if is_larger { File.larger_table } else { File.smaller_table }
      path = file.path()
      (some(saved), some(now)) = (backup.get(file.file_name), read_file_bytes(path)) else return
      at = Int(number) * page_bytes % min(saved.size, now.size)
      write_file(path, concat([now[..at], saved[at..at + page_bytes], now[at + page_bytes..]]))
    }
  }
}

test "files from two different times give the head's answers or an error" (piece: Piece)
    with scenarios {
  (head_turn, other_turn) = (each(0..4), each(0..4))
  with_filter(wide_slots, () => {
    var backups = List<Files>(), counts = List<Text>()

    // The second of these begins a doubling, and the last ends it.
    for (command, from, end) in [
      ("add f", 0, 700),
      ("add f", 700, 790),
      ("remove f", 0, 3),
      ("add f", 790, 840),
    ] {
      _ = output_of(command, numbered(from, end))
      backups.push(files_in("f"))
      counts.push(output_of("count f", numbered(0, 840)))
    }

    is_head = piece is :whole(:head)
    put_back(backups[if is_head { other_turn } else { head_turn }])
    piece.put_back(backups[if is_head { head_turn } else { other_turn }])

    // Neither a change nor a doubling may turn the error into a wrong answer.
    for command in ["verify f", "add f new", "grow f", "grow f"] {
      exit_code = run_command(command).exit_code
      counted = run_command("count f", input: numbered(0, 840))
      expect counted == CommandResult { stdout: counts[head_turn] }
        or (counted.exit_code == 3 and counted.stdout == "")
      expect exit_code == 0 or (exit_code == 3 and head_turn != other_turn)
      if command == "verify f" and exit_code == 0 { expect counted.exit_code == 0 }
    }
  })
}
