// The mode and the group of each file that a change makes.
import file_details
import io
import server/scenarios { main_host, remove_file, run_command }
import ./helpers {
  Edit, file_names, files_in, kill_at_each_operation, leave_pending, output_of, start_again,
  with_filter, with_tool,
}

fn set_permissions(mode: Int, umask: Int, group: Int = 0) {
  main_host().edit_disk(disk => disk.default_umask = umask)
  main_host().run_function(
    () => for name in io.list_names("f") {
      file_details.chown("f/{name}", none, group)
      file_details.chmod("f/{name}", mode)
    }
  )
}

// Returns a file's mode and its group.
fn permissions_of(name: Str) -> (Int, Int) {
  found = main_host().run_function(() => file_details.metadata("f/{name}", follow: false))
    else panic("{name} is missing")
  (found.mode, found.group)
}

test "a doubled table has the head's mode under a strict umask" with scenarios {
  with_filter("--capacity 1", () => {
    set_permissions(0o640, umask: 0o077)
    _ = output_of(each("grow f", "add f a b c d"))
    expect permissions_of("table-3").0 == 0o640
  })
}

test "a private filter's journal is private under a loose umask" with scenarios {
  with_filter("", () => {
    set_permissions(0o600, umask: 0o022)
    leave_pending("add f a")
    expect permissions_of("journal").0 == 0o600
  })
}

// What the group and everyone else may do, or in a umask may not.
type Rights = Int where 0 <= it <= 0o077

test "wherever a change stops, no file is more or less open than the head" (
  change: Edit,
  rights: Rights,
  umask: Rights,
  group: u8,
  is_turnstile_lost: Bool,
) with scenarios {
  set_time_limit(120s)
  mode = 0o600 + rights
  with_tool(() => {
    _ = kill_at_each_operation((edit killer) => {
      start_again()
      set_permissions(mode, umask, group)
      if is_turnstile_lost { remove_file("f/turnstile") }
      killer.run(change.arguments, change.input)
      for name, contents in files_in("f") {
        // A file may begin as its owner's alone, while it's empty and no other command would use
        // it.
        is_unused = contents.is_empty() and (name.starts_with(".") or name.starts_with("draft-"))
        found = permissions_of(name)
        expect found == (mode, Int(group)) or (is_unused and found.0 == 0o600)
      }

      _ = output_of("add f later")
      for name in file_names() { expect permissions_of(name) == (mode, Int(group)) }
    })
  })
}

test "a user who can't give a file the head's group changes nothing" with scenarios {
  change = each(Edit.all)
  with_tool(() => {
    main_host().edit_disk(disk => (disk.user, disk.group) = (1000, 7))
    start_again()
    set_permissions(0o640, umask: 0o022, group: 7)
    main_host().edit_disk(disk => disk.group = 1000)

    before = files_in("f")
    outcome = run_command(change.arguments, input: change.input)
    expect outcome.exit_code == 3 and outcome.stderr.contains("the head's permissions")
    expect files_in("f") == before
  })
}
