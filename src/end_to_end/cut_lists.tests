// Lists that stop in the middle of a line.
import server/scenarios { CommandResult, run_command, start_command, wait, write_file }
import ./helpers {
  cut_off, failure, files_in, numbered, output_of, prefixed, put_back, result_of, with_filter,
}

test "a list that was cut off is refused, and can be sent again with its serial" with scenarios {
  with_filter("", () => {
    expect output_of("add f --serial 1", "lodash\nlodash-es\r\nreact\n") == ""
    expect run_command("remove f --serial 2", input: "react\nlodash") == failure(2, cut_off)
    expect run_command("add f --serial 2", input: "vue\r\nsvelte\r") == failure(2, cut_off)
    expect output_of("count f", "lodash\nlodash-es\nreact\nvue\nsvelte")
      == "1 lodash\n1 lodash-es\n1 react\n0 vue\n0 svelte\n"

    expect output_of("remove f --serial 2", "react\nlodash-es\n") == ""
    expect output_of("add f") == ""
    expect output_of("check f", "react\nlodash-es\n\nlodash")
      == "absent react\nabsent lodash-es\nabsent \nmaybe lodash\n"
  })
}

// A line of a list, in any of the ways that it may be written. Each name begins the next, so a line
// that's cut may look like another name.
const nested_names: List<Text> = ["", "a", "aé", "aé-b"]
type NestedName = Int where 0 <= it < 4
data Line { name: NestedName, has_mark: Bool, has_return: Bool }
type Lines = List<Line> where it.size <= 4

fn Line.text(self) -> Text {
  mark = if @has_mark { "\u{feff}" } else { "" }
  end = if @has_return { "\r\n" } else { "\n" }
  "{mark}{nested_names[@name]}{end}"
}

type ChunkSize = Int where 1 <= it <= 40

// Runs a command whose input arrives a few bytes at a time.
fn run_in_chunks(arguments: Str, input: [u8], size: ChunkSize) -> CommandResult {
  process = start_command(arguments)
  for chunk in input.chunks(size) {
    process.type_bytes(chunk)
    wait(10ms)
  }

  process.close_input()
  result_of(process)
}

test "wherever a list stops, it's taken if that's between lines, and otherwise changes nothing" (
  lines: Lines,
  is_add: Bool,
  chunk_size: ChunkSize,
) with scenarios {
  list = lines.map(line => line.text()).join("").into_bytes()
  ends = List.filled_by(lines.size + 1, count => lines[..count].sum(line => line.text().size))
  (command, step) = if is_add { ("add f --serial 1", 1) } else { ("remove f --serial 1", -1) }

  with_filter("", () => {
    _ = output_of("add f", prefixed("", nested_names).repeat(4))
    before = files_in("f")
    for stop in 0..=list.size {
      put_back(before)
      outcome = run_in_chunks(command, list[..stop], chunk_size)
      if ends.has(stop) {
        expect outcome == CommandResult {}
      } else {
        expect outcome == failure(2, cut_off)
        expect files_in("f") == before
        expect run_in_chunks(command, list, chunk_size) == CommandResult {}
      }

      taken = lines[..ends.find(stop) else lines.size]
      for number, name in nested_names {
        count = 4 + step * taken.count(line => line.name == number)
        expect output_of("count f", "{name}\n") == "{count} {name}\n"
      }
    }
  })
}

// Something else that stops a change, and the exit code for it.
table Obstacle | arguments: Str     | exit_code: Int {
  used_serial  | "add f --serial 1" | 1
  absent_name  | "remove f"         | 1
  full_filter  | "add f"            | 1
  no_folder    | "add g"            | 3
  damaged_head | "remove f"         | 3
}

test "a list that was cut off is refused ahead of anything else" with scenarios {
  obstacle = each(Obstacle.all)
  with_filter("--capacity 1 --fingerprint-bits 24 --min-remainder-bits 20", () => {
    _ = output_of("add f --serial 1", numbered(0, 15))
    if obstacle == :damaged_head { write_file("f/head", "not a head") }
    expect run_command(obstacle.arguments, input: "a\nb\n").exit_code == obstacle.exit_code
    expect run_command(obstacle.arguments, input: "a\nb") == failure(2, cut_off)
  })
}
