// Changes that shift runs across the end of a page, or of the file.
import server/scenarios { check_all_or_nothing, run_command }
import ../pages { page_bytes }
import ./helpers { Crossing, bytes_of, names_just_before, output_of, two_full_pages, with_filter }

test "whatever fails, runs cross the end of a page whole or not at all" with scenarios {
  crossing = each(Crossing.all)
  crowd = names_just_before(crossing.end, 12)
  with_filter(two_full_pages, () => {
    (command, _) = crossing.prepare(crowd)
    check_all_or_nothing(command, reads: ["count f {crowd.join(" ")}", "stats f", "verify f"])
  })
}

// Returns the numbers of the pages that are new, or differ from what the file held `before`.
fn changed_pages(path: Str, before: [u8]) -> List<Int> {
  now = bytes_of(path)
  List.filled_by(now.size / page_bytes, number => number).filter(number => {
    (start, end) = (number * page_bytes, (number + 1) * page_bytes)
    before.slice(start, end) != now[start..end]
  })
}

test "whatever fails as runs cross the end of a page, no name is lost" with scenarios {
  crossing = each(Crossing.all)
  crowd = names_just_before(crossing.end, 12)
  with_filter(two_full_pages, () => {
    (command, counts) = crossing.prepare(crowd)
    (file_before, stats_before) = (bytes_of(crossing.file), output_of("stats f"))
    is_page_new = crossing is :pushed_to_new_page | :moved_to_new_page
    expect is_page_new == (file_before.size == crossing.pages[1] * page_bytes)

    outcome = simulate(() => run_command(command))
    if outcome.exit_code != 0 and output_of("stats f") == stats_before { _ = output_of(command) }
    expect output_of("count f {crowd.join(" ")}") == counts

    _ = output_of("add f")  // This adds nothing, but replays any journal.
    expect changed_pages(crossing.file, file_before) == crossing.pages

    // The rest of a doubling needs the new page for its own homes, and mustn't clear it.
    _ = output_of("grow f")
    expect output_of("count f {crowd.join(" ")}") == counts and output_of("verify f") == "ok\n"
  })
}
