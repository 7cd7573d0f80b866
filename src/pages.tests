import system { FakeDisk }

with Fs, Disk, FileInfo, FileControl = FakeDisk.new()

const label: u64 = 0x1234_0000_0000

fn Pages.get(edit self, number: Size, word: Size) -> u64 {
  @read(number, word, 1, words => words[0])
}

fn Pages.set(edit self, number: Size, word: Size, value: u64) {
  @change(number, word, 1, (edit words) => words[0] = value)
}

// Each page's last usable word is its number plus 10.
fn numbered_pages(count: Size) -> Pages {
  var pages = Pages(label)
  for number in 0..count { pages.set(number, usable_words - 1, u64(number + 10)) }
  pages
}

fn Pages.as_file(self) -> List<u8> { @changes().images.flat_map(each => each.bytes) }

fn three_pages() -> List<u8> { numbered_pages(3).as_file() }

// A file that should hold `kept_pages` pages, with these digests once the pending ones are added.
fn file_source(kept_pages: Size, group_digests: [u64], pending: [Image] = []) -> Source {
  file = io.open("pages")
  Source { label, file, kept_pages, pending, group_digests, digest: digest(group_digests) }
}

// Opens a file that should hold the `latest` pages.
fn open_as(latest: Pages, bytes: [u8]) -> Pages {
  io.save("pages", bytes)
  open(file_source(latest.count(), latest.digests_after()))
}

fn open_saved(bytes: [u8]) -> Pages { open_as(numbered_pages(3), bytes) }

test "pages read back from the file" {
  var pages = open_saved(three_pages())
  for number in [2, 0, 1, 2] { expect pages.get(number, usable_words - 1) == number + 10 }
  expect pages.changes() == Changes { kept_pages: 3, images: [] }
}

test "the changes are the pages that were changed or added, in order" {
  var pages = open_saved(three_pages())
  pages.extend_to(4)
  pages.set(4, 0, 7)
  pages.set(1, 0, 8)
  _ = pages.get(0, 0)

  changes = pages.changes()
  expect changes.kept_pages == 3 and pages.count() == 5
  expect changes.images.map(each => (each.number, each.bytes[0])) == [(1, 8), (3, 0), (4, 7)]
  expect changes.images[1] == empty_image(label, 3)
}

test "a flipped bit is noticed in any byte of a page" (position: u16, bit: u8) {
  var bytes = three_pages()
  bytes[page_bytes + Int(position) % page_bytes] ^= u8(1) << (bit % 8)
  var pages = open_saved(bytes)
  expect pages.get(1, 0) fails Damaged { problem: "page 1 fails its checksum", .. }
}

test "a page that's zeroed, misplaced, from another file or missing is noticed" {
  good = three_pages()
  rest = good[page_bytes..]
  zeros = List.filled(page_bytes, u8(0))
  for first in [zeros, copy rest[..page_bytes], empty_image(label << 1, 0).bytes] {
    var pages = open_saved(first + rest)
    expect pages.get(0, 0) fails Damaged { .. }
  }

  expect open_saved(good[..good.size - 1]) fails Damaged { problem: "it's cut short", .. }
}

test "an overlay hides a torn page, and supplies the new ones" {
  var bytes = three_pages()
  bytes[0] ^= 1
  io.save("pages", bytes)
  pending = [empty_image(label, 0), empty_image(label, 3)]

  var latest = numbered_pages(3)
  latest.set(0, usable_words - 1, 0)
  latest.extend_to(4)
  var pages = open(file_source(3, latest.digests_after(), pending))
  expect pages.count() == 4
  expect List.filled_by(4, number => pages.get(number, usable_words - 1)) == [0, 11, 12, 0]
}

const out_of_date = "its pages aren't the ones that were last saved"

test "a page that's out of date fails its own group, and no other" {
  stale = each(0, 31, 32, 63, 64, 69)
  var latest = numbered_pages(70)
  latest.set(stale, 0, 1)
  var pages = open_as(latest, numbered_pages(70).as_file())
  for number in 0..70 {
    if number / 32 == stale / 32 {
      expect pages.get(number, 0) fails Damaged { problem: out_of_date, .. }
    } else {
      expect pages.get(number, usable_words - 1) == number + 10
    }
  }

  expect pages.verify() fails Damaged { problem: out_of_date, .. }
}

test "a page that's overwritten after its group was matched is noticed" {
  var pages = open_saved(three_pages())
  _ = pages.get(0, 0)
  io.open_to_write("pages").write_at(page_bytes, empty_image(label, 1).bytes)
  expect pages.get(1, 0) fails Damaged { problem: out_of_date, .. }
}

type PageCount = Int where 1 <= it <= 100

test "pages that are opened again are the latest, and none is in memory twice" (
  first_count: PageCount,
  looked_at: List<u8>,
  second_count: PageCount,
  changed: u8?,
) {
  first = numbered_pages(first_count)
  var earlier = open_as(first, first.as_file())

  // A lookup may go one page past the end.
  for number in looked_at { _ = earlier.get(Int(number) % (first_count + 1), 0) }

  var latest = numbered_pages(second_count)
  if changed is some(number) { latest.set(Int(number) % second_count, usable_words - 1, 1) }
  io.save("pages", latest.as_file())
  var pages = reopen(earlier, file_source(second_count, latest.digests_after()))
  for number in 0..second_count {
    expect pages.get(number, usable_words - 1) == latest.get(number, usable_words - 1)
  }

  expect pages.frames.size == second_count and pages.changes().images.is_empty()
}

test "a page that has missed its change is noticed, even if it was in memory" {
  var earlier = open_saved(three_pages()), latest = numbered_pages(3)
  earlier.load_all()
  latest.set(1, 0, 1)
  var pages = reopen(earlier, file_source(3, latest.digests_after()))
  expect pages.get(1, 0) fails Damaged { problem: out_of_date, .. }
}
