import system { FakeDisk }

with Fs, Disk, FileInfo, FileControl = FakeDisk.new()

const label: u64 = 0x1234_0000_0000

fn Pages.get(edit self, number: Size, word: Size) -> u64 {
  @read(number, word, 1, words => words[0])
}

fn Pages.set(edit self, number: Size, word: Size, value: u64) {
  @change(number, word, 1, (edit words) => words[0] = value)
}

// Returns the bytes of a file of three pages. Each page's last usable word is its number plus 10.
fn three_pages() -> List<u8> {
  var pages = Pages(label)
  for number in 0..3 { pages.set(number, usable_words - 1, u64(number + 10)) }
  pages.changes().images.flat_map(each => each.bytes)
}

fn open_saved(bytes: [u8]) -> Pages {
  io.save("pages", bytes)
  open(io.open("pages"), label, 3)
}

test "pages read back from the file" {
  var pages = open_saved(three_pages())
  for number in [2, 0, 1, 2] { expect pages.get(number, usable_words - 1) == number + 10 }
  expect pages.changes() == Changes { kept_pages: 3, images: [] }
}

test "the changes are the pages that were changed or added, in order" {
  var pages = open_saved(three_pages())
  pages.extend_to(4)
  pages.set(4, 0, 7)
  pages.set(1, 0, 8)
  _ = pages.get(0, 0)

  changes = pages.changes()
  expect changes.kept_pages == 3 and pages.count() == 5
  expect changes.images.map(each => (each.number, each.bytes[0])) == [(1, 8), (3, 0), (4, 7)]
  expect changes.images[1] == empty_image(label, 3)
}

test "a flipped bit is noticed in any byte of a page" (position: u16, bit: u8) {
  var bytes = three_pages()
  bytes[page_bytes + Int(position) % page_bytes] ^= u8(1) << (bit % 8)
  var pages = open_saved(bytes)
  expect pages.get(1, 0) fails Damaged { problem: "page 1 fails its checksum", .. }
}

test "a page that's zeroed, misplaced, from another file or missing is noticed" {
  good = three_pages()
  rest = good[page_bytes..]
  zeros = List.filled(page_bytes, u8(0))
  for first in [zeros, copy rest[..page_bytes], empty_image(label << 1, 0).bytes] {
    var pages = open_saved(first + rest)
    expect pages.get(0, 0) fails Damaged { .. }
  }

  expect open_saved(good[..good.size - 1]) fails Damaged { problem: "it's cut short", .. }
}

test "an overlay hides a torn page, and supplies the new ones" {
  var bytes = three_pages()
  bytes[0] ^= 1
  var pages = open_saved(bytes)
  pages.overlay([empty_image(label, 0), empty_image(label, 3)])
  expect pages.count() == 4
  expect List.filled_by(4, number => pages.get(number, usable_words - 1)) == [0, 11, 12, 0]
}
