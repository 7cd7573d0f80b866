// A file of checksummed pages, which are read when they're first needed and changed in memory.
//
// Nothing here writes to the file. `changes` hands the changed pages over to be journaled.
import crc
import io

pub const page_bytes = 4096
const page_words = page_bytes / 8
const words_per_cache_line = 8

// The last word of a page is its checksum.
pub const usable_words = page_words - 1
const usable_bytes = usable_words * 8

pub type Damaged { pub file: Text, pub problem: Text }

// A page as it's written to the file.
pub data Image { number: Size, bytes: List<u8> }

// All the pages from `kept_pages` on are new, and so are among the `images`.
pub data Changes { kept_pages: Size, images: List<Image> }

pub type Pages {
  label: u64,  // Tells this file's pages from those of any other.
  file: io.File? = none,
  kept_pages: Size = 0,
  frame_of: List<u32> = [],  // For each page, 0 or else one more than its position in `frames`.
  frames: List<Frame> = [],
  words: List<u64> = [],  // The contents of the frames, end to end.
}

// The checksum is the one that the page was loaded with, or 0 if it's new.
type Frame { number: Size, is_changed: Bool, saved_checksum: u64 }

// Returns a set of pages that has no file yet.
pub fn Pages.new(label: u64) -> Pages { Pages { label } }

// Uses the first `count` pages of the file.
pub fn open(take file: io.File, label: u64, count: Size) -> Pages {
  if file.size() / page_bytes < count {
    fail Damaged { file: file.name, problem: "it's cut short" }
  }

  Pages { label, file, kept_pages: count, frame_of: List.filled(count, u32(0)) }
}

// Uses these images in place of the file's pages, which a crash may have left half written.
pub fn Pages.overlay(edit self, images: [Image]) {
  for each in images {
    @frame_of.grow_to(each.number + 1, 0)
    @add_frame(each.number, each.bytes, is_changed: false)
  }
}

pub fn Pages.count(self) -> Size { @frame_of.size }

// Adds empty pages until there are at least `count`.
pub fn Pages.extend_to(edit self, count: Size) {
  for number in @count()..count {
    @frame_of.push(0)
    @add_frame(number, [u8(0); page_bytes], is_changed: true)
  }
}

// Passes `size` words of a page to `look`, from `start` on.
pub inline fn Pages.read<T: Owned>(
  edit self,
  number: Size,
  start: Size,
  size: Size,
  look: fn([u64]) -> T,
) -> T {
  at = @frame(number) * page_words + start
  look(@words[at..at + size])
}

// Returns those words for the caller to change.
pub inline fn Pages.change(edit self, number: Size, start: Size, size: Size) -> edit [u64]
    fails Damaged | io.Error {
  frame = @frame(number)
  @frames[frame].is_changed = true
  at = frame * page_words + start
  @words[at..at + size]
}

// Tells the processor that those words will be needed soon, if their page is in memory.
pub fn Pages.prefetch(self, number: Size, start: Size, size: Size) {
  if @frame_of.get(number) is some(frame) and frame > 0 {
    at = (Int(frame) - 1) * page_words + start
    @words.prefetch(at + size - 1)
    for word in at..at + size by words_per_cache_line { @words.prefetch(word) }
  }
}

pub fn Pages.changes(self) -> Changes {
  var images = List<Image>()
  for position, frame in @frames {
    if not frame.is_changed { continue }
    at = position * page_words
    images.push(image(@label, frame.number, @words[at..at + usable_words]))
  }

  images.sort_by_int(each => each.number)
  Changes { kept_pages: @kept_pages, images }
}

// Returns the file's *digest*, which is the sum of its pages' checksums, once the changes are
// saved.
pub fn Pages.digest_after(self, saved_digest: u64) -> u64 {
  var digest = saved_digest
  for each in @changes().images {
    digest =
      digest -% @frames[Int(@frame_of[each.number]) - 1].saved_checksum +% checksum_in(each.bytes)
  }

  digest
}

// Checks every page. One that's out of date passes its own checksum, but changes the digest.
pub fn Pages.verify(self, saved_digest: u64) {
  var digest = u64(0)
  for number, frame in @frame_of {
    digest +%= if frame == 0 {
      checksum_in(@read_from_file(number))
    } else {
      @frames[Int(frame) - 1].saved_checksum
    }
  }

  if digest != saved_digest {
    fail Damaged {
      file: @file?.name else "the journal",
      problem: "its pages aren't the ones that were last saved",
    }
  }
}

pub fn checksum_in(page: [u8]) -> u64 { page.load_le64(usable_bytes) }

pub fn empty_image(label: u64, number: Size) -> Image {
  image(label, number, [u64(0); usable_words])
}

inline fn Pages.frame(edit self, number: Size) -> Size {
  if number >= @count() or @frame_of[number] == 0 { @load(number) }
  Int(@frame_of[number]) - 1
}

fn Pages.load(edit self, number: Size) {
  // A run that's pushed off the end of the last page goes on in a new one.
  if number == @count() {
    @extend_to(number + 1)
    return
  }

  @add_frame(number, @read_from_file(number), is_changed: false)
}

fn Pages.read_from_file(self, number: Size) -> [u8; page_bytes] {
  some(file) = @file else panic("a page that isn't in memory is in the file")
  var bytes = [u8(0); page_bytes]
  size = file.read_at(number * page_bytes, edit bytes)
  if size < page_bytes or checksum_in(bytes) != checksum(@label, number, bytes) {
    fail Damaged { file: file.name, problem: "page {number} fails its checksum" }
  }

  bytes
}

fn Pages.add_frame(edit self, number: Size, bytes: [u8], is_changed: Bool) {
  @frames.push(Frame { number, is_changed, saved_checksum: checksum_in(bytes) })
  @frame_of[number] = u32(@frames.size)
  at = @words.size
  @words.grow_by(page_words, 0)
  for i in 0..usable_words { @words[at + i] = bytes.load_le64(8 * i) }
}

fn image(label: u64, number: Size, words: [u64]) -> Image {
  var bytes = List.filled(page_bytes, u8(0))
  for i, word in words { bytes.store_le64(8 * i, word) }
  bytes.store_le64(usable_bytes, checksum(label, number, bytes))
  Image { number, bytes }
}

// It depends on where the page belongs, so that one that's misplaced or zeroed fails too.
fn checksum(label: u64, number: Size, bytes: [u8]) -> u64 {
  crc.crc64(label ^ u64(number), bytes[..usable_bytes])
}
