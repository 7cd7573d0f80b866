// A file of checksummed pages, which are read when they're first needed and changed in memory.
//
// A page that's out of date passes its own checksum. So the head keeps a *digest* for each group of
// pages, which is the sum of their checksums, and no page is used until its group matches that.
// The digests also show a reader which of its pages are still good after a change.
//
// Nothing here writes to the file. `changes` hands the changed pages over to be journaled.
import crc
import io
import ./contents { Contents }

pub const page_bytes = 4096
const page_words = page_bytes / 8
const words_per_cache_line = 8

// The last word of a page is its checksum.
pub const usable_words = page_words - 1
const usable_bytes = usable_words * 8

// Larger groups would make the head smaller, and the first lookup in each one slower. This is part
// of the files' format.
const pages_per_group = 32

pub type Damaged { pub file: Text, pub problem: Text }

// A page as it's written to the file.
pub data Image { number: Size, bytes: List<u8> }

// All the pages from `kept_pages` on are new, and so are among the `images`.
pub data Changes { kept_pages: Size, images: List<Image> }

pub type Pages {
  label: u64,  // Tells this file's pages from those of any other.
  file: io.File? = none,
  kept_pages: Size = 0,
  frame_of: List<u32> = [],  // For each page, 0 or else one more than its position in `frames`.
  frames: List<Frame> = [],
  words: List<u64> = [],                    // The contents of the frames, end to end.
  digests: List<u64> = [],                  // For each group, as it was last saved.
  checksums: Map<Size, List<u64>> = Map(),  // Of the pages in each group that has been matched.

  // The rest is for proofs, which can't know what a disk will return. `saved` stands for the pages
  // as the last change left them, and `is_faithful` says that each has arrived just like that so
  // far. No code can read `saved`, and the methods are proved for every value of it, so `open`
  // leaves it blank. Only `without_stale` sets it, and says why. `now` is `saved` with the changes
  // that have been made since.
  pub readonly saved: ProofOnly<Contents> = proof_only(contents.blank()),
  pub readonly is_faithful: ProofOnly<Bool> = proof_only(true),
  pub readonly now: ProofOnly<Contents> = proof_only(contents.blank()),
  saved_count: ProofOnly<Size> = proof_only(0),  // The pages from here on are new.
}
  claim @words.size == @frames.size * page_words
  claim every number, frame in @frame_of {
    frame == 0 or (frame <= @frames.size and @frames[Int(frame) - 1].number == number)
  }
  claim every position, frame in @frames {
    frame.number < @frame_of.size and @frame_of[frame.number] == position + 1
  }

  // Each page in memory has the words of `now`.
  claim every number, frame in @frame_of {
    if @is_faithful and frame > 0 {
      every at in 0..usable_words {
        @words[(Int(frame) - 1) * page_words + at] == @now.word(number, at)
      }
    }
  }

  // Each page that's new, or differs from the saved one, is marked.
  claim every number in @saved_count..@frame_of.size { is_marked(@frame_of, @frames, number) }
  claim every number: Size {
    is_marked(@frame_of, @frames, number) or is_same_page(@now, @saved, number)
  }

  claim every method {
    @saved == old @saved and (old @is_faithful or not @is_faithful)
  }
  claim every method except [change] { @now == old @now }
  claim every method except [overlay, add_frame] { @is_fresh() or not (old self).is_fresh() }

// These pages began blank and have no file, so nothing has to be supposed of a disk.
pub spec fn Pages.is_fresh(self) -> Bool {
  @file is none and @saved == contents.blank() and @is_faithful
}

spec fn is_marked(frame_of: [u32], frames: [Frame], number: Int) -> Bool {
  0 <= number < frame_of.size
    and 0 < frame_of[number] <= frames.size
    and frames[Int(frame_of[number]) - 1].is_changed
}

spec fn Pages.is_loaded(self, number: Size) -> Bool {
  number < @frame_of.size and @frame_of[number] > 0
}

spec fn is_same_page(a: Contents, b: Contents, number: Int) -> Bool {
  every at in 0..usable_words { a.word(number, at) == b.word(number, at) }
}

spec fn is_blank_page(all: Contents, number: Int) -> Bool {
  every at in 0..usable_words { all.word(number, at) == 0 }
}

// Whether these are the bytes of that page.
spec fn spells(bytes: [u8], all: Contents, number: Int) -> Bool {
  bytes.size == page_bytes
    and every at in 0..usable_words { bytes.load_le64(8 * at) == all.word(number, at) }
}

// Every page that's new or changed has an image, and every image has its page's latest words.
pub spec fn Pages.is_saved_by(self, changes: Changes) -> Bool {
  changes.kept_pages == @kept_pages
    and (every number: Size {
      if @saved_count <= number < @frame_of.size or not is_same_page(@now, @saved, number) {
        any each in changes.images { each.number == number }
      }
    })
    and every each in changes.images { not @is_faithful or spells(each.bytes, @now, each.number) }
}

// The checksum is the one that the page was loaded with, or 0 if it's new.
type Frame { number: Size, is_changed: Bool, saved_checksum: u64 }

// Returns a set of pages that has no file yet.
pub fn Pages.new(label: u64) -> Pages { Pages { label } }

// Where the pages that were last saved are, and what the head says of them.
pub data Source {
  label: u64,
  file: io.File?,    // none if every page is pending
  kept_pages: Size,  // how many of the file's pages are in use
  pending: [Image],  // from a journal, in place of pages that may be half written
  group_digests: [u64],
  digest: u64,  // of all the pages
}

pub fn open(take source: Source) -> Pages { attach(Pages(source.label), source) }

// Like `open`, but those of the pages in memory that are still good needn't be read again.
pub fn reopen(take earlier: Pages, take source: Source) -> Pages {
  claim if succeeds {
    result.now == earlier.now and every number: Size {
      result.is_loaded(number)
        == (earlier.is_still_good(number, source.kept_pages, source.group_digests)
          or has_image(source.pending, number))
    }
  }

  attach(without_stale(earlier, source.kept_pages, source.group_digests), source)
}

spec fn has_image(images: [Image], number: Size) -> Bool {
  any each in images { each.number == number }
}

// The page is in memory, is one of the first `count`, and is in a group that has the same digest.
spec fn Pages.is_still_good(self, number: Size, count: Size, digests: [u64]) -> Bool {
  group = number / pages_per_group
  @is_loaded(number) and number < count and digests.get(group) == @digests.get(group)
}

// Has the source supply each page that isn't in memory yet.
fn attach(take in_memory: Pages, take source: Source) -> Pages {
  proved require in_memory.is_unchanged() and in_memory.count() <= source.kept_pages
  claim if succeeds {
    result.now == in_memory.now and every number: Size {
      result.is_loaded(number) == (in_memory.is_loaded(number) or has_image(source.pending, number))
    }
  }

  Source { file, kept_pages, pending, group_digests, digest: total, .. } = take source
  if file is some(found) and found.size() / page_bytes < kept_pages { fail cut_short(found) }

  var opened = Pages { ..in_memory, file, kept_pages, saved_count: proof_only(kept_pages) }
  opened.frame_of.grow_to(kept_pages, 0)
  opened.overlay(pending)
  opened.expect_digests(group_digests, total)
  opened
}

// A page that `reopen` has kept is already the same as its image.
fn Pages.overlay(edit self, images: [Image]) {
  claim every number: Size {
    @is_loaded(number) == ((old self).is_loaded(number) or has_image(images, number))
  }

  for each in images {
    @saved_count = proof_only(max(@saved_count, min(each.number + 1, 1 << 56)))
    @frame_of.grow_to(each.number + 1, 0)
    if @frame_of[each.number] == 0 { @add_frame(each.number, each.bytes, is_changed: false) }
  }
}

// A head from before there were groups has only the `total` of all the checksums, so then this has
// to look at every page.
fn Pages.expect_digests(edit self, digests: [u64], total: u64) {
  @digests = if digests.is_empty() {
    List.filled_by(@count().ceil_div(pages_per_group), group => digest(@find_checksums(group)))
  } else {
    copy digests
  }

  if digest(@digests) != total { fail @mismatch() }
}

// Forgets each page that may be out of date, now that the file has this many with these digests.
fn without_stale(take earlier: Pages, count: Size, digests: [u64]) -> Pages {
  claim result.is_unchanged() and result.count() <= count
  claim result.now == earlier.now and every number: Size {
    result.is_loaded(number) == earlier.is_still_good(number, count, digests)
  }

  // A page may only be forgotten if no change is lost with it. A reader has nothing to save, so for
  // the proofs, all that it has in memory counts as saved already.
  var kept = earlier
  kept.saved = proof_only(kept.now)
  kept.saved_count = proof_only(kept.count())
  for group in 0..kept.count().ceil_div(pages_per_group) {
    invariant every number: Size {
      its_group = number / pages_per_group
      kept.is_loaded(number)
        == ((old earlier).is_loaded(number)
          and (its_group >= group or digests.get(its_group) == kept.digests.get(its_group)))
    }

    if digests.get(group) != kept.digests.get(group) { kept.forget_group(group) }
  }

  spec matching = kept
  for number in count..kept.count() {
    invariant every other: Size {
      kept.is_loaded(other) == (matching.is_loaded(other) and not count <= other < number)
    }

    kept.forget(number)
  }

  kept.frame_of.truncate(count)
  kept
}

spec fn Pages.is_unchanged(self) -> Bool { @now == @saved and @saved_count >= @frame_of.size }

fn Pages.forget_group(edit self, group: Size) {
  proved require @is_unchanged()
  claim every number: Size {
    @is_loaded(number) == ((old self).is_loaded(number) and number / pages_per_group != group)
  }

  _ = @checksums.swap_remove(group)
  first = group * pages_per_group
  for number in first..min(first + pages_per_group, @count()) { @forget(number) }
}

// The last frame takes the place of the page's own, so a reader never has more than a table's
// worth.
fn Pages.forget(edit self, number: Size) {
  proved require @is_unchanged()
  claim every other: Size {
    @is_loaded(other) == ((old self).is_loaded(other) and other != number)
  }

  if @frame_of[number] == 0 { return }
  (freed, last) = (Int(@frame_of[number]) - 1, @frames.size - 1)
  for i in 0..page_words {
    @words[freed * page_words + i] = @words[last * page_words + i]
  }

  @words.truncate(last * page_words)
  @frame_of[@frames[last].number] = u32(freed + 1)
  @frame_of[number] = 0
  _ = @frames.swap_remove(freed)
}

pub fn Pages.count(self) -> Size { @frame_of.size }

// Adds empty pages until there are at least `count`.
pub fn Pages.extend_to(edit self, count: Size) {
  claim @frame_of.size == max(old @frame_of.size, count)
  claim if old @is_faithful
      and (every number in old @frame_of.size..count { is_blank_page(@saved, number) }) {
    @is_faithful
  }

  for number in @count()..count { @add_frame(number, [u8(0); page_bytes], is_changed: true) }
}

// Passes `size` words of a page to `look`, from `start` on.
pub inline fn Pages.read<T: Owned>(
  edit self,
  number: Size,
  start: Size,
  size: Size,
  look: fn([u64]) -> T,
) -> T {
  proved require start + size <= usable_words
  claim if succeeds and @is_faithful { identical(result, look(@now.words(number, start, size))) }

  at = @frame(number) * page_words + start
  look(@words[at..at + size])
}

// Lets `work` change those words.
pub inline fn Pages.change<T: Owned>(
  edit self,
  number: Size,
  start: Size,
  size: Size,
  work: fn(edit [u64]) -> T,
) -> T {
  proved require start + size <= usable_words
  claim @now.differs_only_in(old @now, number, start, size)

  frame = @frame(number)
  at = frame * page_words + start
  @frames[frame].is_changed = true
  outcome = work(edit @words[at..at + size])
  @now = proof_only(@now.with_words(number, start, @words[at..at + size]))
  outcome
}

// Tells the processor that those words will be needed soon, if their page is in memory.
pub fn Pages.prefetch(self, number: Size, start: Size, size: Size) {
  if @frame_of.get(number) is some(frame) and frame > 0 {
    at = (Int(frame) - 1) * page_words + start
    @words.prefetch(at + size - 1)
    for word in at..at + size by words_per_cache_line { @words.prefetch(word) }
  }
}

pub fn Pages.changes(self) -> Changes {
  claim @is_saved_by(result)

  var images = List<Image>()
  for position, frame in @frames {
    invariant every done in 0..position {
      if @frames[done].is_changed {
        any each in images { each.number == @frames[done].number }
      }
    }

    if not frame.is_changed { continue }
    at = position * page_words
    images.push(image(@label, frame.number, @words[at..at + usable_words]))
  }

  images.sort_by_int(each => each.number)
  Changes { kept_pages: @kept_pages, images }
}

// Returns the groups' digests, once the changes are saved.
pub fn Pages.digests_after(self) -> List<u64> {
  var digests = @digests
  for each in @changes().images {
    before = @frames[Int(@frame_of[each.number]) - 1].saved_checksum
    add_to_digest(edit digests, each.number, checksum_in(each.bytes) -% before)
  }

  digests
}

// Adds to the digest of the group that has this page.
pub fn add_to_digest(edit digests: List<u64>, number: Size, more: u64) {
  group = number / pages_per_group
  digests.grow_to(group + 1, 0)
  digests[group] +%= more
}

pub fn digest(checksums: [u64]) -> u64 {
  var sum = u64(0)
  for each in checksums { sum +%= each }
  sum
}

// Reads and checks every page, after which it doesn't matter what happens to the file.
pub fn Pages.load_all(edit self) {
  for number in 0..@count() { _ = @frame(number) }
}

// Checks every page that isn't in memory already, and every group.
pub fn Pages.verify(self) {
  for number, frame in @frame_of {
    if frame == 0 { _ = @read_from_file(number) }
  }

  for group in 0..@digests.size { _ = @match_group(group) }
}

// Returns the checksums that a group's pages were last saved with.
fn Pages.match_group(self, group: Size) -> List<u64> {
  found = @find_checksums(group)
  if digest(found) != @digests[group] { fail @mismatch() }
  found
}

fn Pages.find_checksums(self, group: Size) -> List<u64> {
  first = group * pages_per_group
  List.filled_by(min(pages_per_group, @count() - first), i => @find_checksum(first + i))
}

fn Pages.find_checksum(self, number: Size) -> u64 {
  frame = Int(@frame_of[number])
  if frame > 0 { return @frames[frame - 1].saved_checksum }
  some(file) = @file else panic("a page that isn't in memory is in the file")
  var bytes = [u8(0); 8]
  if file.read_at(number * page_bytes + usable_bytes, edit bytes) < 8 { fail cut_short(file) }
  bytes.load_le64(0)
}

fn Pages.mismatch(self) -> Damaged {
  Damaged {
    file: @file?.name else "the journal",
    problem: "its pages aren't the ones that were last saved",
  }
}

fn cut_short(file: io.File) -> Damaged { Damaged { file: file.name, problem: "it's cut short" } }

pub fn checksum_in(page: [u8]) -> u64 { page.load_le64(usable_bytes) }

pub fn empty_image(label: u64, number: Size) -> Image {
  image(label, number, [u64(0); usable_words])
}

// Whether a file is one or more empty pages, with any label.
pub fn are_all_empty(file: io.File) -> Bool {
  size = file.size()
  if size == 0 { return false }
  for at in 0..size by page_bytes {
    page = file.read_exact(at, page_bytes) else return false
    if page[..usable_bytes].any(byte => byte != 0) { return false }
  }

  true
}

inline fn Pages.frame(edit self, number: Size) -> Size {
  claim if succeeds { number < @frame_of.size and @frame_of[number] == result + 1 }

  if number >= @count() or @frame_of[number] == 0 { @load(number) }
  Int(@frame_of[number]) - 1
}

fn Pages.load(edit self, number: Size) {
  proved require number >= @frame_of.size or @frame_of[number] == 0

  // All that `is_faithful` asks is that the file has the saved page, and that a new one was blank.
  claim never uses files except [files.read]
  claim if old @is_faithful and number == old @frame_of.size and is_blank_page(@saved, number) {
    @is_faithful
  }

  claim every on_disk: List<u8> {
    if old @is_faithful
        and number < old @frame_of.size
        and @file is some(file)
        and io.holds(file.name, on_disk)
        and (number + 1) * page_bytes <= on_disk.size
        and spells(on_disk[number * page_bytes..(number + 1) * page_bytes], @saved, number) {
      @is_faithful
    }
  }

  // A run that's pushed off the end of the last page goes on in a new one.
  if number == @count() {
    @extend_to(number + 1)
    return
  }

  bytes = @read_from_file(number)
  if checksum_in(bytes) != @expected_checksum(number) { fail @mismatch() }
  @add_frame(number, bytes, is_changed: false)
}

// A group's checksums are kept, since the file could be overwritten after it has been matched.
fn Pages.expected_checksum(edit self, number: Size) -> u64 {
  (group, position) = (number / pages_per_group, number % pages_per_group)
  if @checksums.get(group) is some(known) { return known[position] }
  matched = @match_group(group)
  @checksums[group] = matched
  matched[position]
}

fn Pages.read_from_file(self, number: Size) -> [u8; page_bytes] {
  some(file) = @file else panic("a page that isn't in memory is in the file")
  var bytes = [u8(0); page_bytes]
  size = file.read_at(number * page_bytes, edit bytes)
  if size < page_bytes or checksum_in(bytes) != checksum(@label, number, bytes) {
    fail Damaged { file: file.name, problem: "page {number} fails its checksum" }
  }

  bytes
}

fn Pages.add_frame(edit self, number: Size, bytes: [u8], is_changed: Bool) {
  proved require not @is_loaded(number)
  proved require is_changed or number != @frame_of.size
  claim @is_faithful == (old @is_faithful and spells(bytes, @saved, number))
  claim @frames == old @frames + [Frame { number, is_changed, saved_checksum: checksum_in(bytes) }]
  claim @frame_of.size == max(old @frame_of.size, number + 1)

  @is_faithful = proof_only(@is_faithful and spells(bytes, @saved, number))
  if number == @frame_of.size { @frame_of.push(0) }
  @frames.push(Frame { number, is_changed, saved_checksum: checksum_in(bytes) })
  @frame_of[number] = u32(@frames.size)
  at = @words.size
  @words.grow_by(page_words, 0)
  for i in 0..usable_words { @words[at + i] = bytes.load_le64(8 * i) }
}

fn image(label: u64, number: Size, words: [u64]) -> Image {
  require words.size == usable_words
  claim result.number == number and result.bytes.size == page_bytes
  claim every at in 0..usable_words { result.bytes.load_le64(8 * at) == words[at] }

  var bytes = List.filled(page_bytes, u8(0))
  for i, word in words {
    invariant every at in 0..i { bytes.load_le64(8 * at) == words[at] }

    bytes.store_le64(8 * i, word)
  }

  bytes.store_le64(usable_bytes, checksum(label, number, bytes))
  Image { number, bytes }
}

// It depends on where the page belongs, so that one that's misplaced or zeroed fails too.
fn checksum(label: u64, number: Size, bytes: [u8]) -> u64 {
  crc.crc64(label ^ u64(number), bytes[..usable_bytes])
}
