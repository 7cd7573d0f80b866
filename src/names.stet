// Where names come from: the command line, or else standard input, with one on each line.
//
// A name is any bytes but a line feed. A byte-order mark before it and a carriage return after it
// are dropped wherever it comes from, so that a list that was saved on Windows registers the same
// names as any other.
import io
import system

const byte_order_mark: [u8] = [0xef, 0xbb, 0xbf]

pub type Operand = Text where not it.has('\n'), "can't have a line break"

pub type CutOff {}

// Returns all the names, as lines. A pipe ends the same way whether its writer finished or died, so
// a last line with no line feed may be only the start of a name.
pub fn read_all(given: [Operand]) -> List<u8> {
  // No other input is refused, and none of it is dropped.
  claim every io.read_stdin(_) returned input {
    if input.last() is none | some('\n') { succeeds and result == input } else { fails CutOff }
  }

  if not given.is_empty() { return as_lines(given) }

  lines = io.read_stdin()
  if not lines.is_empty() and not lines.ends_with("\n") { fail CutOff {} }
  lines
}

// How many names `read_all` has returned.
pub fn count(lines: [u8]) -> Size { lines.count(byte => byte == '\n') }

// Passes on whole lines as soon as they arrive, so that a caller can wait for each answer.
pub fn each_batch<E>(given: [Operand], handle: fn([u8]) fails E | io.Error) {
  if not given.is_empty() { return handle(as_lines(given)) }

  var waiting = List<u8>()
  while io.read_stdin_chunk() is some(chunk) {
    if chunk.find_last('\n') is some(last) {
      waiting.extend(chunk[..last + 1])
      handle(waiting)
      waiting = copy chunk[last + 1..]
    } else {
      waiting.extend(chunk)
    }
  }

  if not waiting.is_empty() { handle(waiting) }
}

// Passes on the names in `lines` in order, at most `size` at a time.
pub fn each_group<E>(lines: [u8], size: Size, visit: fn([[u8]]) fails E) {
  if lines.is_empty() { return }
  var group = List<[u8]>()
  for line in (lines.strip_suffix("\n") else lines).split('\n') {
    if group.size == size {
      visit(group)
      group.clear()
    }

    unmarked = line.strip_prefix(byte_order_mark) else line
    group.push(unmarked.strip_suffix("\r") else unmarked)
  }

  visit(group)
}

fn as_lines(given: [Operand]) -> List<u8> {
  given.flat_map(name => system.raw_name_bytes("{name}\n"))
}
