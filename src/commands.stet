// What each command does with a filter's folder, and what it prints.
import io
import ./filter { Filter }
import ./growth
import ./layout { Revision, Serial }
import ./names { Operand }
import ./pages { Damaged }
import ./shape { FingerprintBits, RemainderBits }
import ./store/locks
import ./store/reading { Reader }
import ./store/writing { Writer }

const names_per_group = 32

pub type Positive = Size where it >= 1

pub type Absent { pub name: Text }

// An audit has found a difference, and has printed it.
pub type Drifted {}

pub type Miscounted { pub listed: Size, pub expected: Size }

// No size of table would leave a rebuild's minimum of bits in a slot.
pub type TooFewBits {}

// The names are all read before the filter is locked, so a slow source holds nobody up.
pub fn add(folder: Path, given: [Operand], serial: Serial?) {
  lines = names.read_all(given)
  writer = Writer(folder)
  writer.change(
    serial,
    (edit opened) => each_name(edit opened, lines, (edit target, name) => target.add(name)),
  )
}

// A name that's certainly absent shows that the caller's list is wrong. Others on it may then only
// share a fingerprint with a registered name, and would hide it, so none of them is removed.
pub fn remove(folder: Path, given: [Operand], serial: Serial?) {
  lines = names.read_all(given)
  writer = Writer(folder)
  writer.change(serial, (edit opened) => each_name(edit opened, lines, (edit target, name) => {
    if not target.remove(name) { fail Absent { name: name.utf8_lossy() } }
  }))
}

// A list that's cut between two lines looks whole, so it has to match the catalog's own count.
pub fn rebuild(
  folder: Path,
  given_revision: Revision,
  expected: Size,
  fingerprint_bits: FingerprintBits?,
  min_remainder_bits: RemainderBits?,
  serial: Serial?,
) {
  lines = names.read_all([])
  listed = names.count(lines)
  if listed != expected { fail Miscounted { listed, expected } }

  Writer(folder).rebuild(given_revision, serial, before => {
    bits = fingerprint_bits else before.shape.fingerprint_bits()
    min_bits = min_remainder_bits else before.shape.min_remainder_bits
    chosen = shape.best_for(listed, bits, min_bits) else fail TooFewBits {}
    var built = filter.successor(before, chosen)
    each_name(edit built, lines, (edit target, name) => target.add(name))
    built
  })
}

pub fn grow(folder: Path, homes_per_step: Positive, max_steps: Positive?) {
  report = match growth.double(Writer(folder), homes_per_step, max_steps) {
    :doubled(homes) => "doubled to {homes} slots"
    :under_way(moved, homes) => "paused with {slots_moved(moved, homes)}"
  }

  io.write_stdout("{report}\n")
}

fn slots_moved(moved: Size, homes: Size) -> Text { "{moved} of {homes} slots moved" }

pub fn check(folder: Path, given: [Operand], fold: Bool) {
  answer(folder, given, (edit opened, name, edit line) => {
    line.extend(verdict(if fold { opened.count_folded(name) } else { opened.count(name) }))
  })
}

fn verdict(count: Size) -> Str {
  claim (result == "absent") == (count == 0)

  if count == 0 { "absent" } else { "maybe" }
}

pub fn count(folder: Path, given: [Operand]) {
  answer(folder, given, (edit opened, name, edit line) => line.extend("{opened.count(name)}"))
}

// Prints a line for each name, which `begin_line` starts. Each batch takes a turn of its
// own, so a slow caller holds nobody up, and each answer reflects every finished change.
fn answer<E>(
  folder: Path,
  given: [Operand],
  begin_line: fn(edit Filter, [u8], edit List<u8>) fails E | Damaged,
) {
  var reader = Reader(folder)
  names.each_batch(given, batch => {
    answers = reader.read((edit opened) => {
      var output = List<u8>()
      each_name(edit opened, batch, (edit target, name) => {
        begin_line(edit target, name, edit output)
        output.push(' ')
        output.extend(name)
        output.push('\n')
      })

      output
    })

    io.write_stdout(answers)
  })
}

// Most of a lookup's time goes on waiting for memory, so this has the waits of a group overlap.
fn each_name<E>(edit opened: Filter, lines: [u8], visit: fn(edit Filter, [u8]) fails E) {
  names.each_group(lines, names_per_group, group => {
    for name in group { opened.prefetch(name) }
    for name in group { visit(edit opened, name) }
  })
}

pub fn verify(folder: Path) {
  reading.verify(folder)
  io.write_stdout("ok\n")
}

// Takes each listed name out of a copy of the filter. What's left in that is the surplus.
pub fn audit(folder: Path) {
  // It changes nothing.
  claim never uses files except [files.read, locks.take_turn, io.Folder.sync]

  lines = names.read_all([])
  var left = reading.snapshot(folder), report = List<u8>(), missing = 0
  each_name(edit left, lines, (edit target, name) => if not target.remove(name) {
    report.extend("missing ")
    report.extend(name)
    report.push('\n')
    missing += 1
  })

  surplus = left.totals().names
  report.extend("listed: {names.count(lines)}\nmissing: {missing}\nsurplus: {surplus}\n")
  io.write_stdout(report)
  if missing > 0 or surplus > 0 { fail Drifted {} }
}

pub fn revision(folder: Path) { io.write_stdout("{reading.latest_head(folder).revision}\n") }

pub fn stats(folder: Path) {
  var reader = Reader(folder)
  report = reader.read((edit opened) => describe(opened))
  serial = if reader.last_serial() is some(last) { "{last}" } else { "none" }
  io.write_stdout("{report}last serial: {serial}\n")
}

fn describe(opened: Filter) -> Text {
  (its_shape, totals) = (opened.shape(), opened.totals())

  """
    names: {totals.names}
    fingerprints: {totals.fingerprints}
    slots: {its_shape.homes()}
    used slots: {totals.used_slots}
    fingerprint bits: {its_shape.fingerprint_bits()}
    remainder bits: {its_shape.remainder_bits}
    min remainder bits: {its_shape.min_remainder_bits}
    doubling: {doubling_progress(opened)}
    expected error rate: {odds(opened.error_rate())}

    """
}

fn doubling_progress(opened: Filter) -> Text {
  moved = opened.moved_homes() else return "no"
  slots_moved(moved, opened.shape().homes())
}

// Writes a chance as a fraction of three significant digits, and as odds.
fn odds(chance: F64) -> Text {
  if chance == 0.0 { return "0" }
  places = 2 - (chance.log10().floor().to_int() else panic("a chance above 0 has a logarithm"))
  "{chance.to_fixed(places)} (1 in {(1.0 / chance).to_fixed(0)})"
}

test odds {
  0.0         => "0"
  0.5         => "0.500 (1 in 2)"
  0.000012345 => "0.0000123 (1 in 81004)"
}
