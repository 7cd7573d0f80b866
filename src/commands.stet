// What each command does with a filter's folder, and what it prints.
import io
import ./filter { Filter }
import ./store

pub fn stats(folder: Path) {
  report = store.read(folder, (edit opened) => describe(opened))
  io.write_stdout(report)
}

fn describe(opened: Filter) -> Text {
  (its_shape, totals) = (opened.shape(), opened.totals())
  doubling = if opened.moved_homes() is some(moved) {
    "{moved} of {its_shape.homes()} slots moved"
  } else {
    "no"
  }

  """
    names: {totals.names}
    fingerprints: {totals.fingerprints}
    slots: {its_shape.homes()}
    used slots: {totals.used_slots}
    fingerprint bits: {its_shape.fingerprint_bits()}
    remainder bits: {its_shape.remainder_bits}
    min remainder bits: {its_shape.min_remainder_bits}
    doubling: {doubling}
    expected error rate: {odds(opened.error_rate())}

    """
}

// Writes a chance as a fraction of three significant digits, and as odds.
fn odds(chance: F64) -> Text {
  if chance == 0.0 { return "0" }
  places = 2 - (chance.log10().floor().to_int() else panic("a chance above 0 has a logarithm"))
  "{chance.to_fixed(places)} (1 in {(1.0 / chance).to_fixed(0)})"
}

test odds {
  0.0         => "0"
  0.5         => "0.500 (1 in 2)"
  0.000012345 => "0.0000123 (1 in 81004)"
}
