// The plain form of a name, which all of its spellings share.

// Lowers the letters A to Z, and turns each run of `-`, `_` and `.` into one `-`.
pub fn plain_form(name: [u8]) -> List<u8> {
  var plain = List<u8>()
  plain.reserve(name.size)
  for byte in name {
    if byte is not '-' | '_' | '.' {
      plain.push(byte.lower_ascii())
    } else if plain.last() != '-' {
      plain.push('-')
    }
  }

  plain
}
