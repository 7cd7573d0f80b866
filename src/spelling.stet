// The plain form of a name, which all of its spellings share.

// Lowers the letters A to Z, and turns each run of `-`, `_` and `.` into one `-`.
pub fn plain_form(name: [u8]) -> List<u8> {
  claim result == folded(name)

  var plain = List<u8>()
  plain.reserve(name.size)
  for byte in name {
    if byte is not '-' | '_' | '.' {
      plain.push(byte.lower_ascii())
    } else if plain.last() != '-' {
      plain.push('-')
    }
  }

  plain
}

pub spec fn folded(name: [u8]) -> [u8] {
  claim (result.last() == '-') == is_separator(name.last())

  last = name.last() else return []
  before = name[..name.size - 1]
  if not is_separator(last) { return folded(before) + [lowered(last)] }
  if is_separator(before.last()) { folded(before) } else { folded(before) + ['-'] }
}

spec fn is_separator(byte: u8?) -> Bool { byte is some('-' | '_' | '.') }

spec fn lowered(byte: u8) -> u8 {
  if 'A' <= byte <= 'Z' { byte - 'A' + 'a' } else { byte }
}

// These two lemmas give the rule for words and for runs, which between them make up any name.
pub proof fn a_word_only_loses_its_capitals(word: [u8]) {
  require every byte in word { not is_separator(byte) }
  claim folded(word) == word.map(byte => lowered(byte))
}

pub proof fn a_run_becomes_one_dash(before: [u8], run: [u8], after: [u8]) {
  require run.size > 0, every byte in run { is_separator(byte) }
  require not is_separator(before.last()), not is_separator(after.first())
  claim folded(before + run + after) == folded(before) + ['-'] + folded(after)

  if after.size > 0 {
    a_run_becomes_one_dash(before, run, after[..after.size - 1])
  } else if run.size > 1 {
    a_run_becomes_one_dash(before, run[..run.size - 1], after)
  }
}
