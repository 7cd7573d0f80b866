// Counting and choosing among the set bits of a word.

// How many bits are set below `end`.
pub spec fn rank(word: u64, end: Int) -> Int {
  opaque

  claim 0 <= result <= max(end, 0)

  if end <= 0 { 0 } else { rank(word, end - 1) + Int(has_bit(word, end - 1)) }
}

// Returns the position of the set bit that has `skipped` others below it.
pub inline fn select(word: u64, skipped: Int) -> Int {
  proved require 0 <= skipped < word.count_ones()
  claim 0 <= result < 64 and has_bit(word, result) and rank(word, result) == skipped

  var rest = word
  for done in 0..skipped {
    invariant every end in 0..65 { rank(rest, end) == max(rank(word, end) - done, 0) }

    proof without_lowest(rest)
    rest &= rest - 1
  }

  proof ones_are_rank(word)
  proof lowest_has_rank_zero(rest)
  prove rank(rest, 64) > 0
    and rank(rest, rest.trailing_zeros()) == 0
    and rank(rest, rest.trailing_zeros() + 1) > 0
  rest.trailing_zeros()
}

pub proof fn ones_are_rank(word: u64) { claim word.count_ones() == rank(word, 64) }

proof fn lowest_has_rank_zero(word: u64) {
  claim every end in 0..65 { (rank(word, end) == 0) == (end <= word.trailing_zeros()) }
}

proof fn without_lowest(word: u64) {
  claim every end in 0..65 { rank(word & (word -% 1), end) == max(rank(word, end) - 1, 0) }

  lowest_has_rank_zero(word)
  prove every k in 0..64 {
    has_bit(word & (word -% 1), k) == (has_bit(word, k) and k > word.trailing_zeros())
  } by bits
}
