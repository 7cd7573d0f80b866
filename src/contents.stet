// What a file's pages hold, as claims see it. Nothing here is compiled.

// The words of every page, by its number. A word that was never written is 0.
pub spec type Contents { pages: List<List<u64>> }

pub spec fn blank() -> Contents { Contents { pages: [] } }

pub spec fn Contents.word(self, number: Int, at: Int) -> u64 {
  opaque
  if @pages.get(number) is some(page) { page.get(at) else 0 } else { 0 }
}

pub spec fn Contents.words(self, number: Int, start: Int, size: Int) -> [u64] {
  opaque

  claim result.size == max(size, 0)
  claim every i in 0..size { result[i] == @word(number, start + i) }

  range_list(0, size).map(i => @word(number, start + i))
}

pub spec fn Contents.differs_only_in(
  self,
  before: Contents,
  number: Int,
  start: Int,
  size: Int,
) -> Bool {
  every page: Int {
    every at: Int {
      (page == number and start <= at < start + size) or @word(page, at) == before.word(page, at)
    }
  }
}

pub spec fn Contents.with_words(self, number: Size, start: Size, words: [u64]) -> Contents {
  opaque

  claim result.words(number, start, words.size) == words
  claim every page: Int {
    every at: Int {
      result.word(page, at)
        == if page == number and start <= at < start + words.size {
          words[at - start]
        } else {
          @word(page, at)
        }
    }
  }

  size = max(@pages.get(number)?.size else 0, start + words.size)
  page = range_list(0, size).map(at => words.get(at - start) else @word(number, at))
  Contents {
    pages: range_list(0, max(@pages.size, number + 1))
      .map(other => if other == number { page } else { @pages.get(other) else [] }),
  }
}
