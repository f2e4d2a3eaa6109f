// The set of words that an update changed.
import ./glass { max_words }

pub type WordIndex = Int where 0 <= it < max_words

// Bit n of `bits` stands for word n. A `for` loop gives the words' indexes in rising order.
pub data Changed { bits: u64 = 0 }

pub fn Changed.has(self, word: Int) -> Bool { 0 <= word < max_words and (@bits >> word) & 1 == 1 }

pub fn Changed.is_empty(self) -> Bool {
  claim result == every word in 0..max_words { not @has(word) }

  @bits == 0
}

// Combines the updates of one frame, so that a word that several fields share is sent once.
pub fn Changed.union(self, other: Changed) -> Changed {
  claim never allocates
  claim every word in 0..max_words { result.has(word) == (@has(word) or other.has(word)) }

  Changed { bits: @bits | other.bits }
}

pub Changed is Iterator {
  fn next(edit self) -> Int? {
    claim never allocates
    claim if result is some(found) { (old self).has(found) } else { (old self).is_empty() }
    claim every word in 0..max_words { @has(word) == ((old self).has(word) and result != word) }

    if @bits == 0 { return none }
    word = @bits.trailing_zeros()
    @bits &= @bits - 1
    word
  }
}

// It has each word that differs between two images of one size, and no other.
pub spec fn Changed.names_changes(self, before: [u32], after: [u32]) -> Bool {
  before.size == after.size and every word: Int {
    @has(word) == (0 <= word < after.size and after[word] != before[word])
  }
}
