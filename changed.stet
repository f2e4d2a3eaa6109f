// The set of words that an update changed.
import ./glass { max_words }

pub type WordIndex = Int where 0 <= it < max_words

// Bit n of `bits` stands for word n. A `for` loop gives the words' indexes in rising order.
pub data Changed { bits: u64 = 0 }

pub fn Changed.has(self, word: Int) -> Bool { 0 <= word < max_words and (@bits >> word) & 1 == 1 }

pub fn Changed.is_empty(self) -> Bool { @bits == 0 }

// Combines the updates of one frame, so that a word that several fields share is sent once.
pub fn Changed.union(self, other: Changed) -> Changed { Changed { bits: @bits | other.bits } }

pub Changed is Iterator {
  fn next(edit self) -> Int? {
    claim never allocates

    if @bits == 0 { return none }
    word = @bits.trailing_zeros()
    @bits &= @bits - 1
    word
  }
}
