// The reasons that a map can't be planned.
import ./glass { Segment, max_word_bits, max_words }

pub type Refusal =
  | bad_memory_size(Int, Int)  // The count of words, and the bits in each.
  | repeated_name(Text)
  | outside_memory(Segment)
  | shared_bit(Segment, Segment)

Refusal is Shown {
  fn text(self) -> Text {
    match self {
      :bad_memory_size(words, bits) => "the memory has {words} words of {bits} bits, and needs 1 to {max_words} words of 1 to {max_word_bits}"
      :repeated_name(name) => "two fields are named {name}"
      :outside_memory(segment) =>
        "{segment} is wired to word {segment.word} bit {segment.bit}, which the memory doesn't have"
      :shared_bit(first, second) =>
        "{first} and {second} are both wired to word {first.word} bit {first.bit}"
    }
  }
}
