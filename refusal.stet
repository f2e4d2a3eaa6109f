// The reasons that a map can't be planned.
import ./glass { Segment, max_word_bits, max_words }
import ./shifts { picture_bits }

pub type Refusal =
  | bad_memory_size(Int, Int)  // The count of words, and the bits in each.
  | repeated_name(Text)
  | outside_memory(Segment)
  | shared_bit(Segment, Segment)
  | negative_max(Text)
  | bad_min_digits(Text)
  | bad_digit(Text, Int, DigitFault)  // The field, and the digit's index in it.
  | dark_overflow(Text)
  | overflow_looks_like(Text, Int)
  | bad_legend(Text, Text, LegendFault)  // The field, and the legend.

pub type DigitFault =
  | too_many_segments
  | repeated_letter(Char)
  | unwired(Char)
  | missing_numeral(Int)
  | dark_numeral(Int)  // It would look like a leading zero.
  | lookalikes(Int, Int)

pub type LegendFault =
  | too_long
  | missing_shape(Int, Char)  // The digit's index, and the character.
  | unwired(Int, Char, Char)  // The same, and the letter of the segment.
  | looks_like_number(Int)
  | looks_like_overflow
  | looks_like_legend(Text)

Refusal is Shown {
  fn text(self) -> Text {
    match self {
      :bad_memory_size(words, bits) => "the memory has {words} words of {bits} bits, and needs 1 to {max_words} words of 1 to {max_word_bits}"
      :repeated_name(name) => "two fields are named {name}"
      :outside_memory(segment) =>
        "{segment} is wired to word {segment.word} bit {segment.bit}, which the memory doesn't have"
      :shared_bit(first, second) =>
        "{tell_apart(first, second)} are both wired to word {first.word} bit {first.bit}"
      :negative_max(field) => "{field} has a negative max"
      :bad_min_digits(field) => "{field} needs a min_digits from 1 to its count of digits"
      :bad_digit(field, index, fault) => "{field}[{index}] {fault}"
      :dark_overflow(field) => "the overflow mark of {field} lights nothing"
      :overflow_looks_like(field, value) => "the overflow mark of {field} looks like {value}"
      :bad_legend(field, legend, fault) => "the legend \"{legend}\" of {field} {fault}"
    }
  }
}

// Writes two segments. A field may be named like a segment of another, as "left[1]" is.
fn tell_apart(first: Segment, second: Segment) -> Text {
  if first.field == second.field or "{first}" != "{second}" { return "{first} and {second}" }
  "{first} of the field \"{first.field}\" and {second} of the field \"{second.field}\""
}

DigitFault is Shown {
  fn text(self) -> Text {
    match self {
      :too_many_segments => "has more than {picture_bits} segments"
      :repeated_letter(letter) => "has two wires for segment {letter}"
      :unwired(letter) => "has a shape with segment {letter}, and no wire for it"
      :missing_numeral(numeral) => "has no shape for {numeral}, which it needs to reach the max"
      :dark_numeral(numeral) => "lights nothing for {numeral}"
      :lookalikes(first, second) => "has the same shape for {first} and {second}"
    }
  }
}

LegendFault is Shown {
  fn text(self) -> Text {
    match self {
      :too_long => "has more characters than the field has digits"
      :missing_shape(index, character) => "needs digit {index} to have a shape for {character}"
      :unwired(index, character, letter) =>
        "needs digit {index} to have a wire for segment {letter} of {character}"
      :looks_like_number(value) => "looks like {value}"
      :looks_like_overflow => "looks like the overflow mark"
      :looks_like_legend(other) => "looks like the legend \"{other}\""
    }
  }
}
