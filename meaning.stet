// What a map says the glass should look like. The claims are stated in these terms, which use
// nothing of the planner's.
part of glass

pub spec fn is_lit(image: [u32], word: Int, bit: Int) -> Bool {
  0 <= word < image.size and has_bit32(image[word], bit)
}

pub spec fn has_letter(shape: Str, letter: Char) -> Bool { utf8_chars(shape).has(Int(letter)) }

// The segments in the shape are lit, and the digit's others are dark.
pub spec fn DigitMap.shows(self, shape: Str, image: [u32]) -> Bool {
  every wire in @wires {
    is_lit(image, wire.word, wire.bit) == has_letter(shape, wire.letter)
  }
}
