// What a map says the glass should look like. The claims are stated in these terms, which use
// nothing of the planner's.
part of glass

pub spec fn is_lit(image: [u32], word: Int, bit: Int) -> Bool {
  0 <= word < image.size and has_bit32(image[word], bit)
}

pub spec fn has_letter(shape: Str, letter: Char) -> Bool { utf8_chars(shape).has(Int(letter)) }

// The segments in the shape are lit, and the digit's others are dark.
pub spec fn DigitMap.shows(self, shape: Str, image: [u32]) -> Bool {
  every wire in @wires {
    is_lit(image, wire.word, wire.bit) == has_letter(shape, wire.letter)
  }
}

pub spec fn NumberMap.fits(self, value: Int) -> Bool { 0 <= value <= @max }

// The value without the digits that are to the right of this one.
pub spec fn NumberMap.prefix(self, index: Int, value: Int) -> Int {
  decreases @digits.size - index

  claim if value >= 0 { 0 <= result <= value }

  if index >= @digits.size - 1 { value } else { @prefix(index + 1, value) / 10 }
}

// The letters that a digit lights for a value.
pub spec fn NumberMap.shape(self, index: Int, value: Int) -> Str {
  digit = @digits.get(index) else return ""
  if @fits(value) { @prefix_shape(index, @prefix(index, value)) } else { digit.shapes.overflow }
}

// A leading zero is dark, and the leftmost digit shows all that's left of the value.
pub spec fn NumberMap.prefix_shape(self, index: Int, prefix: Int) -> Str {
  digit = @digits.get(index) else return ""
  if prefix == 0 and index < @digits.size - @min_digits { return "" }
  numeral = if index == 0 { prefix } else { prefix % 10 }
  if 0 <= numeral < digit.shapes.numerals.size { digit.shapes.numerals[numeral] } else { "" }
}

// Each segment of the field is as it should be for the value, or for the overflow mark if the value
// doesn't fit.
pub spec fn NumberMap.shows(self, value: Int, image: [u32]) -> Bool {
  every index, digit in @digits { digit.shows(@shape(index, value), image) }
}
