// What a map says the glass should look like. The claims are stated in these terms, which use
// nothing of the planner's.
part of glass

pub spec fn is_lit(image: [u32], word: Int, bit: Int) -> Bool {
  0 <= word < image.size and has_bit32(image[word], bit)
}

pub spec fn has_letter(shape: Str, letter: Char) -> Bool { utf8_chars(shape).has(Int(letter)) }

// The segments in the shape are lit, and the digit's others are dark.
pub spec fn DigitMap.shows(self, shape: Str, image: [u32]) -> Bool {
  every wire in @wires {
    is_lit(image, wire.word, wire.bit) == has_letter(shape, wire.letter)
  }
}

pub spec fn NumberMap.fits(self, value: Int) -> Bool { 0 <= value <= @max }

// The claims write each value of a field as an Int, which is its code. A number is its own code,
// and the overflow mark and then the legends count down from here.
pub const overflow_code = -1

pub spec fn legend_code(index: Int) -> Int { overflow_code - 1 - index }

pub spec fn legend_index(code: Int) -> Int { overflow_code - 1 - code }

// The field's codes run from this to its `max`.
pub spec fn NumberMap.lowest(self) -> Int { overflow_code - @legends.size }

pub spec fn NumberMap.is_legend(self, value: Int) -> Bool { @lowest() <= value < overflow_code }

// The code of what's shown when firmware asks for this number.
pub spec fn NumberMap.for_number(self, number: Int) -> Int {
  if @fits(number) { number } else { overflow_code }
}

// The value without the digits that are to the right of this one.
pub spec fn NumberMap.prefix(self, index: Int, value: Int) -> Int {
  decreases @digits.size - index

  claim if value >= 0 { 0 <= result <= value }

  if index >= @digits.size - 1 { value } else { @prefix(index + 1, value) / 10 }
}

// The letters that a digit lights for a value.
pub spec fn NumberMap.shape(self, index: Int, value: Int) -> Str {
  digit = @digits.get(index) else return ""
  if @fits(value) { return @prefix_shape(index, @prefix(index, value)) }
  if @is_legend(value) { return @legend_shape(index, @legends[legend_index(value)]) }
  digit.shapes.overflow
}

pub spec fn NumberMap.legend_shape(self, index: Int, text: Str) -> Str {
  opaque

  digit = @digits.get(index) else return ""
  digit.shapes.character_shape(@character(index, text)) else ""
}

// A legend stands at the right, with spaces before it.
pub spec fn NumberMap.character(self, index: Int, text: Str) -> Char {
  characters = text.chars.remaining()
  characters.get(index - (@digits.size - characters.size)) else ' '
}

pub spec fn Shapes.character_shape(self, character: Char) -> Str? {
  if character == ' ' { return "" }
  if character is '0'..='9' { return try @numerals.get(Int(character) - '0') }
  try @characters.get(character)
}

// A leading zero is dark, and the leftmost digit shows all that's left of the value.
pub spec fn NumberMap.prefix_shape(self, index: Int, prefix: Int) -> Str {
  digit = @digits.get(index) else return ""
  if prefix == 0 and index < @digits.size - @min_digits { return "" }
  numeral = if index == 0 { prefix } else { prefix % 10 }
  if 0 <= numeral < digit.shapes.numerals.size { digit.shapes.numerals[numeral] } else { "" }
}

// Each segment of the field is as it should be for the value.
pub spec fn NumberMap.shows(self, value: Int, image: [u32]) -> Bool {
  every index, digit in @digits { digit.shows(@shape(index, value), image) }
}

pub spec fn DigitMap.zero(self) -> Str {
  if @shapes.numerals.size > 0 { @shapes.numerals[0] } else { "" }
}

pub spec fn DigitMap.has_zero(self) -> Bool { @shapes.numerals.size > 0 and @can_draw(@zero()) }

// A number is "padded" to a width if it's drawn as it would be with that `min_digits`, which may
// give it more leading zeros than the field does, or fewer.

// The digit is dark for this number, but would show a zero if `min_digits` were `width`.
pub spec fn NumberMap.is_stray_zero(self, width: Int, index: Int, value: Int) -> Bool {
  @digits.size - width <= index < @digits.size - @min_digits and @prefix(index, value) == 0
}

// The digit shows a leading zero for this number, but would be dark if `min_digits` were `width`.
pub spec fn NumberMap.is_missing_zero(self, width: Int, index: Int, value: Int) -> Bool {
  @digits.size - @min_digits <= index < @digits.size - width and @prefix(index, value) == 0
}

// The field has the zeros to draw this number with `width` for its `min_digits`.
pub spec fn NumberMap.can_pad(self, width: Int, value: Int) -> Bool {
  @fits(value) and every index, digit in @digits {
    if @is_stray_zero(width, index, value) { digit.has_zero() }
  }
}

// The letters that a digit would light for it then.
pub spec fn NumberMap.padded_shape(self, width: Int, index: Int, value: Int) -> Str {
  digit = @digits.get(index) else return ""
  if @is_missing_zero(width, index, value) { return "" }
  if @is_stray_zero(width, index, value) { digit.zero() } else { @shape(index, value) }
}

// The field looks like the number, with any count of leading zeros.
pub spec fn NumberMap.shows_padded(self, value: Int, image: [u32]) -> Bool {
  any width in 1..=@digits.size { @shows_padded_to(width, value, image) }
}

pub spec fn NumberMap.shows_padded_to(self, width: Int, value: Int, image: [u32]) -> Bool {
  @can_pad(width, value)
    and every index, digit in @digits { digit.shows(@padded_shape(width, index, value), image) }
}

pub spec fn NumberMap.is_largest_padded(self, value: Int, image: [u32]) -> Bool {
  @shows_padded(value, image)
    and every larger in value + 1..=@max { not @shows_padded(larger, image) }
}

// A rider takes the field for this value: it looks just like it, or else it looks like no number,
// and this is the largest that it looks like with another `min_digits`. The overflow mark and the
// legends needn't be ruled out for that, as a valid map has none that looks so.
pub spec fn NumberMap.passes_for(self, value: Int, image: [u32]) -> Bool {
  @shows(value, image)
    or ((every other in 0..=@max { not @shows(other, image) }) and @is_largest_padded(value, image))
}

// No segment of the field tells the two values apart.
pub spec fn NumberMap.look_alike(self, a: Int, b: Int) -> Bool {
  every index, digit in @digits { digit.look_alike(@shape(index, a), @shape(index, b)) }
}

pub spec fn DigitMap.look_alike(self, a: Str, b: Str) -> Bool {
  every wire in @wires { has_letter(a, wire.letter) == has_letter(b, wire.letter) }
}

// One of the icon's parts is on this bit.
pub spec fn IconMap.is_wired(self, word: Int, bit: Int) -> Bool {
  (@word == word and @bit == bit) or has_part(@further_parts, word, bit)
}

pub spec fn has_part(parts: [Part], word: Int, bit: Int) -> Bool {
  any each in parts { each.word == word and each.bit == bit }
}

// The icon's parts are all lit, or all dark.
pub spec fn IconMap.shows(self, is_on: Bool, image: [u32]) -> Bool {
  is_lit(image, @word, @bit) == is_on
    and every each in @further_parts { is_lit(image, each.word, each.bit) == is_on }
}

// The maps that can be planned.
pub spec fn Glass.is_valid(self) -> Bool {
  @fits_memory()
    and are_distinct(@pins())
    and @has_distinct_names()
    and every number in @numbers { number.is_valid() }
}

pub spec fn Glass.names(self) -> [Text] {
  @numbers.map(number => number.name) + @icons.map(icon => icon.name)
}

pub spec fn Glass.has_distinct_names(self) -> Bool {
  every j in 0..@names().size {
    every i in 0..j { @names()[i] != @names()[j] }
  }
}

pub spec fn NumberMap.is_valid(self) -> Bool {
  @max >= 0
    and 1 <= @min_digits <= @digits.size
    and (every index, digit in @digits { digit.wires.size <= 64 and @is_valid_digit(index) })
    and @has_clear_mark()
    and (every text in @legends { @can_spell(text) })
    and @has_clear_legends()
}

// The digit can draw its part of the overflow mark and of each number, and two prefixes that differ
// only in this digit don't look alike.
pub spec fn NumberMap.is_valid_digit(self, index: Int) -> Bool {
  digit = @digits.get(index) else return false
  digit.has_distinct_letters()
    and digit.can_draw(digit.shapes.overflow)
    and every prefix in 0..=@prefix(index, @max) {
      shape = @prefix_shape(index, prefix)
      numeral = if index == 0 { prefix } else { prefix % 10 }
      is_dark = prefix == 0 and index < @digits.size - @min_digits
      (is_dark or numeral < digit.shapes.numerals.size)
        and digit.can_draw(shape)
        and every other in prefix - numeral..prefix {
          not digit.look_alike(@prefix_shape(index, other), shape)
        }
    }
}

pub spec fn DigitMap.has_distinct_letters(self) -> Bool {
  every j in 0..@wires.size {
    every i in 0..j { @wires[i].letter != @wires[j].letter }
  }
}

pub spec fn DigitMap.can_draw(self, shape: Str) -> Bool {
  every letter in utf8_chars(shape) {
    any wire in @wires { Int(wire.letter) == letter }
  }
}

// The overflow mark lights something, and looks like no number, with any count of leading zeros.
pub spec fn NumberMap.has_clear_mark(self) -> Bool {
  (any digit in @digits { not digit.look_alike(digit.shapes.overflow, "") })
    and @is_clear(overflow_code)
}

// There's a digit for each character, which has its shape and the wires for that.
pub spec fn NumberMap.can_spell(self, text: Str) -> Bool {
  text.chars.remaining().size <= @digits.size and every index, digit in @digits {
    digit.shapes.character_shape(@character(index, text)) is some(shape) and digit.can_draw(shape)
  }
}

pub spec fn NumberMap.has_clear_legends(self) -> Bool {
  every code in @lowest()..overflow_code { @is_clear(code) }
}

// The overflow mark or a legend looks like no number, with any count of leading zeros. Nor does a
// legend look like the mark, or an earlier legend.
pub spec fn NumberMap.is_clear(self, value: Int) -> Bool {
  (every other in value + 1..=@max { not @look_alike(other, value) })
    and every number in 0..=@max { not @looks_padded(value, number) }
}

pub spec fn NumberMap.looks_padded(self, value: Int, number: Int) -> Bool {
  any width in 1..=@digits.size { @looks_padded_to(width, value, number) }
}

pub spec fn NumberMap.looks_padded_to(self, width: Int, value: Int, number: Int) -> Bool {
  @can_pad(width, number) and every index, digit in @digits {
    digit.look_alike(@padded_shape(width, index, number), @shape(index, value))
  }
}

// It's the segment that this wire of a field's digit lights.
pub spec fn Segment.is_wire(self, field: Str, index: Int, wire: Wire) -> Bool {
  @field == field
    and @word == wire.word
    and @bit == wire.bit
    and @bar is some(bar)
    and bar.digit == index
    and bar.letter == wire.letter
}

// It's the segment of this part of an icon.
pub spec fn Segment.is_part(self, icon: IconMap, index: Int) -> Bool {
  @field == icon.name
    and @bar is none
    and icon.pins().get(index) == (@word, @bit)
    and if icon.further_parts.size == 0 { @part is none } else { @part == index }
}

// With the segment on this bit dead, the field passes for `seen` when it should show `shown`.
pub spec fn NumberMap.is_disguised(self, word: Int, bit: Int, shown: Int, seen: Int) -> Bool {
  @lowest() <= shown <= @max
    and @lowest() <= seen <= @max
    and seen != shown
    and @lights(shown, word, bit)
    and (@fades_to(word, bit, shown, seen) or @fades_to_wrong_zeros(word, bit, shown, seen))
}

// What's left of `shown` looks like no number, and `seen` is the largest number that it would look
// like with another `min_digits`.
pub spec fn NumberMap.fades_to_wrong_zeros(
  self,
  word: Int,
  bit: Int,
  shown: Int,
  seen: Int,
) -> Bool {
  (every value in 0..=@max { not @fades_to(word, bit, shown, value) })
    and @fades_to_padded(word, bit, shown, seen)
    and every larger in seen + 1..=@max { not @fades_to_padded(word, bit, shown, larger) }
}

pub spec fn NumberMap.lights(self, value: Int, word: Int, bit: Int) -> Bool {
  any index, digit in @digits {
    any wire in digit.wires {
      wire.word == word and wire.bit == bit and has_letter(@shape(index, value), wire.letter)
    }
  }
}

// `seen` lights the segments that `shown` does, except the one on this bit.
pub spec fn NumberMap.fades_to(self, word: Int, bit: Int, shown: Int, seen: Int) -> Bool {
  every index, digit in @digits {
    digit.fades_to(word, bit, @shape(index, shown), @shape(index, seen))
  }
}

// It would do so with any count of leading zeros.
pub spec fn NumberMap.fades_to_padded(self, word: Int, bit: Int, shown: Int, seen: Int) -> Bool {
  any width in 1..=@digits.size { @fades_to_width(word, bit, shown, seen, width) }
}

pub spec fn NumberMap.fades_to_width(
  self,
  word: Int,
  bit: Int,
  shown: Int,
  seen: Int,
  width: Int,
) -> Bool {
  @can_pad(width, seen) and every index, digit in @digits {
    digit.fades_to(word, bit, @shape(index, shown), @padded_shape(width, index, seen))
  }
}

pub spec fn DigitMap.fades_to(self, word: Int, bit: Int, shown: Str, seen: Str) -> Bool {
  every wire in @wires {
    has_letter(seen, wire.letter)
      == (has_letter(shown, wire.letter) and (wire.word != word or wire.bit != bit))
  }
}

pub spec fn NumberMap.has_segment(self, segment: Segment) -> Bool {
  any index, digit in @digits {
    any wire in digit.wires { segment.is_wire(@name, index, wire) }
  }
}
