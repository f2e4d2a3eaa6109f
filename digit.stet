// One digit of a number, with its shapes turned into bits of a picture.
//
// A digit is described by its prefix, which is the number without the digits to its right. The
// tens of 147 have the prefix 14. A prefix of 0 is a leading zero.
import ./glass { DigitMap, Segment }
import ./refusal { DigitFault }
import ./shifts { Move, picture_bit }

// Where a digit stands in its number.
pub data Place {
  weight: u64,  // 1, 10, 100 and so on. It stops growing once it's above the number's max.
  max_prefix: Int,
  is_leftmost: Bool,
  is_padded: Bool,  // Whether it lights a leading zero.
}

pub type Digit {
  pub readonly segments: List<Segment>,
  pub readonly place: Place,
  mask: u64,            // All of its segments.
  numerals: List<u64>,  // Only those that the digit can be asked for.
  leading_zero: u64,
  pub readonly overflow: u64,
}

// `moves` have to cover the digit's wires.
pub fn plan_digit(field: Str, index: Int, map: DigitMap, place: Place, moves: [Move]) -> Digit
    fails DigitFault {
  var bits = Map<Char, u64>(), mask = u64(0)
  for wire in map.wires {
    if bits.has(wire.letter) { fail :repeated_letter(wire.letter) }
    bit = picture_bit(moves, wire.word, wire.bit)
    bits[wire.letter] = bit
    mask |= bit
  }

  // The leftmost digit shows its whole prefix, so a gauge with any count of levels is one digit.
  largest = if place.is_leftmost { place.max_prefix } else { min(place.max_prefix, 9) }
  lights_zero = place.is_padded or place.max_prefix > largest

  var numerals = List<u64>()
  for numeral in 0..=largest {
    if numeral == 0 and not lights_zero {
      numerals.push(0)
      continue
    }

    shape = map.shapes.numerals.get(numeral) else fail :missing_numeral(numeral)
    glyph = glyph_of(shape, bits)
    if glyph == 0 and numeral > 0 and not place.is_padded { fail :dark_numeral(numeral) }
    if numerals.find(glyph) is some(other) { fail :lookalikes(other, numeral) }
    numerals.push(glyph)
  }

  leading_zero = if place.is_padded { numerals[0] } else { 0 }
  segments = map.wires.map(wire => wire.segment(field, index))
  Digit {
    segments,
    place,
    mask,
    numerals,
    leading_zero,
    overflow: glyph_of(map.shapes.overflow, bits),
  }
}

fn glyph_of(shape: Str, bits: Map<Char, u64>) -> u64 fails DigitFault {
  var glyph = u64(0)
  for letter in shape.chars { glyph |= bits.get(letter) else fail :unwired(letter) }
  glyph
}

// Returns the bits that the digit lights, for a prefix of at most its `max_prefix`.
pub inline fn Digit.glyph(self, prefix: u64) -> u64 {
  numeral = if @place.is_leftmost { prefix } else { prefix % 10 }
  if prefix == 0 { @leading_zero } else { @numerals[Int(numeral)] }
}

// Returns the digit's prefix, given the one of the digit to its left, or none if no number up to
// the max would light these segments.
pub fn Digit.read(self, picture: u64, left_prefix: Int) -> Int? {
  lit = picture & @mask
  if left_prefix == 0 and lit == @leading_zero { return 0 }
  numeral = try @numerals.find(lit)
  is_stray_zero = left_prefix == 0 and numeral == 0
  if is_stray_zero or numeral > @place.max_prefix - left_prefix * 10 { return none }
  left_prefix * 10 + numeral
}

// Visits, in rising order, each prefix that this digit would show as another one if the bit `dead`
// of its picture stayed dark.
pub fn Digit.each_mistaken_prefix<E>(self, dead: u64, visit: fn(Int) fails E) fails E {
  max_left = if @place.is_leftmost { 0 } else { @place.max_prefix / 10 }
  for left in 0..=max_left {
    var is_any_mistaken = false
    first = left * 10
    for prefix in first..=first + min(@numerals.size - 1, @place.max_prefix - first) {
      if @read(@glyph(u64(prefix)) & ~dead, left) is some(other) and other != prefix {
        is_any_mistaken = true
        visit(prefix)
      }
    }

    // Past the leading zeros, every run of ten has the same glyphs.
    if left > 0 and not is_any_mistaken { return }
  }
}
