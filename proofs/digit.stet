// How a digit's glyphs stand for its shapes.
part of digit

spec fn Place.last_glyph(self) -> Int {
  if @is_leftmost { @max_prefix } else { min(@max_prefix, 19) }
}

// Prefixes that differ only in this digit have different glyphs.
spec fn are_told_apart(glyphs: [u64], place: Place) -> Bool {
  every j in 0..glyphs.size {
    every i in 0..j {
      if place.is_leftmost or j < 10 or i >= 10 { glyphs[i] != glyphs[j] }
    }
  }
}

spec fn is_mask_of(mask: u64, wires: [Wire], moves: [Move]) -> Bool {
  (every wire in wires { has_bit(mask, slot(moves, wire.word, wire.bit)) }) and every k in 0..64 {
    if has_bit(mask, k) {
      any wire in wires { slot(moves, wire.word, wire.bit) == k }
    }
  }
}

spec fn draws(glyph: u64, shape: Str, wires: [Wire], moves: [Move]) -> Bool {
  every wire in wires {
    has_bit(glyph, slot(moves, wire.word, wire.bit)) == has_letter(shape, wire.letter)
  }
}

spec fn is_zero_of(zero: u64?, mask: u64, map: DigitMap, moves: [Move]) -> Bool {
  opaque

  (zero is not none) == map.has_zero()
    and if zero is some(glyph) {
      glyph & ~mask == 0 and draws(glyph, map.zero(), map.wires, moves)
    }
}

spec fn are_bits_of(bits: Map<Char, u64>, wires: [Wire], moves: [Move]) -> Bool {
  (every wire in wires {
    bits.get(wire.letter) is some(bit)
      and every k in 0..64 { has_bit(bit, k) == (k == slot(moves, wire.word, wire.bit)) }
  })
    and every letter, _ in bits {
      any wire in wires { wire.letter == letter }
    }
}

spec fn sets_bit(shape: Str, bits: Map<Char, u64>, k: Int) -> Bool {
  any letter, bit in bits { has_letter(shape, letter) and has_bit(bit, k) }
}

spec fn spells(glyph: u64, shape: Str, bits: Map<Char, u64>) -> Bool {
  every k in 0..64 { has_bit(glyph, k) == sets_bit(shape, bits, k) }
}

proof fn spelling_draws(
  glyph: u64,
  shape: Str,
  bits: Map<Char, u64>,
  mask: u64,
  wires: [Wire],
  moves: [Move],
) {
  require spells(glyph, shape, bits), are_bits_of(bits, wires, moves)
  require is_mask_of(mask, wires, moves), have_own_slots(wires, moves)

  claim draws(glyph, shape, wires, moves) and glyph & ~mask == 0

  prove every k in 0..64 {
    if has_bit(glyph, k) { has_bit(mask, k) }
  }
}

proof fn zero_draws(zero: u64?, bits: Map<Char, u64>, mask: u64, map: DigitMap, moves: [Move]) {
  require are_bits_of(bits, map.wires, moves), are_own_bits(bits, map)
  require is_mask_of(mask, map.wires, moves), have_own_slots(map.wires, moves)
  require (zero is not none) == (map.shapes.numerals.size > 0 and can_spell(map.zero(), bits))
  require if zero is some(glyph) { spells(glyph, map.zero(), bits) }

  claim is_zero_of(zero, mask, map, moves)

  if zero is some(glyph) {
    spelling_draws(glyph, map.zero(), bits, mask, map.wires, moves)
  }
}

pub proof fn wires_have_own_slots(map: DigitMap, moves: [Move], word_count: Int) {
  require map.is_wired_apart(word_count), are_apart(moves)
  require every wire in map.wires { covers(moves, wire.word, wire.bit) }

  claim have_own_slots(map.wires, moves)

  prove every i, a in map.wires {
    every j, b in map.wires {
      if i != j { slot(moves, a.word, a.bit) != slot(moves, b.word, b.bit) }
    }
  } by {
    slots_differ(moves, a.word, a.bit, b.word, b.bit)
  }
}

// A digit's part of a picture is a glyph just when the image has that glyph's shape.
pub proof fn glyphs_are_seen(
  digit: Digit,
  map: DigitMap,
  moves: [Move],
  picture: u64,
  image: [u32],
  prefix: Int,
) {
  require digit.draws(map, moves), matches(moves, picture, image)
  require every wire in map.wires { covers(moves, wire.word, wire.bit) }

  claim if 0 <= prefix <= digit.place.max_prefix {
    (picture & digit.mask == digit.glyph_at(prefix))
      == map.shows(digit.place.shape(map.shapes.numerals, prefix), image)
  }

  if 0 <= prefix <= digit.place.max_prefix {
    at = if prefix < digit.glyphs.size { prefix } else { 10 + prefix % 10 }
    shape = digit.place.shape(map.shapes.numerals, at)
    glyph_is_seen(digit.glyphs[at], digit.mask, shape, map, moves, picture, image)
  }
}

// The same goes for a blank and for a zero.
pub proof fn zero_is_seen(digit: Digit, map: DigitMap, moves: [Move], picture: u64, image: [u32]) {
  require digit.draws(map, moves), matches(moves, picture, image)
  require every wire in map.wires { covers(moves, wire.word, wire.bit) }

  claim (picture & digit.mask == 0) == map.shows("", image)
  claim (digit.zero == picture & digit.mask) == (map.has_zero() and map.shows(map.zero(), image))

  glyph_is_seen(0, digit.mask, "", map, moves, picture, image)
  if digit.zero is some(zero) {
    glyph_is_seen(zero, digit.mask, map.zero(), map, moves, picture, image)
  }
}

proof fn glyph_is_seen(
  glyph: u64,
  mask: u64,
  shape: Str,
  map: DigitMap,
  moves: [Move],
  picture: u64,
  image: [u32],
) {
  require draws(glyph, shape, map.wires, moves),
    is_mask_of(mask, map.wires, moves),
    glyph & ~mask == 0
  require matches(moves, picture, image),
    every wire in map.wires { covers(moves, wire.word, wire.bit) }

  claim (picture & mask == glyph) == map.shows(shape, image)
}

pub proof fn masks_are_apart(a: Digit, a_map: DigitMap, b: Digit, b_map: DigitMap, moves: [Move]) {
  require a.draws(a_map, moves), b.draws(b_map, moves), a_map.is_apart_from(b_map), are_apart(moves)
  require every wire in a_map.wires { covers(moves, wire.word, wire.bit) }
  require every wire in b_map.wires { covers(moves, wire.word, wire.bit) }

  claim a.mask & b.mask == 0

  prove every x in a_map.wires {
    every y in b_map.wires { slot(moves, x.word, x.bit) != slot(moves, y.word, y.bit) }
  } by {
    slots_differ(moves, x.word, x.bit, y.word, y.bit)
  }
}

// Each of the digit's letters has a bit that no other has.
spec fn are_own_bits(bits: Map<Char, u64>, map: DigitMap) -> Bool {
  (every wire in map.wires { bits.has(wire.letter) }) and every letter, bit in bits {
    (any wire in map.wires { wire.letter == letter }) and any k in 0..64 {
      has_bit(bit, k)
        and every other, other_bit in bits { other == letter or not has_bit(other_bit, k) }
    }
  }
}

proof fn letters_have_own_bits(bits: Map<Char, u64>, map: DigitMap, moves: [Move]) {
  require are_bits_of(bits, map.wires, moves), have_own_slots(map.wires, moves)
  require every wire in map.wires { 0 <= slot(moves, wire.word, wire.bit) < 64 }

  claim are_own_bits(bits, map)

  prove every wire in map.wires {
    every letter, bit in bits {
      has_bit(bit, slot(moves, wire.word, wire.bit)) == (letter == wire.letter)
    }
  }
}

spec fn can_spell(shape: Str, bits: Map<Char, u64>) -> Bool {
  every point in utf8_chars(shape) {
    any letter, _ in bits { Int(letter) == point }
  }
}

proof fn spelling_needs_wires(shape: Str, bits: Map<Char, u64>, map: DigitMap) {
  require are_own_bits(bits, map)

  claim can_spell(shape, bits) == map.can_draw(shape)
}

proof fn spellings_differ(
  a: u64,
  a_shape: Str,
  b: u64,
  b_shape: Str,
  bits: Map<Char, u64>,
  map: DigitMap,
) {
  require are_own_bits(bits, map), spells(a, a_shape, bits), spells(b, b_shape, bits)

  claim (a == b) == map.look_alike(a_shape, b_shape)
}

// After 19 the prefixes only repeat the shapes of 10 to 19.
pub proof fn suiting_is_valid(place: Place, map: NumberMap, index: Int) {
  require 0 <= index < map.digits.size, place.is_of(map, index)

  spec digit = map.digits[index]
  claim map.is_valid_digit(index)
    == (digit.has_distinct_letters()
      and digit.can_draw(digit.shapes.overflow)
      and place.suits(digit))

  if place.suits(digit) {
    prove every prefix in 0..=place.max_prefix { place.suits_prefix(digit, prefix) } by {
      if prefix > place.last_glyph() {
        prove every other in prefix - prefix % 10..=prefix {
          place.shape(digit.shapes.numerals, other)
            == place.shape(digit.shapes.numerals, 10 + other % 10)
        }
      }
    }
  }
}

proof fn Digit.mistakes_repeat(self, dead: u64, last: Int) {
  require not @place.is_leftmost, 19 <= last <= @place.max_prefix
  require every tried in last - 9..=last { not @is_mistaken(dead, tried) }

  claim every prefix in last..=@place.max_prefix { not @is_mistaken(dead, prefix) }

  prove every prefix in last + 1..=@place.max_prefix { not @is_mistaken(dead, prefix) } by {
    tried = last - (last + 10 - prefix % 10) % 10
    prove @glyph_at(prefix) == @glyph_at(tried)
  }
}

// A prefix's glyph has a wire's bit just when its shape has that wire's letter.
pub proof fn glyph_has_shape(digit: Digit, map: DigitMap, moves: [Move], prefix: Int) {
  require digit.draws(map, moves), 0 <= prefix <= digit.place.max_prefix

  claim every wire in map.wires {
    has_bit(digit.glyph_at(prefix), slot(moves, wire.word, wire.bit))
      == has_letter(digit.place.shape(map.shapes.numerals, prefix), wire.letter)
  }

  claim every k in 0..64 {
    if has_bit(digit.glyph_at(prefix), k) {
      any wire in map.wires { slot(moves, wire.word, wire.bit) == k }
    }
  }
}

// If a prefix's shape fades to the zero's or to a numeral's, then so does its glyph.
pub proof fn glyph_fades(
  digit: Digit,
  map: DigitMap,
  moves: [Move],
  wire_at: Int,
  dead: u64,
  prefix: Int,
  numeral: Int,
) {
  require digit.draws(map, moves), have_own_slots(map.wires, moves), 0 <= wire_at < map.wires.size
  require map.is_wired_apart(max_words)
  require 0 <= prefix <= digit.place.max_prefix, 0 <= numeral <= digit.place.max_prefix

  spec wire = map.wires[wire_at]

  require every k in 0..64 { has_bit(dead, k) == (k == slot(moves, wire.word, wire.bit)) }

  spec glyph = digit.glyph_at(prefix)
  spec shape = digit.place.shape(map.shapes.numerals, prefix)
  spec other = digit.place.shape(map.shapes.numerals, numeral)
  claim if map.has_zero() and map.fades_to(wire.word, wire.bit, shape, map.zero()) {
    digit.zero == glyph & ~dead
  }

  claim if map.fades_to(wire.word, wire.bit, shape, other) {
    digit.glyph_at(numeral) == glyph & ~dead
  }

  losing_a_bit(glyph, shape, digit.glyph_at(numeral), other, digit.mask, map, moves, wire_at, dead)
  if digit.zero is some(zero) {
    losing_a_bit(glyph, shape, zero, map.zero(), digit.mask, map, moves, wire_at, dead)
  }
}

proof fn losing_a_bit(
  glyph: u64,
  shape: Str,
  other: u64,
  other_shape: Str,
  mask: u64,
  map: DigitMap,
  moves: [Move],
  wire_at: Int,
  dead: u64,
) {
  require draws(glyph, shape, map.wires, moves), draws(other, other_shape, map.wires, moves)
  require is_mask_of(mask, map.wires, moves), glyph & ~mask == 0, other & ~mask == 0
  require have_own_slots(map.wires, moves), 0 <= wire_at < map.wires.size
  require map.is_wired_apart(max_words)

  spec wire = map.wires[wire_at]

  require every k in 0..64 { has_bit(dead, k) == (k == slot(moves, wire.word, wire.bit)) }

  claim if map.fades_to(wire.word, wire.bit, shape, other_shape) { other == glyph & ~dead }

  if map.fades_to(wire.word, wire.bit, shape, other_shape) {
    prove every k in 0..64 { has_bit(other, k) == has_bit(glyph & ~dead, k) }
  }
}
