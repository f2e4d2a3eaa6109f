// One digit of a number, with its shapes turned into bits of a picture.
//
// A digit is described by its prefix, which is the number without the digits to its right. The
// tens of 147 have the prefix 14. A prefix of 0 is a leading zero.
part proofs/digit

import ./glass { DigitMap, NumberMap, Segment, Wire, has_letter, max_words }
import ./refusal { DigitFault }
import ./shifts { Move, are_apart, covers, matches, picture_bit, slot, slots_differ }

pub type Prefix = Int where it >= 0

// Where a digit stands in its number.
pub data Place {
  weight: u64,  // 1, 10, 100 and so on. It stops growing once it's above the number's max.
  max_prefix: Prefix,
  is_leftmost: Bool,
  lights_leading_zero: Bool,
}

pub type Digit {
  pub readonly segments: List<Segment>,
  pub readonly place: Place,
  pub readonly mask: u64,  // All of its segments.

  // The glyph for each prefix, up to `max_prefix`. After 19 they'd only repeat, so the list stops
  // there, except in the leftmost digit.
  glyphs: List<u64>,

  // The glyph of its zero, if it has the shape and the wires. A digit that's never asked for one
  // needn't, but a dead segment can still leave it looking like one.
  pub readonly zero: u64?,
}
  claim @glyphs.size == @place.last_glyph() + 1
  claim are_told_apart(@glyphs, @place)
  claim every glyph in @glyphs { glyph & ~@mask == 0 }

pub fn plan_digit(field: Str, index: Int, map: DigitMap, place: Place, moves: [Move]) -> Digit
    fails DigitFault {
  proved require have_own_slots(map.wires, moves)
  proved require every wire in map.wires { covers(moves, wire.word, wire.bit) }

  claim never panics
  claim succeeds
    == (map.has_distinct_letters() and map.can_draw(map.shapes.overflow) and place.suits(map))
  claim if succeeds { result.place == place and result.draws(map, moves) }
  claim if succeeds { result.has_segments(field, index, map) }

  var bits = Map<Char, u64>(), mask = u64(0)
  for at, wire in map.wires {
    invariant are_bits_of(bits, map.wires[..at], moves) and is_mask_of(mask, map.wires[..at], moves)

    invariant every j in 0..at {
      every i in 0..j { map.wires[i].letter != map.wires[j].letter }
    }

    if bits.has(wire.letter) { fail :repeated_letter(wire.letter) }
    bit = picture_bit(moves, wire.word, wire.bit)
    bits[wire.letter] = bit
    mask |= bit
  }

  proof letters_have_own_bits(bits, map, moves)
  glyphs = plan_glyphs(map, place, bits)
  segments = map.wires.map(wire => wire.segment(field, index))

  // The overflow mark is planned for the whole field, but a missing wire is this digit's fault.
  proof spelling_needs_wires(map.shapes.overflow, bits, map)
  _ = glyph_of(map.shapes.overflow, bits)

  prove every prefix, glyph in glyphs {
    glyph & ~mask == 0 and draws(glyph, place.shape(map.shapes.numerals, prefix), map.wires, moves)
  } by {
    spelling_draws(glyph, place.shape(map.shapes.numerals, prefix), bits, mask, map.wires, moves)
  }

  zero = zero_glyph(map, bits)
  proof zero_draws(zero, bits, mask, map, moves)
  Digit { segments, place, mask, glyphs, zero }
}

fn zero_glyph(map: DigitMap, bits: Map<Char, u64>) -> u64? {
  claim (result is not none) == (map.shapes.numerals.size > 0 and can_spell(map.zero(), bits))
  claim if result is some(glyph) { spells(glyph, map.zero(), bits) }

  glyph = glyph_of(try map.shapes.numerals.first(), bits) catch _ { return none }
  glyph
}

fn plan_glyphs(map: DigitMap, place: Place, bits: Map<Char, u64>) -> List<u64> fails DigitFault {
  proved require are_own_bits(bits, map)

  claim succeeds == place.suits(map)
  claim if succeeds {
    result.size == place.last_glyph() + 1 and are_told_apart(result, place)
  }

  claim if succeeds {
    every prefix, glyph in result {
      spells(glyph, place.shape(map.shapes.numerals, prefix), bits)
    }
  }

  // The leftmost digit shows its whole prefix, so a gauge with any count of levels is one digit.
  last = if place.is_leftmost { place.max_prefix } else { min(place.max_prefix, 19) }

  shapes = map.shapes.numerals
  var glyphs = List<u64>()
  glyphs.reserve(min(last, 19) + 1)  // A huge max may yet be refused.
  for prefix in 0..=last {
    invariant glyphs.size == prefix and are_told_apart(glyphs, place)
    invariant every done, glyph in glyphs { spells(glyph, place.shape(shapes, done), bits) }

    proof spelling_needs_wires(place.shape(shapes, prefix), bits, map)
    numeral = if place.is_leftmost { prefix } else { prefix % 10 }
    glyph = if prefix == 0 and not place.lights_leading_zero {
      u64(0)
    } else {
      glyph_of(shapes.get(numeral) else fail :missing_numeral(numeral), bits)
    }

    prove every done, other in glyphs {
      (other == glyph) == map.look_alike(place.shape(shapes, done), place.shape(shapes, prefix))
    } by {
      spellings_differ(
        other,
        place.shape(shapes, done),
        glyph,
        place.shape(shapes, prefix),
        bits,
        map,
      )
    }

    // Prefixes that differ only in this digit have to look different.
    if glyphs[prefix - numeral..].find(glyph) is some(other) {
      fail if glyph == 0 { :dark_numeral(numeral) } else { :lookalikes(other, numeral) }
    }

    glyphs.push(glyph)
  }

  glyphs
}

fn glyph_of(shape: Str, bits: Map<Char, u64>) -> u64 fails DigitFault {
  claim succeeds == can_spell(shape, bits)
  claim if succeeds { spells(result, shape, bits) }

  var glyph = u64(0)
  for letter in shape.chars {
    invariant every k in 0..64 {
      (has_bit(glyph, k) or sets_bit(_rest, bits, k)) == sets_bit(shape, bits, k)
    }

    invariant can_spell(_rest, bits) == can_spell(shape, bits)

    glyph |= bits.get(letter) else fail :unwired(letter)
  }

  glyph
}

// Returns the bits that the digit lights, for a prefix of at most its `max_prefix`.
pub inline fn Digit.glyph(self, prefix: u64) -> u64 {
  claim if prefix <= @place.max_prefix { result == @glyph_at(prefix) }

  // Choosing an index, and not a glyph, keeps a leading zero from costing a branch.
  repeat = 10 + prefix % 10
  @glyphs[Int(if prefix < u64(@glyphs.size) { prefix } else { repeat })]
}

// The glyphs of the numerals 0, 1, 2 and so on, when the digit to the left has this prefix.
fn Digit.numerals(self, left_prefix: Int) -> [u64] {
  proved require @place.can_follow(left_prefix)

  claim every numeral, glyph in result {
    @place.follows(left_prefix, left_prefix * 10 + numeral)
      and glyph == @glyph_at(left_prefix * 10 + numeral)
  }

  claim not @place.follows(left_prefix, left_prefix * 10 + result.size)

  if @place.is_leftmost { return @glyphs }
  row = if left_prefix == 0 { @glyphs.first_items(10) } else { @glyphs[10..] }
  row[..min(row.size - 1, @place.max_prefix - left_prefix * 10) + 1]
}

// Returns the digit's prefix, given the one of the digit to its left, or none if no number up to
// the max would light these segments.
pub fn Digit.read(self, picture: u64, left_prefix: Int) -> Int? {
  proved require @place.can_follow(left_prefix)

  // These are two claims, as the prover is slow to apply an `every` to the result itself.
  claim if result is some(prefix) { @reads_as(picture, left_prefix, prefix) }
  claim every prefix: Int {
    if @reads_as(picture, left_prefix, prefix) { result == prefix }
  }

  left_prefix * 10 + try @numerals(left_prefix).find(picture & @mask)
}

// Returns the lowest prefix above `after` that could pass for another if the bit `dead` of its
// picture stayed dark. Either its glyph is left as a numeral, or it's the `vanishing` one.
pub fn Digit.next_suspect_prefix(self, dead: u64, vanishing: Int?, after: Int) -> Int? {
  proved require after >= -1
  proved require if vanishing is some(prefix) { prefix <= @place.max_prefix }

  claim never panics
  claim if result is some(next) {
    after < next <= @place.max_prefix and @is_suspect(dead, vanishing, next)
  }

  claim every prefix in after + 1..=@place.max_prefix {
    if @is_suspect(dead, vanishing, prefix) { result is some(next) and next <= prefix }
  }

  if after >= @place.max_prefix { return none }
  for prefix in after + 1..=@place.max_prefix {
    invariant every tried in after + 1..prefix { not @is_suspect(dead, vanishing, tried) }

    glyph = @glyph(u64(prefix))
    if vanishing == prefix or (glyph & dead != 0 and @could_pass(glyph & ~dead)) { return prefix }

    // Past the leading zeros, every run of ten has the same glyphs.
    if not @place.is_leftmost and prefix - max(after, 9) >= 10 {
      proof @mistakes_repeat(dead, prefix)
      return if vanishing is some(later) and later > prefix { later } else { none }
    }
  }

  none
}

// Whether the glyph is a numeral. It counts even if it goes above the max, since the digits to the
// left may pass for leading zeros.
fn Digit.could_pass(self, glyph: u64) -> Bool {
  claim result == @is_passable(glyph)

  @zero == glyph or (@read(glyph, 0) is some(numeral) and numeral > 0)
}

pub spec fn Digit.is_suspect(self, dead: u64, vanishing: Int?, prefix: Int) -> Bool {
  vanishing == prefix or @is_mistaken(dead, prefix)
}

// Without the bit `dead`, the prefix's glyph is left as a numeral.
pub spec fn Digit.is_mistaken(self, dead: u64, prefix: Int) -> Bool {
  @glyph_at(prefix) & dead != 0 and @is_passable(@glyph_at(prefix) & ~dead)
}

pub spec fn Digit.is_passable(self, glyph: u64) -> Bool {
  @zero == glyph or any numeral in 1..=@place.max_prefix { @reads_as(glyph, 0, numeral) }
}

pub spec fn Place.is_of(self, map: NumberMap, index: Int) -> Bool {
  @max_prefix == map.prefix(index, map.max)
    and @is_leftmost == (index == 0)
    and @lights_leading_zero == (index >= map.digits.size - map.min_digits)
}

// The letters that a digit in this place lights for a prefix.
pub spec fn Place.shape(self, numerals: [Text], prefix: Int) -> Str {
  if prefix == 0 and not @lights_leading_zero { return "" }
  numeral = if @is_leftmost { prefix } else { prefix % 10 }
  if 0 <= numeral < numerals.size { numerals[numeral] } else { "" }
}

// Some number up to the max gives the digit to the left this prefix.
pub spec fn Place.can_follow(self, left_prefix: Int) -> Bool {
  0 <= left_prefix and left_prefix * 10 <= @max_prefix and (left_prefix == 0 or not @is_leftmost)
}

// Some number up to the max gives this digit and the one to its left these prefixes.
pub spec fn Place.follows(self, left_prefix: Int, prefix: Int) -> Bool {
  0 <= prefix <= @max_prefix and (@is_leftmost or prefix / 10 == left_prefix)
}

pub spec fn Digit.reads_as(self, picture: u64, left_prefix: Int, prefix: Int) -> Bool {
  @place.follows(left_prefix, prefix) and picture & @mask == @glyph_at(prefix)
}

// A digit in this place has a good shape for each prefix that it keeps a glyph for.
pub spec fn Place.suits(self, map: DigitMap) -> Bool {
  every prefix in 0..=@last_glyph() { @suits_prefix(map, prefix) }
}

pub spec fn Place.suits_prefix(self, map: DigitMap, prefix: Int) -> Bool {
  shape = @shape(map.shapes.numerals, prefix)
  numeral = if @is_leftmost { prefix } else { prefix % 10 }
  ((prefix == 0 and not @lights_leading_zero) or numeral < map.shapes.numerals.size)
    and map.can_draw(shape)
    and every other in prefix - numeral..prefix {
      not map.look_alike(@shape(map.shapes.numerals, other), shape)
    }
}

pub spec fn Digit.glyph_at(self, prefix: Int) -> u64 {
  claim result & ~@mask == 0

  @glyphs.get(if prefix < @glyphs.size { prefix } else { 10 + prefix % 10 }) else 0
}

// The mask and the glyphs are the map's wires and shapes, as bits of the picture of these moves.
pub spec fn Digit.draws(self, map: DigitMap, moves: [Move]) -> Bool {
  opaque

  is_mask_of(@mask, map.wires, moves)
    and is_zero_of(@zero, @mask, map, moves)
    and every prefix, glyph in @glyphs {
      draws(glyph, @place.shape(map.shapes.numerals, prefix), map.wires, moves)
    }
}

pub spec fn Digit.has_segments(self, field: Str, index: Int, map: DigitMap) -> Bool {
  @segments.size == map.wires.size
    and every at, segment in @segments { segment.is_wire(field, index, map.wires[at]) }
}

pub spec fn have_own_slots(wires: [Wire], moves: [Move]) -> Bool {
  every i, a in wires {
    every j, b in wires {
      i == j or slot(moves, a.word, a.bit) != slot(moves, b.word, b.bit)
    }
  }
}
