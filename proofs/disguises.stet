// Why the values that a digit proposes are all that a dead segment can disguise.
part of number

// The digit's suspect prefixes take in each number that passes for another, and only numbers that
// light the dead segment.
spec fn proposes(
  digit: Digit,
  dead: u64,
  vanishing: Int?,
  map: NumberMap,
  word: Int,
  bit: Int,
) -> Bool {
  digit.place.weight > 0
    and map.max / digit.place.weight == digit.place.max_prefix
    and (if vanishing is some(prefix) { prefix <= digit.place.max_prefix })
    and every shown in 0..=map.max {
      if digit.is_suspect(dead, vanishing, shown / digit.place.weight) {
        map.lights(shown, word, bit)
      } else {
        every seen in 0..=map.max { not map.is_disguised(word, bit, shown, seen) }
      }
    }
}

// In the first `count` digits, the number lights the segment on this bit and no other.
spec fn lights_only(map: NumberMap, count: Int, value: Int, word: Int, bit: Int) -> Bool {
  every index, digit in map.digits {
    if index < count {
      every wire in digit.wires {
        has_letter(map.shape(index, value), wire.letter) == (wire.word == word and wire.bit == bit)
      }
    }
  }
}

spec fn is_vanishing_prefix(found: Int?, map: NumberMap, index: Int, word: Int, bit: Int) -> Bool {
  opaque

  (if found is some(prefix) { prefix <= map.prefix(index, map.max) })
    and every value in 0..=map.max {
      (found == map.prefix(index, value)) == lights_only(map, index + 1, value, word, bit)
    }
}

proof fn seeing_one_segment(map: NumberMap, count: Int, word: Int, bit: Int, image: [u32]) {
  require are_wired_apart(map.digits, max_words)
  require every other_word in 0..max_words {
    every other_bit in 0..32 {
      is_lit(image, other_word, other_bit) == (other_word == word and other_bit == bit)
    }
  }

  claim every value in 0..=map.max {
    shows_up_to(map, 0, count, value, image) == lights_only(map, count, value, word, bit)
  }
}

proof fn values_with_prefix(prefix: Int, weight: u64, max: Int) {
  require weight > 0, max >= 0, 0 <= prefix <= max / weight

  claim prefix * weight <= max and (prefix == 0 or weight <= max)
  claim every value in 0..=max {
    (value / weight == prefix) == (prefix * weight <= value < prefix * weight + weight)
  }

  claim every value in 0..=max { value / weight <= max / weight }
}

spec fn differs_only_at(before: [u32], after: [u32], word: Int, bit: Int) -> Bool {
  every other_word in 0..max_words {
    every other_bit in 0..32 {
      (other_word == word and other_bit == bit)
        or is_lit(after, other_word, other_bit) == is_lit(before, other_word, other_bit)
    }
  }
}

pub proof fn darkening(
  map: NumberMap,
  word: Int,
  bit: Int,
  shown: Int,
  healthy: [u32],
  damaged: [u32],
) {
  require are_wired_apart(map.digits, max_words), map.shows(shown, healthy)
  require differs_only_at(healthy, damaged, word, bit), not is_lit(damaged, word, bit)

  claim every seen in map.lowest()..=map.max {
    map.shows(seen, damaged) == map.fades_to(word, bit, shown, seen)
      and map.shows_padded(seen, damaged) == map.fades_to_padded(word, bit, shown, seen)
  }

  claim every seen in map.lowest()..=map.max {
    map.is_disguised(word, bit, shown, seen)
      == (map.lowest() <= shown <= map.max
        and seen != shown
        and map.lights(shown, word, bit)
        and map.passes_for(seen, damaged))
  }
}

// Flipping a segment of the mark or of a legend finds its disguises by that segment, either way.
proof fn flipping_a_segment(
  map: NumberMap,
  dead: Segment,
  own: Int,
  healthy: [u32],
  flipped: [u32],
) {
  require are_wired_apart(map.digits, max_words), map.has_segment(dead)
  require map.lowest() <= own <= overflow_code, map.max >= 0, map.shows(own, healthy)
  require differs_only_at(healthy, flipped, dead.word, dead.bit)
  require is_lit(flipped, dead.word, dead.bit) != is_lit(healthy, dead.word, dead.bit)

  spec was_lit = is_lit(healthy, dead.word, dead.bit)
  claim not map.shows(own, flipped)
  claim every value in map.lowest()..=map.max {
    map.is_disguised(dead.word, dead.bit, own, value)
      == (was_lit and map.passes_for(value, flipped))
  }

  claim every value in map.lowest()..=map.max {
    map.is_disguised(dead.word, dead.bit, value, own) == (not was_lit and map.shows(value, flipped))
  }

  if was_lit { darkening(map, dead.word, dead.bit, own, healthy, flipped) }

  // A wrong count of zeros only makes a number, so the mark or a legend has to be left exactly.
  prove every value in map.lowest()..=map.max {
    map.is_disguised(dead.word, dead.bit, value, own)
      == (map.lights(value, dead.word, dead.bit) and map.fades_to(dead.word, dead.bit, value, own))
  }

  prove every value in map.lowest()..=map.max {
    (map.lights(value, dead.word, dead.bit) and map.fades_to(dead.word, dead.bit, value, own))
      == (not was_lit and map.shows(value, flipped))
  }
}

// Two numbers that look alike in their first `count` digits have the same prefix there.
proof fn alike_digits_share_a_prefix(map: NumberMap, count: Int, a: Int, b: Int) {
  require 0 <= count <= map.digits.size, map.fits(a), map.fits(b)
  require every index in 0..count {
    map.is_valid_digit(index)
      and map.digits[index].look_alike(map.shape(index, a), map.shape(index, b))
  }

  decreases count

  claim left_prefix(map, count, a) == left_prefix(map, count, b)

  if count > 0 {
    alike_digits_share_a_prefix(map, count - 1, a, b)
    prefixes_keep_order(map, count - 1, a, map.max)
    prefixes_keep_order(map, count - 1, b, map.max)
  }
}

pub proof fn values_look_different(map: NumberMap) {
  require map.is_valid()

  claim every a in map.lowest()..=map.max {
    every b in map.lowest()..=map.max { a == b or not map.look_alike(a, b) }
  }

  prove every a in 0..=map.max {
    every b in 0..=map.max {
      if map.look_alike(a, b) { a == b }
    }
  } by {
    alike_digits_share_a_prefix(map, map.digits.size, a, b)
  }
}

proof fn Bank.glyph_has_shape(self, at: Int, value: Int) {
  require 0 <= at < @digits.size, @map.fits(value)

  spec index = @end - 1 - at
  spec glyph = @digits[at].glyph_at(@map.prefix(index, value))
  claim @map.prefix(index, value) <= @digits[at].place.max_prefix
  claim every wire in @map.digits[index].wires {
    has_bit(glyph, slot(@moves, wire.word, wire.bit))
      == has_letter(@map.shape(index, value), wire.letter)
  }

  claim every k in 0..64 {
    if has_bit(glyph, k) {
      any wire in @map.digits[index].wires { slot(@moves, wire.word, wire.bit) == k }
    }
  }

  glyph_has_shape(@digits[at], @map.digits[index], @moves, @map.prefix(index, value))
}

// What's left of the damaged digit is a zero or a numeral, or else a blank with none lit before it.
proof fn what_is_left(map: NumberMap, index: Int, wire_at: Int, shown: Int, seen: Int, width: Int) {
  require 0 <= index < map.digits.size, 0 <= wire_at < map.digits[index].wires.size

  spec digit = map.digits[index]
  spec wire = digit.wires[wire_at]

  require are_wired_apart(map.digits, max_words), map.is_valid_digit(index)
  require has_letter(map.shape(index, shown), wire.letter)
  require map.fits(shown), map.fades_to_width(wire.word, wire.bit, shown, seen, width)

  spec left = map.padded_shape(width, index, seen)
  spec numeral = numeral_of(map, index, seen)
  claim 0 <= numeral <= map.prefix(index, map.max)
  claim (digit.has_zero() and left == digit.zero())
    or (numeral > 0 and left == map.prefix_shape(index, numeral))
    or lights_only(map, index + 1, shown, wire.word, wire.bit)

  prefixes_keep_order(map, index, seen, map.max)

  // Before a blank there are only blanks.
  if map.prefix(index, seen) == 0 and index < map.digits.size - width {
    prove every i in 0..=index { map.padded_shape(width, i, seen) == "" } by {
      prefixes_grow(map, i, index, seen)
    }

    prove lights_only(map, index + 1, shown, wire.word, wire.bit)
  }
}

spec fn numeral_of(map: NumberMap, index: Int, value: Int) -> Int {
  if index == 0 { map.prefix(index, value) } else { map.prefix(index, value) % 10 }
}

// An exact likeness is one with the usual count of zeros.
proof fn disguises_are_padded(map: NumberMap, word: Int, bit: Int, shown: Int, seen: Int) {
  require 1 <= map.min_digits <= map.digits.size,
    seen >= 0,
    map.is_disguised(word, bit, shown, seen)

  claim map.fades_to_padded(word, bit, shown, seen)

  if map.fades_to(word, bit, shown, seen) {
    prove map.fades_to_width(word, bit, shown, seen, map.min_digits)
  }
}

proof fn Bank.disguises_are_mistakes(
  self,
  at: Int,
  wire_at: Int,
  dead: u64,
  shown: Int,
  seen: Int,
  width: Int,
) {
  spec index = @end - 1 - at

  require 0 <= at < @digits.size, 0 <= wire_at < @map.digits[index].wires.size

  spec wire = @map.digits[index].wires[wire_at]

  require every i in 0..@map.digits.size { @map.is_valid_digit(i) }
  require every k in 0..64 { has_bit(dead, k) == (k == slot(@moves, wire.word, wire.bit)) }
  require @map.fits(shown), @map.lights(shown, wire.word, wire.bit)
  require @map.fades_to_width(wire.word, wire.bit, shown, seen, width)
  require not lights_only(@map, index + 1, shown, wire.word, wire.bit)

  claim @digits[at].is_mistaken(dead, @map.prefix(index, shown))

  digit = @digits[at]
  own = @map.digits[index]
  prefix = @map.prefix(index, shown)
  numeral = numeral_of(@map, index, seen)
  glyph = digit.glyph_at(prefix)
  @glyph_has_shape(at, shown)
  prove has_letter(@map.shape(index, shown), wire.letter)

  what_is_left(@map, index, wire_at, shown, seen, width)
  wires_have_own_slots(own, @moves, max_words)
  glyph_fades(digit, own, @moves, wire_at, dead, prefix, numeral)
  prove digit.place.shape(own.shapes.numerals, prefix) == @map.shape(index, shown)
  if digit.zero != glyph & ~dead { prove digit.reads_as(glyph & ~dead, 0, numeral) }
}

proof fn Bank.proposes_enough(self, at: Int, wire_at: Int, dead: u64, vanishing: Int?) {
  spec index = @end - 1 - at

  require 0 <= at < @digits.size, 0 <= wire_at < @map.digits[index].wires.size

  spec wire = @map.digits[index].wires[wire_at]

  require @map.max >= 0, 1 <= @map.min_digits <= @map.digits.size
  require every i in 0..@map.digits.size { @map.is_valid_digit(i) }
  require every k in 0..64 { has_bit(dead, k) == (k == slot(@moves, wire.word, wire.bit)) }
  require is_vanishing_prefix(vanishing, @map, index, wire.word, wire.bit)

  claim proposes(@digits[at], dead, vanishing, @map, wire.word, wire.bit)

  digit = @digits[at]
  prove every shown in 0..=@map.max {
    if digit.is_suspect(dead, vanishing, @map.prefix(index, shown)) {
      @map.lights(shown, wire.word, wire.bit)
    }
  } by {
    @glyph_has_shape(at, shown)
  }

  prove every shown in 0..=@map.max {
    every seen in 0..=@map.max {
      if @map.is_disguised(wire.word, wire.bit, shown, seen) {
        digit.is_suspect(dead, vanishing, @map.prefix(index, shown))
      }
    }
  } by {
    disguises_are_padded(@map, wire.word, wire.bit, shown, seen)
    prove every width in 1..=@map.digits.size {
      if @map.fades_to_width(wire.word, wire.bit, shown, seen, width) {
        digit.is_suspect(dead, vanishing, @map.prefix(index, shown))
      }
    } by {
      @disguises_are_mistakes(at, wire_at, dead, shown, seen, width)
    }
  }
}
