// Why the values that a digit proposes are all that a dead segment can disguise.
part of number

// Any number that this one passes for has been reported.
spec fn is_reported(map: NumberMap, word: Int, bit: Int, shown: Int) -> Bool {
  every seen in 0..=map.max {
    if map.is_disguised(word, bit, shown, seen) { was_reported(word, bit, shown, seen) }
  }
}

spec fn is_mark_reported(map: NumberMap, word: Int, bit: Int) -> Bool {
  every value in -1..=map.max {
    (if map.is_disguised(word, bit, -1, value) { was_reported(word, bit, -1, value) })
      and if map.is_disguised(word, bit, value, -1) { was_reported(word, bit, value, -1) }
  }
}

// The digit's mistaken prefixes take in each number that passes for another, and only numbers that
// light the dead segment.
spec fn proposes(digit: Digit, dead: u64, map: NumberMap, word: Int, bit: Int) -> Bool {
  digit.place.weight > 0
    and map.max / digit.place.weight == digit.place.max_prefix
    and every shown in 0..=map.max {
      if digit.is_mistaken(dead, shown / digit.place.weight) {
        map.lights(shown, word, bit)
      } else {
        every seen in 0..=map.max { not map.is_disguised(word, bit, shown, seen) }
      }
    }
}

proof fn values_with_prefix(prefix: Int, weight: u64, max: Int) {
  require weight > 0, max >= 0, 0 <= prefix <= max / weight

  claim prefix * weight <= max and (prefix == 0 or weight <= max)
  claim every value in 0..=max {
    (value / weight == prefix) == (prefix * weight <= value < prefix * weight + weight)
  }

  claim every value in 0..=max { value / weight <= max / weight }
}

spec fn differs_only_at(before: [u32], after: [u32], word: Int, bit: Int) -> Bool {
  every other_word in 0..max_words {
    every other_bit in 0..32 {
      (other_word == word and other_bit == bit)
        or is_lit(after, other_word, other_bit) == is_lit(before, other_word, other_bit)
    }
  }
}

pub proof fn darkening(
  map: NumberMap,
  word: Int,
  bit: Int,
  shown: Int,
  healthy: [u32],
  damaged: [u32],
) {
  require are_wired_apart(map.digits, max_words), map.shows(shown, healthy)
  require differs_only_at(healthy, damaged, word, bit), not is_lit(damaged, word, bit)

  claim every seen in -1..=map.max {
    map.shows(seen, damaged) == map.fades_to(word, bit, shown, seen)
  }
}

proof fn flipping_the_mark(map: NumberMap, dead: Segment, mark: [u32], flipped: [u32]) {
  require are_wired_apart(map.digits, max_words), map.shows(-1, mark), map.has_segment(dead)
  require differs_only_at(mark, flipped, dead.word, dead.bit)
  require is_lit(flipped, dead.word, dead.bit) != is_lit(mark, dead.word, dead.bit)

  spec is_in_mark = is_lit(mark, dead.word, dead.bit)
  claim every value in -1..=map.max {
    map.is_disguised(dead.word, dead.bit, -1, value)
      == (is_in_mark and value >= 0 and map.shows(value, flipped))
  }

  claim every value in -1..=map.max {
    map.is_disguised(dead.word, dead.bit, value, -1)
      == (not is_in_mark and value >= 0 and map.shows(value, flipped))
  }

  prove map.lights(-1, dead.word, dead.bit) == is_in_mark
}

// Two numbers that look alike in their first `count` digits have the same prefix there.
proof fn alike_digits_share_a_prefix(map: NumberMap, count: Int, a: Int, b: Int) {
  require 0 <= count <= map.digits.size, map.fits(a), map.fits(b)
  require every index in 0..count {
    map.is_valid_digit(index)
      and map.digits[index].look_alike(map.shape(index, a), map.shape(index, b))
  }

  decreases count

  claim left_prefix(map, count, a) == left_prefix(map, count, b)

  if count > 0 {
    alike_digits_share_a_prefix(map, count - 1, a, b)
    prefixes_keep_order(map, count - 1, a, map.max)
    prefixes_keep_order(map, count - 1, b, map.max)
  }
}

pub proof fn values_look_different(map: NumberMap) {
  require map.is_valid()

  claim every a in -1..=map.max {
    every b in -1..=map.max { a == b or not map.look_alike(a, b) }
  }

  prove every a in 0..=map.max {
    every b in 0..=map.max {
      if map.look_alike(a, b) { a == b }
    }
  } by {
    alike_digits_share_a_prefix(map, map.digits.size, a, b)
  }
}

proof fn Bank.glyph_has_shape(self, at: Int, value: Int) {
  require 0 <= at < @digits.size, @map.fits(value)

  spec index = @end - 1 - at
  spec glyph = @digits[at].glyph_at(@map.prefix(index, value))
  claim @map.prefix(index, value) <= @digits[at].place.max_prefix
  claim every wire in @map.digits[index].wires {
    has_bit(glyph, slot(@moves, wire.word, wire.bit))
      == has_letter(@map.shape(index, value), wire.letter)
  }

  claim every k in 0..64 {
    if has_bit(glyph, k) {
      any wire in @map.digits[index].wires { slot(@moves, wire.word, wire.bit) == k }
    }
  }

  glyph_has_shape(@digits[at], @map.digits[index], @moves, @map.prefix(index, value))
}

proof fn Bank.disguises_are_mistakes(
  self,
  at: Int,
  wire_at: Int,
  dead: u64,
  shown: Int,
  seen: Int,
) {
  spec index = @end - 1 - at

  require 0 <= at < @digits.size, 0 <= wire_at < @map.digits[index].wires.size

  spec wire = @map.digits[index].wires[wire_at]

  require every i in 0..@map.digits.size { @map.is_valid_digit(i) }
  require every k in 0..64 { has_bit(dead, k) == (k == slot(@moves, wire.word, wire.bit)) }
  require shown >= 0, seen >= 0, @map.is_disguised(wire.word, wire.bit, shown, seen)

  claim @digits[at].is_mistaken(dead, @map.prefix(index, shown))

  digit = @digits[at]
  glyph = digit.glyph_at(@map.prefix(index, shown))
  other = digit.glyph_at(@map.prefix(index, seen))
  @glyph_has_shape(at, shown)
  @glyph_has_shape(at, seen)
  prove has_letter(@map.shape(index, shown), wire.letter)
  prove has_bit(glyph & dead, slot(@moves, wire.word, wire.bit))

  prove every i, each in @map.digits[index].wires {
    if i != wire_at {
      slot(@moves, each.word, each.bit) != slot(@moves, wire.word, wire.bit)
    }
  } by {
    slots_differ(@moves, each.word, each.bit, wire.word, wire.bit)
  }

  prove every k in 0..64 { has_bit(other, k) == has_bit(glyph & ~dead, k) }
  prove other == glyph & ~dead

  prove every i in 0..index {
    @map.digits[i].look_alike(@map.shape(i, shown), @map.shape(i, seen))
  }

  alike_digits_share_a_prefix(@map, index, shown, seen)
  prove digit.reads_as(glyph & ~dead, @map.prefix(index, shown) / 10, @map.prefix(index, seen))
}

proof fn Bank.proposes_enough(self, at: Int, wire_at: Int, dead: u64) {
  spec index = @end - 1 - at

  require 0 <= at < @digits.size, 0 <= wire_at < @map.digits[index].wires.size

  spec wire = @map.digits[index].wires[wire_at]

  require @map.max >= 0, every i in 0..@map.digits.size { @map.is_valid_digit(i) }
  require every k in 0..64 { has_bit(dead, k) == (k == slot(@moves, wire.word, wire.bit)) }

  claim proposes(@digits[at], dead, @map, wire.word, wire.bit)

  digit = @digits[at]
  prove every shown in 0..=@map.max {
    if digit.is_mistaken(dead, @map.prefix(index, shown)) {
      @map.lights(shown, wire.word, wire.bit)
    }
  } by {
    @glyph_has_shape(at, shown)
  }

  prove every shown in 0..=@map.max {
    every seen in 0..=@map.max {
      if @map.is_disguised(wire.word, wire.bit, shown, seen) {
        digit.is_mistaken(dead, @map.prefix(index, shown))
      }
    }
  } by {
    @disguises_are_mistakes(at, wire_at, dead, shown, seen)
  }
}
