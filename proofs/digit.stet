// How a digit's glyphs stand for its shapes.
part of digit

spec fn Place.last_glyph(self) -> Int {
  if @is_leftmost { @max_prefix } else { min(@max_prefix, 19) }
}

// Prefixes that differ only in this digit have different glyphs.
spec fn are_told_apart(glyphs: [u64], place: Place) -> Bool {
  every j in 0..glyphs.size {
    every i in 0..j {
      if place.is_leftmost or j < 10 or i >= 10 { glyphs[i] != glyphs[j] }
    }
  }
}

spec fn is_mask_of(mask: u64, wires: [Wire], moves: [Move]) -> Bool {
  (every wire in wires { has_bit(mask, slot(moves, wire.word, wire.bit)) }) and every k in 0..64 {
    if has_bit(mask, k) {
      any wire in wires { slot(moves, wire.word, wire.bit) == k }
    }
  }
}

spec fn draws(glyph: u64, shape: Str, wires: [Wire], moves: [Move]) -> Bool {
  every wire in wires {
    has_bit(glyph, slot(moves, wire.word, wire.bit)) == has_letter(shape, wire.letter)
  }
}

spec fn are_bits_of(bits: Map<Char, u64>, wires: [Wire], moves: [Move]) -> Bool {
  (every wire in wires {
    bits.get(wire.letter) is some(bit)
      and every k in 0..64 { has_bit(bit, k) == (k == slot(moves, wire.word, wire.bit)) }
  })
    and every letter, _ in bits {
      any wire in wires { wire.letter == letter }
    }
}

spec fn sets_bit(shape: Str, bits: Map<Char, u64>, k: Int) -> Bool {
  any letter, bit in bits { has_letter(shape, letter) and has_bit(bit, k) }
}

spec fn spells(glyph: u64, shape: Str, bits: Map<Char, u64>) -> Bool {
  every k in 0..64 { has_bit(glyph, k) == sets_bit(shape, bits, k) }
}

proof fn spelling_draws(
  glyph: u64,
  shape: Str,
  bits: Map<Char, u64>,
  mask: u64,
  wires: [Wire],
  moves: [Move],
) {
  require spells(glyph, shape, bits), are_bits_of(bits, wires, moves)
  require is_mask_of(mask, wires, moves), have_own_slots(wires, moves)

  claim draws(glyph, shape, wires, moves) and glyph & ~mask == 0

  prove every k in 0..64 {
    if has_bit(glyph, k) { has_bit(mask, k) }
  }
}

pub proof fn wires_have_own_slots(map: DigitMap, moves: [Move], word_count: Int) {
  require map.is_wired_apart(word_count), are_apart(moves)
  require every wire in map.wires { covers(moves, wire.word, wire.bit) }

  claim have_own_slots(map.wires, moves)

  prove every i, a in map.wires {
    every j, b in map.wires {
      if i != j { slot(moves, a.word, a.bit) != slot(moves, b.word, b.bit) }
    }
  } by {
    slots_differ(moves, a.word, a.bit, b.word, b.bit)
  }
}
