// How the pictures of the overflow mark and of a legend stand for its shapes.
part of number

// The picture has the value's shapes for the bank's digits, and nothing else.
spec fn Bank.holds(self, picture: u64, value: Int) -> Bool {
  opaque

  picture & ~span(@moves) == 0 and every index, digit in @map.digits {
    if @start <= index < @end {
      every wire in digit.wires {
        has_bit(picture, slot(@moves, wire.word, wire.bit))
          == has_letter(@map.shape(index, value), wire.letter)
      }
    }
  }
}

spec fn FixedLook.is_for(self, banks: [Bank]) -> Bool {
  @pictures.size == banks.size and every at, bank in banks { bank.holds(@pictures[at], @code) }
}

spec fn are_legend_looks(looks: [FixedLook], banks: [Bank]) -> Bool {
  every legend, look in looks { look.code == legend_code(legend) and look.is_for(banks) }
}

spec fn hash_up_to(pictures: [u64], count: Int) -> u64 {
  decreases count

  last = pictures.get(count - 1) else return 0
  next_hash(hash_up_to(pictures, count - 1), last)
}

spec fn are_hashes_of(hashes: [u64], looks: [FixedLook]) -> Bool {
  opaque

  hashes.size == looks.size
    and every at, look in looks { hashes[at] == hash_up_to(look.pictures, look.pictures.size) }
}

spec fn keeps_other_digits(map: NumberMap, index: Int, before: [u32], after: [u32]) -> Bool {
  every i, other in map.digits {
    if i != index {
      every wire in other.wires {
        is_lit(after, wire.word, wire.bit) == is_lit(before, wire.word, wire.bit)
      }
    }
  }
}

// The first `count` digits show the text, and the others are dark.
spec fn is_spelled_up_to(map: NumberMap, text: Str, count: Int, image: [u32]) -> Bool {
  every index, digit in map.digits {
    if index < count {
      digit.shapes.character_shape(map.character(index, text)) is some(shape)
        and digit.can_draw(shape)
        and digit.shows(map.legend_shape(index, text), image)
    } else {
      digit.shows("", image)
    }
  }
}

proof fn Bank.holding_is_showing(self, picture: u64, value: Int, image: [u32]) {
  require matches(@moves, picture, image)

  claim @holds(picture, value) == (@shows(value, image) and picture & ~span(@moves) == 0)
}

proof fn Bank.comparing_pictures(self, held: u64, seen: u64, value: Int, image: [u32]) {
  require @holds(held, value), matches(@moves, seen, image), seen & ~span(@moves) == 0

  claim (seen == held) == @shows(value, image)

  if @shows(value, image) {
    prove every k in 0..64 { has_bit(seen, k) == has_bit(held, k) } by {
      if has_bit(span(@moves), k) { span_has_only_slots(@moves, k) }
    }
  }
}

// An image of a value shows just what that value looks like.
pub proof fn seeing_a_value(map: NumberMap, value: Int, image: [u32]) {
  require map.shows(value, image)

  claim every other in map.lowest()..=map.max {
    map.shows(other, image) == map.look_alike(other, value)
  }

  claim every number in 0..=map.max {
    map.shows_padded(number, image) == map.looks_padded(value, number)
  }
}

// If the image shows a value, then it passes for no other.
pub spec fn shows_one_value(map: NumberMap, image: [u32]) -> Bool {
  every a in map.lowest()..=map.max {
    every b in map.lowest()..=map.max {
      if map.shows(a, image) and map.passes_for(b, image) { a == b }
    }
  }
}

pub proof fn one_value_is_seen(map: NumberMap, image: [u32]) {
  require map.is_valid()

  claim shows_one_value(map, image)

  values_look_different(map)
  prove every a in map.lowest()..=map.max {
    if map.shows(a, image) {
      every b in map.lowest()..=map.max {
        if map.passes_for(b, image) { a == b }
      }
    }
  } by {
    if map.shows(a, image) { seeing_a_value(map, a, image) }
  }
}
