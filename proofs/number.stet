// How a number's banks add up to its map.
part of number

// The moves cover the wires of the digits start..end, and nothing else.
spec fn covers_digits(moves: [Move], map: NumberMap, start: Int, end: Int) -> Bool {
  (every index, digit in map.digits {
    if start <= index < end {
      every wire in digit.wires { covers(moves, wire.word, wire.bit) }
    }
  })
    and every word in 0..max_words {
      every bit in 0..32 {
        if covers(moves, word, bit) {
          any index, digit in map.digits {
            start <= index < end
              and any wire in digit.wires { wire.word == word and wire.bit == bit }
          }
        }
      }
    }
}

spec fn are_valid_digits(map: NumberMap, start: Int) -> Bool {
  every index, digit in map.digits {
    if index >= start { digit.wires.size <= 64 and map.is_valid_digit(index) }
  }
}

spec fn is_planned(digit: Digit, map: NumberMap, index: Int, moves: [Move]) -> Bool {
  0 <= index < map.digits.size
    and digit.place.is_of(map, index)
    and weighs(digit.place.weight, map, index)
    and digit.draws(map.digits[index], moves)
    and digit.has_segments(map.name, index, map.digits[index])
}

// The first `count` banks have the digits from this one on.
spec fn edge(banks: [Bank], count: Int, map: NumberMap) -> Int {
  if 0 < count <= banks.size { banks[count - 1].start } else { map.digits.size }
}

// The banks have each digit from `start` on, once.
spec fn are_in_a_row(banks: [Bank], map: NumberMap, start: Int) -> Bool {
  edge(banks, banks.size, map) == start
    and (every at, bank in banks {
      identical(bank.map, map) and bank.end == edge(banks, at, map)
    })
    and every j, left in banks {
      every i in 0..j { left.end <= banks[i].start }
    }
}

spec fn Bank.glyph_for(self, at: Int, value: Int) -> u64 {
  digit = @digits.get(at) else return 0
  digit.glyph_at(@map.prefix(@end - 1 - at, value))
}

// The picture has the value's glyphs for the bank's first `count` digits, and nothing else.
spec fn Bank.pictures_up_to(self, picture: u64, value: Int, count: Int) -> Bool {
  every at, digit in @digits {
    picture & digit.mask == if at < count { @glyph_for(at, value) } else { 0 }
  }
}

spec fn Bank.shows(self, value: Int, image: [u32]) -> Bool {
  every index, digit in @map.digits {
    if @start <= index < @end { digit.shows(@map.shape(index, value), image) }
  }
}

proof fn Bank.adding_a_glyph(self, picture: u64, value: Int, at: Int) {
  require 0 <= at < @digits.size, @pictures_up_to(picture, value, at)

  claim @pictures_up_to(picture | @glyph_for(at, value), value, at + 1)

  glyph = @glyph_for(at, value)
  own = @digits[at]
  masking_one_glyph(picture, glyph, own.mask, 0)
  prove every other, digit in @digits {
    if other != at { (picture | glyph) & digit.mask == picture & digit.mask }
  } by {
    masks_are_apart(digit, @map.digits[@end - 1 - other], own, @map.digits[@end - 1 - at], @moves)
  }
}

proof fn masking_one_glyph(picture: u64, glyph: u64, own: u64, other: u64) {
  require glyph & ~own == 0, picture & own == 0

  claim (picture | glyph) & own == glyph
  claim if other & own == 0 { (picture | glyph) & other == picture & other }
}

proof fn Bank.digit_is_seen(self, at: Int, picture: u64, value: Int, image: [u32]) {
  require 0 <= at < @digits.size, @map.fits(value), matches(@moves, picture, image)

  spec index = @end - 1 - at
  claim (picture & @digits[at].mask == @glyph_for(at, value))
    == @map.digits[index].shows(@map.shape(index, value), image)

  prefixes_keep_order(@map, index, value, @map.max)
  glyphs_are_seen(
    @digits[at],
    @map.digits[index],
    @moves,
    picture,
    image,
    @map.prefix(index, value),
  )
}

proof fn Bank.picture_is_seen(self, picture: u64, value: Int, image: [u32]) {
  require @map.fits(value), matches(@moves, picture, image)

  claim @pictures_up_to(picture, value, @digits.size) == @shows(value, image)

  prove every at, digit in @digits {
    (picture & digit.mask == @glyph_for(at, value))
      == @map.digits[@end - 1 - at].shows(@map.shape(@end - 1 - at, value), image)
  } by {
    @digit_is_seen(at, picture, value, image)
  }
}

// The first `count` banks show the value, and no other bit has changed.
spec fn Layout.is_drawn_up_to(self, count: Int, value: Int, before: [u32], image: [u32]) -> Bool {
  image.size == before.size
    and (every index, digit in @map.digits {
      if index >= edge(@banks, count, @map) { digit.shows(@map.shape(index, value), image) }
    })
    and every word in 0..image.size {
      every bit in 0..32 {
        has_bit32(image[word], bit) == has_bit32(before[word], bit)
          or any at, bank in @banks { at < count and covers(bank.moves, word, bit) }
      }
    }
}

proof fn Layout.drawing_a_bank(
  self,
  at: Int,
  value: Int,
  first: [u32],
  before: [u32],
  after: [u32],
) {
  require 0 <= at < @banks.size,
    @is_drawn_up_to(at, value, first, before),
    after.size == before.size
  require @banks[at].shows(value, after)
  require every word in 0..after.size {
    every bit in 0..32 {
      covers(@banks[at].moves, word, bit)
        or has_bit32(after[word], bit) == has_bit32(before[word], bit)
    }
  }

  claim @is_drawn_up_to(at + 1, value, first, after)

  // One bank can't undo another's change.
  claim every word in 0..after.size {
    if after[word] == first[word] { before[word] == first[word] }
  }

  bank = @banks[at]
  prove every index, digit in @map.digits {
    if index >= bank.end {
      every wire in digit.wires { not covers(bank.moves, wire.word, wire.bit) }
    }
  }

  prove every i in 0..at {
    every word in 0..max_words {
      every bit in 0..32 {
        not (covers(bank.moves, word, bit) and covers(@banks[i].moves, word, bit))
      }
    }
  }

  prove every word in 0..after.size {
    if after[word] == first[word] { before[word] == first[word] }
  } by {
    prove every bit in 0..32 { has_bit32(before[word], bit) == has_bit32(first[word], bit) }
  }
}

proof fn Layout.banks_show(self, value: Int, image: [u32]) {
  claim @map.shows(value, image) == every bank in @banks { bank.shows(value, image) }

  prove every count in 0..=@banks.size {
    every index in edge(@banks, count, @map)..@map.digits.size {
      any bank in @banks { bank.start <= index < bank.end }
    }
  }
}

// The prefix of the digit to the left of this one.
spec fn left_prefix(map: NumberMap, index: Int, value: Int) -> Int {
  if index <= 0 { 0 } else { map.prefix(index - 1, value) }
}

// Of the first `count` digits, the value needs none before `first`, and the others show it.
spec fn shows_up_to(map: NumberMap, first: Int, count: Int, value: Int, image: [u32]) -> Bool {
  every index, digit in map.digits {
    if index < count {
      if index < first {
        map.prefix(index, value) == 0
      } else {
        digit.shows(map.shape(index, value), image)
      }
    }
  }
}

spec fn shows_from(map: NumberMap, first: Int, value: Int, image: [u32]) -> Bool {
  shows_up_to(map, first, map.digits.size, value, image)
}

// The first `count` digits look like the values that have this prefix, and like no others.
spec fn is_read_up_to(map: NumberMap, first: Int, count: Int, prefix: Int, image: [u32]) -> Bool {
  0 <= prefix <= left_prefix(map, count, map.max)
    and (count > first or prefix == 0)
    and every value in 0..=map.max {
      shows_up_to(map, first, count, value, image) == (left_prefix(map, count, value) == prefix)
    }
}

proof fn Bank.reading_a_digit(
  self,
  first: Int,
  at: Int,
  picture: u64,
  prefix: Int,
  next: Int?,
  image: [u32],
) {
  spec index = @end - 1 - at

  require 0 <= at < @digits.size, first <= index, matches(@moves, picture, image)
  require is_read_up_to(@map, first, index, prefix, image)
  require if next is some(found) { @digits[at].reads_as(picture, prefix, found) }
  require every other: Int {
    if @digits[at].reads_as(picture, prefix, other) { next == other }
  }

  claim if next is some(longer) { is_read_up_to(@map, first, index + 1, longer, image) }
  claim if next is none {
    every value in 0..=@map.max { not shows_up_to(@map, first, index + 1, value, image) }
  }

  prove every value in 0..=@map.max {
    shows_up_to(@map, first, index + 1, value, image) == (next == @map.prefix(index, value))
  } by {
    @digit_is_seen(at, picture, value, image)

    // Only this digit is new.
    prove shows_up_to(@map, first, index + 1, value, image)
      == (shows_up_to(@map, first, index, value, image)
        and @map.digits[index].shows(@map.shape(index, value), image))
  }
}

proof fn Bank.moves_a_wire(self, move: Move) {
  require @moves.has(move)

  claim any digit in @map.digits {
    any wire in digit.wires { wire.word == move.word }
  }

  prove covers(@moves, move.word, move.mask.trailing_zeros())
}

spec fn wire_count(digits: [DigitMap]) -> Int { digits.sum(digit => digit.wires.size) }

spec fn is_power_of_ten(weight: Int) -> Bool {
  any power in 0..20 { weight == pow10(power) }
}

// Dividing a number by the weight gives this digit's prefix.
spec fn weighs(weight: Int, map: NumberMap, index: Int) -> Bool {
  opaque

  weight > 0 and every value in 0..=map.max { value / weight == map.prefix(index, value) }
}

spec fn is_place_of(place: Place, map: NumberMap, index: Int) -> Bool {
  place.is_of(map, index) and is_power_of_ten(place.weight) and weighs(place.weight, map, index)
}
