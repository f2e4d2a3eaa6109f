// Why the first number that's found behind blanks and zeros is the largest that there is.
part of number

spec fn is_never_padded(map: NumberMap, image: [u32]) -> Bool {
  every value in 0..=map.max { not map.shows_padded(value, image) }
}

// Each digit that lights a leading zero has one, and the last is among them.
spec fn has_own_zeros(map: NumberMap) -> Bool {
  map.min_digits >= 1 and every index, digit in map.digits {
    if index >= map.digits.size - map.min_digits { digit.has_zero() }
  }
}

spec fn looks_dark(map: NumberMap, index: Int, image: [u32]) -> Bool {
  digit = map.digits.get(index) else return false
  digit.shows("", image)
}

spec fn looks_zero(map: NumberMap, index: Int, image: [u32]) -> Bool {
  digit = map.digits.get(index) else return false
  digit.has_zero() and digit.shows(digit.zero(), image)
}

// The first `count` digits are `blanks` dark ones, and then zeros.
spec fn leads_with(map: NumberMap, count: Int, blanks: Int, image: [u32]) -> Bool {
  every index in 0..count {
    if index < blanks { looks_dark(map, index, image) } else { looks_zero(map, index, image) }
  }
}

// The field looks like no padded number that needs any of the first `count` digits.
spec fn none_starts_before(map: NumberMap, count: Int, image: [u32]) -> Bool {
  every value in 0..=map.max {
    if map.shows_padded(value, image) { left_prefix(map, count, value) == 0 }
  }
}

spec fn is_scanned_up_to(map: NumberMap, count: Int, blanks: Int, image: [u32]) -> Bool {
  opaque

  leads_with(map, count, blanks, image)
    and (blanks == count or not looks_dark(map, blanks, image))
    and none_starts_before(map, count, image)
}

// The value's first numeral is in this digit, and the image agrees with it from there on.
spec fn starts_at(map: NumberMap, index: Int, value: Int, image: [u32]) -> Bool {
  map.fits(value)
    and shows_from(map, index, value, image)
    and (index == map.digits.size - 1 or map.prefix(index, value) > 0)
}

proof fn Bank.seeing_a_leading_digit(self, at: Int, picture: u64, image: [u32]) {
  require 0 <= at < @digits.size, matches(@moves, picture, image)

  spec index = @end - 1 - at
  spec digit = @digits[at]
  spec glyph = picture & digit.mask
  claim (glyph == 0) == looks_dark(@map, index, image)
  claim (digit.zero == glyph) == looks_zero(@map, index, image)
  claim every value in 0..=@map.max {
    if shows_from(@map, index, value, image) {
      digit.reads_as(picture, 0, @map.prefix(index, value))
    }
  }

  zero_is_seen(digit, @map.digits[index], @moves, picture, image)
  prove every value in 0..=@map.max {
    if shows_from(@map, index, value, image) {
      digit.reads_as(picture, 0, @map.prefix(index, value))
    }
  } by {
    prefixes_keep_order(@map, index, value, @map.max)
    @digit_is_seen(at, picture, value, image)
    prove left_prefix(@map, index, value) == 0
  }
}

proof fn prefixes_grow(map: NumberMap, left: Int, right: Int, value: Int) {
  require left <= right, value >= 0
  decreases right - left

  claim map.prefix(left, value) <= map.prefix(right, value)

  if left < right { prefixes_grow(map, left + 1, right, value) }
}

// A padded number is drawn as usual from its first digit on, and has blanks and zeros before that.
proof fn padding(map: NumberMap, width: Int, first: Int, value: Int, image: [u32]) {
  require has_own_zeros(map), 1 <= width <= map.digits.size, map.fits(value)
  require 0 <= first <= map.digits.size - 1, left_prefix(map, first, value) == 0
  require first == map.digits.size - 1 or map.prefix(first, value) > 0

  spec blanks = map.digits.size - width
  claim map.shows_padded_to(width, value, image)
    == (leads_with(map, first, blanks, image) and starts_at(map, first, value, image))

  prove every index in 0..first { map.prefix(index, value) == 0 }

  // Prefixes grow to the right, so no zero is stray or missing after the first digit.
  prove every index in first..map.digits.size {
    not map.is_stray_zero(width, index, value) and not map.is_missing_zero(width, index, value)
  }
}

proof fn starting_a_number(map: NumberMap, index: Int, blanks: Int, found: Int?, image: [u32]) {
  require has_own_zeros(map), 0 <= blanks <= index <= map.digits.size - 1
  require is_scanned_up_to(map, index, blanks, image)
  require if found is some(value) { starts_at(map, index, value, image) }
  require every value in 0..=map.max {
    if starts_at(map, index, value, image) { found == value }
  }

  spec is_last = index == map.digits.size - 1
  claim if found is some(value) { map.is_largest_padded(value, image) }
  claim if found is none {
    if is_last { is_never_padded(map, image) } else { none_starts_before(map, index + 1, image) }
  }

  // Any other padded number has a zero or a blank here, so it's smaller.
  prove every other in 0..=map.max {
    if map.shows_padded(other, image) {
      found == other or (not is_last and map.prefix(index, other) == 0)
    }
  } by {
    // One that starts here is drawn as usual from here on, so it's the one that was found.
    if is_last or map.prefix(index, other) > 0 {
      prove every width in 1..=map.digits.size {
        if map.shows_padded_to(width, other, image) { starts_at(map, index, other, image) }
      } by {
        padding(map, width, index, other, image)
      }
    }
  }

  if found is some(value) {
    padding(map, map.digits.size - blanks, index, value, image)
    prove every larger in value + 1..=map.max { not map.shows_padded(larger, image) } by {
      prefixes_keep_order(map, index, value, larger)
    }
  }
}

proof fn passing_a_leading_digit(map: NumberMap, index: Int, blanks: Int, image: [u32]) {
  require has_own_zeros(map), 0 <= blanks <= index < map.digits.size - 1
  require is_scanned_up_to(map, index, blanks, image), none_starts_before(map, index + 1, image)

  claim if looks_dark(map, index, image) and blanks == index {
    is_scanned_up_to(map, index + 1, blanks + 1, image)
  } else if looks_zero(map, index, image) {
    is_scanned_up_to(map, index + 1, blanks, image)
  } else {
    is_never_padded(map, image)
  }

  if not (looks_dark(map, index, image) and blanks == index) and not looks_zero(map, index, image) {
    // A padded number has a zero here, or else only blanks so far.
    prove not looks_dark(map, blanks, image)
    prove every value in 0..=map.max { not map.shows_padded(value, image) } by {
      prove every width in 1..=map.digits.size { not map.shows_padded_to(width, value, image) } by {
        if map.shows_padded_to(width, value, image) { prefixes_grow(map, blanks, index, value) }
      }
    }
  }
}
