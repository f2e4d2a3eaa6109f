// What a rider takes a damaged field for. It's laxer than `read`, as "05" and " 5" both pass
// for 5.
part of number

// Returns the value of any kind that the field passes for.
fn Number.passes_for(self, image: [u32]) -> Value? {
  proved require image.size >= @min_image_size

  claim never panics
  claim if result is some(seen) {
    any value in @map.lowest()..=@max {
      seen.stands_for(@map, value) and @map.passes_for(value, image)
    }
  }

  claim every value in @map.lowest()..=@max {
    if @map.passes_for(value, image) { result is some(seen) and seen.stands_for(@map, value) }
  }

  proof one_value_is_seen(@map, image)
  if @layout.passes_for_number(image) is some(value) { return :number(value) }
  if @layout.shows_look(@layout.mark, image) { return :overflow }
  @legend_value(try @layout.read_legend(image))
}

fn Number.legend_value(self, legend: Int) -> Value {
  proved require 0 <= legend < @legends.size

  claim result.stands_for(@map, legend_code(legend))

  :legend(Frozen.of(@legends[legend]))
}

// Returns the number that the field passes for, or none if it passes for no number.
fn Layout.passes_for_number(self, image: [u32]) -> Int? {
  proved require image.size >= @min_image_size

  claim never panics
  claim if result is some(value) { @map.fits(value) and @map.passes_for(value, image) }
  claim every value in 0..=@map.max {
    if @map.passes_for(value, image) { result == value }
  }

  claim if result is none { is_never_padded(@map, image) }

  @read_number(image) else @read_padded(image)
}

// Returns the largest number that the field looks like, with any count of leading zeros.
fn Layout.read_padded(self, image: [u32]) -> Int? {
  proved require image.size >= @min_image_size

  claim never panics
  claim if result is some(value) { @map.fits(value) and @map.is_largest_padded(value, image) }
  claim if result is none { is_never_padded(@map, image) }

  prove has_own_zeros(@map)

  // The digits before `index` are `blanks` dark ones, and then zeros.
  var index = 0, blanks = 0
  for at, bank in reverse @banks {
    invariant index == edge(@banks, at, @map) and is_scanned_up_to(@map, index, blanks, image)
    invariant 0 <= blanks <= index < @digit_count

    picture = gather(bank.moves, image)
    for left, digit in reverse bank.digits {
      invariant index == bank.end - left and is_scanned_up_to(@map, index, blanks, image)

      // An odd zero can look like a numeral too, and the number that starts here is the larger.
      glyph = picture & digit.mask
      is_last = index == @digit_count - 1
      could_start = is_last or (digit.read(picture, 0) is some(numeral) and numeral > 0)
      found = if could_start { @read_number(image, first: index) } else { none }
      proof bank.seeing_a_leading_digit(left, picture, image)
      proof starting_a_number(@map, index, blanks, found, image)
      if found is not none or is_last { return found }

      proof passing_a_leading_digit(@map, index, blanks, image)
      if glyph == 0 and blanks == index { blanks += 1 } else if digit.zero != glyph { return none }
      index += 1
    }
  }

  none
}
