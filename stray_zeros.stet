// What a rider takes a damaged field for. It's laxer than `read`, as "05" passes for 5.
part of number

// Returns the number that the field passes for, or none if that's the overflow mark or nothing.
fn Number.passes_for(self, image: [u32]) -> Int? {
  proved require image.size >= @min_image_size

  match @read(image) {
    :number(value) => value
    :overflow => none
    :unreadable => @read_padded(image)
  }
}

// Returns the largest number that the field looks like, with any count of stray zeros before it.
fn Number.read_padded(self, image: [u32]) -> Int? {
  proved require image.size >= @min_image_size

  // The digits before `index` are `blanks` dark ones, and then zeros.
  var index = 0, blanks = 0
  for bank in reverse @banks {
    picture = gather(bank.moves, image)
    for digit in reverse bank.digits {
      if digit.place.is_padded { return @read_from(index, image) }

      // An odd zero can look like a numeral too, and the number that starts here is the larger.
      glyph = picture & digit.mask
      if glyph != 0 and digit.read(picture, 0) is not none {
        if @read_from(index, image) is some(value) { return value }
      }

      if glyph == 0 and blanks == index { blanks += 1 } else if digit.zero != glyph { return none }
      index += 1
    }
  }

  none
}
