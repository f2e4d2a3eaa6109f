// The overflow mark, and legends such as "Err", which a field shows in place of a number.
part of number

// The mark or a legend always looks the same, so it's planned once, as a picture for each bank.
type FixedLook { pictures: List<u64>, code: ProofOnly<Int> }

data Unwired { letter: Char }

fn plan_mark(map: NumberMap, banks: [Bank]) -> FixedLook {
  proved require are_wired_apart(map.digits, max_words), are_in_a_row(banks, map, 0)
  proved require every digit in map.digits {
    digit.has_distinct_letters() and digit.can_draw(digit.shapes.overflow)
  }

  claim never panics
  claim result.code == overflow_code and result.is_for(banks)

  var image = [u32(0); max_words]
  for index, digit in map.digits {
    invariant every i, each in map.digits {
      each.shows(if i < index { map.shape(i, overflow_code) } else { "" }, image)
    }

    light_digit(map, index, digit.shapes.overflow, edit image) catch _ {
      panic("each digit has the wires for its part of the mark")
    }
  }

  gather_look(map, banks, image, proof_only(overflow_code))
}

fn plan_legends(map: NumberMap, banks: [Bank]) -> List<FixedLook> fails Refusal {
  proved require are_wired_apart(map.digits, max_words), are_in_a_row(banks, map, 0)
  proved require every digit in map.digits { digit.has_distinct_letters() }

  claim never panics
  claim never (fails :shared_bit(_, _))
  claim succeeds == every text in map.legends { map.can_spell(text) }
  claim if succeeds {
    result.size == map.legends.size and are_legend_looks(result, banks)
  }

  var looks = List<FixedLook>()
  for legend, text in map.legends {
    image = spell(map, text) catch fault { fail :bad_legend(map.name, text, fault) }
    looks.push(gather_look(map, banks, image, proof_only(legend_code(legend))))
  }

  looks
}

// Keeps what an image shows.
fn gather_look(
  map: NumberMap,
  banks: [Bank],
  image: [u32; max_words],
  code: ProofOnly<Int>,
) -> FixedLook {
  proved require are_in_a_row(banks, map, 0), map.shows(code, image)

  claim never panics
  claim result.code == code and result.is_for(banks)

  pictures = banks.map(bank => gather(bank.moves, image))
  prove every at, bank in banks { bank.holds(pictures[at], code) } by {
    bank.holding_is_showing(pictures[at], code, image)
  }

  FixedLook { pictures, code }
}

// Draws a legend on a blank image.
fn spell(map: NumberMap, text: Str) -> [u32; max_words] fails LegendFault {
  proved require are_wired_apart(map.digits, max_words)
  proved require every digit in map.digits { digit.has_distinct_letters() }

  claim never panics
  claim succeeds == map.can_spell(text)
  claim if succeeds {
    every index, digit in map.digits { digit.shows(map.legend_shape(index, text), result) }
  }

  characters = text.char_list()
  if characters.size > map.digits.size { fail :too_long }

  first = map.digits.size - characters.size
  var image = [u32(0); max_words]
  for index in first..map.digits.size {
    invariant is_spelled_up_to(map, text, index, image)

    digit = map.digits[index]
    character = characters[index - first]
    shape = digit.shapes.of_character(character) else fail :missing_shape(index, character)
    prove character == map.character(index, text) and shape == map.legend_shape(index, text)
    light_digit(map, index, shape, edit image) catch unwired {
      fail :unwired(index, character, unwired.letter)
    }
  }

  image
}

// Lights a shape on a digit that's dark, a segment at a time.
fn light_digit(map: NumberMap, index: Int, shape: Str, edit image: [u32; max_words]) fails Unwired {
  proved require are_wired_apart(map.digits, max_words), 0 <= index < map.digits.size
  proved require map.digits[index].has_distinct_letters(), map.digits[index].shows("", image)

  claim never panics
  claim succeeds == map.digits[index].can_draw(shape)
  claim if succeeds { map.digits[index].shows(shape, image) }
  claim keeps_other_digits(map, index, old image, image)

  digit = map.digits[index]
  for letter in shape.chars {
    invariant digit.can_draw(_rest) == digit.can_draw(shape)
    invariant every wire in digit.wires {
      (is_lit(image, wire.word, wire.bit) or has_letter(_rest, wire.letter))
        == has_letter(shape, wire.letter)
    }

    wire = digit.wires.first_where(each => each.letter == letter) else fail Unwired { letter }
    image[wire.word] |= u32(1) << wire.bit
  }
}

fn Layout.check_overflow_mark(self, name: Str) fails Refusal {
  claim never panics
  claim succeeds == @map.has_clear_mark()

  var image = [u32(0); max_words]
  if @shows_look(@mark, image) { fail :dark_overflow(name) }

  _ = @draw_look(@mark, edit image)
  proof seeing_a_value(@map, overflow_code, image)
  if @passes_for_number(image) is some(value) { fail :overflow_looks_like(name, value) }
}

// Draws each legend and reads it as a rider would, which takes no longer for a larger max.
fn Layout.check_legends(self, name: Str, legends: [Text]) fails Refusal {
  proved require legends == @map.legends

  claim never panics
  claim never (fails :shared_bit(_, _))
  claim succeeds == @map.has_clear_legends()

  var image = [u32(0); max_words]
  for legend, text in legends {
    invariant every done in legend_code(legend) + 1..overflow_code { @map.is_clear(done) }

    _ = @draw_look(@legend_looks[legend], edit image)
    if @lookalike(legends, legend, image) is some(fault) { fail :bad_legend(name, text, fault) }
  }
}

// Returns what else an image of this legend would be taken for, apart from any later legend.
fn Layout.lookalike(self, legends: [Text], legend: Int, image: [u32]) -> LegendFault? {
  proved require image.size >= @min_image_size
    and legends == @map.legends
    and 0 <= legend < legends.size
  proved require @map.shows(legend_code(legend), image)

  claim never panics
  claim (result is none) == @map.is_clear(legend_code(legend))

  proof seeing_a_value(@map, legend_code(legend), image)
  if @passes_for_number(image) is some(value) { return :looks_like_number(value) }
  if @shows_look(@mark, image) { return :looks_like_overflow }
  if @read_legend(image) is some(first) and first != legend {
    return :looks_like_legend(legends[first])
  }

  none
}

fn hash_pictures(pictures: [u64]) -> u64 {
  claim result == hash_up_to(pictures, pictures.size)

  var hash = u64(0)
  for picture in pictures { hash = next_hash(hash, picture) }
  hash
}

fn next_hash(hash: u64, picture: u64) -> u64 { splitmix.mix(hash) ^ picture }
