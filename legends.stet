// Texts such as "Err", which a field shows in place of a number.
part of number

// Returns each legend's picture for each bank.
fn plan_legends(map: NumberMap, banks: [Bank]) -> List<List<u64>> fails Refusal {
  proved require are_wired_apart(map.digits, max_words), are_in_a_row(banks, map, 0)
  proved require every digit in map.digits { digit.has_distinct_letters() }

  claim never panics
  claim never (fails :shared_bit(_, _))
  claim succeeds == every text in map.legends { map.can_spell(text) }
  claim if succeeds { are_legend_pictures(result, banks, map) }

  var pictures = List<List<u64>>()
  for legend, text in map.legends {
    invariant pictures.size == legend
      and every done in 0..legend { map.can_spell(map.legends[done]) }
    invariant every done, own in pictures { are_pictures_of(own, banks, legend_code(done)) }

    image = spell(map, text) catch fault { fail :bad_legend(map.name, text, fault) }
    gathered = banks.map(bank => gather(bank.moves, image))
    prove map.shows(legend_code(legend), image)
    prove every at, bank in banks { bank.holds(gathered[at], legend_code(legend)) } by {
      bank.holding_is_showing(gathered[at], legend_code(legend), image)
    }

    pictures.push(gathered)
  }

  pictures
}

// Draws a legend on a blank image, a segment at a time.
fn spell(map: NumberMap, text: Str) -> [u32; max_words] fails LegendFault {
  proved require are_wired_apart(map.digits, max_words)
  proved require every digit in map.digits { digit.has_distinct_letters() }

  claim never panics
  claim succeeds == map.can_spell(text)
  claim if succeeds {
    every index, digit in map.digits { digit.shows(map.legend_shape(index, text), result) }
  }

  characters = text.char_list()
  if characters.size > map.digits.size { fail :too_long }

  first = map.digits.size - characters.size
  var image = [u32(0); max_words]
  for index in first..map.digits.size {
    invariant is_spelled_up_to(map, text, index, image)

    digit = map.digits[index]
    character = characters[index - first]
    shape = digit.shapes.of_character(character) else fail :missing_shape(index, character)
    prove character == map.character(index, text) and shape == map.legend_shape(index, text)
    spec before = image
    for letter in shape.chars {
      invariant digit.can_draw(_rest) == digit.can_draw(shape)
      invariant every wire in digit.wires {
        (is_lit(image, wire.word, wire.bit) or has_letter(_rest, wire.letter))
          == has_letter(shape, wire.letter)
      }

      invariant every i, other in map.digits {
        if i != index {
          every wire in other.wires {
            is_lit(image, wire.word, wire.bit) == is_lit(before, wire.word, wire.bit)
          }
        }
      }

      wire = digit.wires.first_where(each => each.letter == letter)
        else fail :unwired(index, character, letter)

      image[wire.word] |= u32(1) << wire.bit
    }
  }

  image
}

// Draws each legend and reads it as a rider would, which takes no longer for a larger max.
fn Number.check_legends(self) fails Refusal {
  claim never panics
  claim never (fails :shared_bit(_, _))
  claim succeeds == @map.has_clear_legends()

  var image = [u32(0); max_words]
  for legend, text in @legends {
    invariant every done in legend_code(legend) + 1..overflow_code { @map.is_clear(done) }

    _ = @draw_legend(legend, edit image)
    if @lookalike(legend, image) is some(fault) { fail :bad_legend(@name, text, fault) }
  }
}

// Returns what else an image of this legend would be taken for, apart from any later legend.
fn Number.lookalike(self, legend: Int, image: [u32]) -> LegendFault? {
  proved require image.size >= @min_image_size and 0 <= legend < @legends.size
  proved require @map.shows(legend_code(legend), image)

  claim never panics
  claim (result is none) == @map.is_clear(legend_code(legend))

  proof seeing_a_value(@map, legend_code(legend), image)
  if @passes_for_number(image) is some(value) { return :looks_like_number(value) }
  if @shows_overflow(image) { return :looks_like_overflow }
  if @read_legend(image) is some(first) and first != legend {
    return :looks_like_legend(@legends[first])
  }

  none
}

// Shows the legend that has just this text, or the overflow mark if the field lists none. Returns
// the words that changed.
pub fn Number.show_legend(self, text: Str, edit image: [u32]) -> Changed {
  require image.size >= @min_image_size, "the image is too short for this number"

  claim never allocates
  claim never panics
  claim terminates
  claim every index, listed in @legends {
    if listed == text { @map.shows(legend_code(index), image) }
  }

  claim if not @legends.has(text) { @map.shows(overflow_code, image) }
  claim every word in 0..image.size {
    every bit in 0..32 {
      @owns(word, bit) or has_bit32(image[word], bit) == has_bit32((old image)[word], bit)
    }
  }

  claim result.names_changes(old image, image)

  legend = @legends.find_where(each => each == text) else return @show_overflow(edit image)
  @draw_legend(legend, edit image)
}

fn Number.draw_legend(self, legend: Int, edit image: [u32]) -> Changed {
  proved require image.size >= @min_image_size and 0 <= legend < @legends.size

  claim never panics
  claim @map.shows(legend_code(legend), image)
  claim every word in 0..image.size {
    every bit in 0..32 {
      @owns(word, bit) or has_bit32(image[word], bit) == has_bit32((old image)[word], bit)
    }
  }

  claim result.names_changes(old image, image)

  var changed = Changed {}
  for at, bank in @banks {
    // As in `show`.
    invariant @is_drawn_up_to(at, legend_code(legend), old image, image)
      and changed.names_changes(old image, image)

    picture = @legend_pictures[legend][at]
    spec before = image
    written = deposit(bank.moves, picture, edit image)
    proof bank.holding_is_showing(picture, legend_code(legend), image)
    proof @drawing_a_bank(at, legend_code(legend), old image, before, image)
    changed = changed.union(written)
  }

  changed
}

// Returns the index of the first legend that the field looks just like.
fn Number.read_legend(self, image: [u32]) -> Int? {
  proved require image.size >= @min_image_size

  claim never panics
  claim if result is some(found) {
    0 <= found < @legends.size and @map.shows(legend_code(found), image)
  }

  claim every value in @map.lowest()..overflow_code {
    if @map.shows(value, image) { result is some(found) and legend_code(found) >= value }
  }

  // Thousands of legends may share any one picture, so it takes a hash of all to skip them.
  hash = @hash_image(image)
  for legend, own in @legend_hashes {
    // The field looks like none of the earlier legends.
    invariant every done in legend_code(legend) + 1..overflow_code { not @map.shows(done, image) }

    if own == hash and @shows_legend(legend, image) { return legend }
  }

  none
}

// Returns the hash of the field's pictures in an image, without a list of them.
fn Number.hash_image(self, image: [u32]) -> u64 {
  proved require image.size >= @min_image_size

  claim never panics
  claim every legend, own in @legend_hashes {
    if @map.shows(legend_code(legend), image) { result == own }
  }

  var hash = u64(0)
  for at, bank in @banks {
    invariant every legend, pictures in @legend_pictures {
      if @map.shows(legend_code(legend), image) { hash == hash_up_to(pictures, at) }
    }

    picture = gather(bank.moves, image)
    prove every legend, pictures in @legend_pictures {
      if @map.shows(legend_code(legend), image) { picture == pictures[at] }
    } by {
      bank.comparing_pictures(pictures[at], picture, legend_code(legend), image)
    }

    hash = next_hash(hash, picture)
  }

  hash
}

fn hash_pictures(pictures: [u64]) -> u64 {
  claim result == hash_up_to(pictures, pictures.size)

  var hash = u64(0)
  for picture in pictures { hash = next_hash(hash, picture) }
  hash
}

fn next_hash(hash: u64, picture: u64) -> u64 { splitmix.mix(hash) ^ picture }

fn Number.shows_legend(self, legend: Int, image: [u32]) -> Bool {
  proved require image.size >= @min_image_size and 0 <= legend < @legends.size

  claim never panics
  claim result == @map.shows(legend_code(legend), image)

  proof @banks_show(legend_code(legend), image)
  for at, bank in @banks {
    picture = gather(bank.moves, image)
    proof bank.comparing_pictures(@legend_pictures[legend][at], picture, legend_code(legend), image)
    if picture != @legend_pictures[legend][at] { return false }
  }

  true
}
