// Texts such as "Err", which a field shows in place of a number.
part of number

// Returns each legend's picture for each bank.
fn plan_legends(map: NumberMap, banks: [Bank]) -> List<List<u64>> fails Refusal {
  var pictures = List<List<u64>>()
  for text in map.legends {
    image = spell(map, text) catch fault { fail :bad_legend(map.name, text, fault) }
    pictures.push(banks.map(bank => gather(bank.moves, image)))
  }

  pictures
}

// Draws a legend on a blank image, a segment at a time.
fn spell(map: NumberMap, text: Str) -> [u32; max_words] fails LegendFault {
  characters = text.char_list()
  if characters.size > map.digits.size { fail :too_long }

  first = map.digits.size - characters.size
  var image = [u32(0); max_words]
  for index in first..map.digits.size {
    digit = map.digits[index]
    character = characters[index - first]
    shape = digit.shapes.of_character(character) else fail :missing_shape(index, character)
    for letter in shape.chars {
      wire = digit.wires.first_where(each => each.letter == letter)
        else fail :unwired(index, character, letter)

      image[wire.word] |= u32(1) << wire.bit
    }
  }

  image
}

// Draws each legend and reads it as a rider would, which takes no longer for a larger max.
fn Number.check_legends(self) fails Refusal {
  var image = [u32(0); max_words]
  for legend, text in @legends {
    _ = @draw_legend(legend, edit image)
    if @lookalike(legend, image) is some(fault) { fail :bad_legend(@name, text, fault) }
  }
}

// Returns what else an image of this legend would be taken for, apart from any later legend.
fn Number.lookalike(self, legend: Int, image: [u32]) -> LegendFault? {
  if @passes_for(image) is some(value) { return :looks_like_number(value) }
  if @shows_overflow(image) { return :looks_like_overflow }
  if @read_legend(image) is some(first) and first != legend {
    return :looks_like_legend(@legends[first])
  }

  none
}

// Shows the legend that has just this text, or the overflow mark if the field lists none. Returns
// the words that changed.
pub fn Number.show_legend(self, text: Str, edit image: [u32]) -> Changed {
  require image.size >= @min_image_size, "the image is too short for this number"

  legend = @legends.find_where(each => each == text) else return @show_overflow(edit image)
  @draw_legend(legend, edit image)
}

fn Number.draw_legend(self, legend: Int, edit image: [u32]) -> Changed {
  var changed = Changed {}
  for at, bank in @banks {
    written = deposit(bank.moves, @legend_pictures[legend][at], edit image)
    changed = changed.union(written)
  }

  changed
}

// Returns the index of the first legend that the field looks just like.
fn Number.read_legend(self, image: [u32]) -> Int? {
  // Most legends differ in the first bank, so that's gathered once for them all.
  first = gather(@banks[0].moves, image)
  @legend_pictures.find_where(pictures => pictures[0] == first and @has_pictures(pictures, image))
}

fn Number.has_pictures(self, pictures: [u64], image: [u32]) -> Bool {
  for at, bank in @banks {
    if gather(bank.moves, image) != pictures[at] { return false }
  }

  true
}
