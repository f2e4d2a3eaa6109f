// Updates a field in an image.
part of number

// Shows a value, or the overflow mark if it's outside 0 to `max`. Returns the words that changed.
pub fn Number.show(self, value: Int, edit image: [u32]) -> Changed {
  require image.size >= @min_image_size, "the image is too short for this number"

  claim never allocates
  claim never panics
  claim terminates
  claim @map.shows(@map.for_number(value), image)
  claim @layout.keeps_other_bits(old image, image) and result.names_changes(old image, image)

  if not 0 <= value <= @max { return @layout.draw_look(@layout.mark, edit image) }

  var changed = Changed {}, prefix = u64(value)
  for at, bank in @layout.banks {
    // The banks so far show the value, and `changed` names just the words that they changed.
    invariant @layout.is_drawn_up_to(at, value, old image, image)
      and changed.names_changes(old image, image)
    invariant prefix == @map.prefix(edge(@layout.banks, at, @map) - 1, value)

    var picture = u64(0)
    for done, digit in bank.digits {
      invariant bank.pictures_up_to(picture, value, done)
        and prefix == @map.prefix(bank.end - 1 - done, value)

      proof prefixes_keep_order(@map, bank.end - 1 - done, value, @max)
      proof bank.adding_a_glyph(picture, value, done)
      picture |= digit.glyph(prefix)
      prefix /= 10
    }

    spec before = image
    written = deposit(bank.moves, picture, edit image)
    proof bank.picture_is_seen(picture, value, image)
    proof @layout.drawing_a_bank(at, value, old image, before, image)
    changed = changed.union(written)
  }

  changed
}

// Shows the legend that has just this text, or the overflow mark if the field lists none. Returns
// the words that changed.
pub fn Number.show_legend(self, text: Str, edit image: [u32]) -> Changed {
  require image.size >= @min_image_size, "the image is too short for this number"

  claim never allocates
  claim never panics
  claim terminates
  claim every index, listed in @legends {
    if listed == text { @map.shows(legend_code(index), image) }
  }

  claim if not @legends.has(text) { @map.shows(overflow_code, image) }
  claim @layout.keeps_other_bits(old image, image) and result.names_changes(old image, image)

  found = @legends.find_where(each => each == text)
  look = if found is some(legend) { @layout.legend_looks[legend] } else { @layout.mark }
  @layout.draw_look(look, edit image)
}

fn Layout.draw_look(self, look: FixedLook, edit image: [u32]) -> Changed {
  proved require image.size >= @min_image_size and look.is_for(@banks)

  claim never panics
  claim @map.shows(look.code, image)
  claim @keeps_other_bits(old image, image) and result.names_changes(old image, image)

  var changed = Changed {}
  for at, bank in @banks {
    // As in `show`.
    invariant @is_drawn_up_to(at, look.code, old image, image)
      and changed.names_changes(old image, image)

    spec before = image
    written = deposit(bank.moves, look.pictures[at], edit image)
    proof bank.holding_is_showing(look.pictures[at], look.code, image)
    proof @drawing_a_bank(at, look.code, old image, before, image)
    changed = changed.union(written)
  }

  changed
}

// Whether an update may write this bit.
pub spec fn Number.owns(self, word: Int, bit: Int) -> Bool { @layout.owns(word, bit) }

spec fn Layout.owns(self, word: Int, bit: Int) -> Bool {
  any bank in @banks { covers(bank.moves, word, bit) }
}

// Two images differ only in bits that the field owns.
spec fn Layout.keeps_other_bits(self, before: [u32], after: [u32]) -> Bool {
  before.size == after.size and every word in 0..after.size {
    every bit in 0..32 {
      @owns(word, bit) or has_bit32(after[word], bit) == has_bit32(before[word], bit)
    }
  }
}
