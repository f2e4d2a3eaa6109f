// The lemmas behind the laws in proved.stet.
part of proved

// The update may write this bit.
spec fn writes(plan: Plan, update: Update, word: Int, bit: Int) -> Bool {
  (any number in plan.numbers {
    number.name == name_in(update) and is_wired(number.map.digits, word, bit)
  })
    or any icon in plan.icons {
      icon.segment.field == name_in(update) and icon.map.is_wired(word, bit)
    }
}

proof fn names_are_apart(map: Glass) {
  require map.has_distinct_names()

  claim every i, a in map.numbers {
    every j, b in map.numbers { i == j or a.name != b.name }
  }

  claim every i, a in map.icons {
    every j, b in map.icons { i == j or a.name != b.name }
  }
}

// No bit is wired to two fields.
proof fn fields_are_apart(map: Glass) {
  require are_distinct(map.pins())

  claim every i, a in map.icons {
    every j, b in map.icons {
      every word: Int {
        every bit: Int {
          i == j or not a.is_wired(word, bit) or not b.is_wired(word, bit)
        }
      }
    }
  }

  claim every icon in map.icons {
    every number in map.numbers {
      every word: Int {
        every bit: Int {
          not icon.is_wired(word, bit) or not is_wired(number.digits, word, bit)
        }
      }
    }
  }

  claim every i, a in map.numbers {
    every j, b in map.numbers {
      every word: Int {
        every bit: Int {
          i == j or not is_wired(a.digits, word, bit) or not is_wired(b.digits, word, bit)
        }
      }
    }
  }

  halves_are_apart(number_pins(map.numbers), icon_pins(map.icons))
  icons_are_apart(map.icons)
  prove every icon in map.icons {
    every word: Int {
      every bit: Int {
        if icon.is_wired(word, bit) { icon.pins().has((word, bit)) }
      }
    }
  }

  prove every j in 0..map.numbers.size {
    every i in 0..j { share_no_bit(map.numbers[i], map.numbers[j]) }
  } by {
    numbers_are_apart(map.numbers, j)
  }
}

spec fn share_no_bit(a: NumberMap, b: NumberMap) -> Bool {
  every digit in a.digits {
    every wire in digit.wires { not is_wired(b.digits, wire.word, wire.bit) }
  }
}

proof fn numbers_are_apart(numbers: [NumberMap], j: Int) {
  require 0 <= j < numbers.size, are_distinct(number_pins(numbers))

  claim every i in 0..j { share_no_bit(numbers[i], numbers[j]) }

  spec before = number_pins(numbers[..j])
  spec after = number_pins(numbers[j..])
  prove number_pins(numbers) == before + after

  // The pins are distinct, so none is in both halves.
  halves_are_apart(before, after)
  prove every i in 0..j {
    every digit in numbers[i].digits {
      every wire in digit.wires { before.has((wire.word, wire.bit)) }
    }
  }

  prove every digit in numbers[j].digits {
    every wire in digit.wires { after.has((wire.word, wire.bit)) }
  }
}

// What `read` claims of its result is enough to say what a rider takes the field for.
proof fn readings_pass(map: NumberMap, reading: Reading, image: [u32]) {
  require map.is_valid()
  require every value: Int {
    (reading == :number(value)) == (map.fits(value) and map.shows(value, image))
  }

  require (reading is :overflow) == (reading is not :number(_) and map.shows(overflow_code, image))
  require if reading is :legend(at) {
    0 <= at < map.legends.size and map.shows(legend_code(at), image)
  }

  require if reading is :unreadable {
    every value in map.lowest()..=map.max { not map.shows(value, image) }
  }

  claim every seen in map.lowest()..=map.max {
    map.passes_for(seen, image) == match reading {
      :number(n) => n == seen
      :overflow => seen == overflow_code
      :legend(at) => seen == legend_code(at)
      :unreadable => map.is_largest_padded(seen, image)
    }
  }

  one_value_is_seen(map, image)
}

// A damaged field passes only for the value that was shown if the dead segment was dark anyway.
proof fn only_lit_segments_disguise(map: NumberMap, word: Int, bit: Int, shown: Int, image: [u32]) {
  require map.is_valid()
  require every seen in map.lowest()..=map.max {
    map.shows(seen, image) == map.fades_to(word, bit, shown, seen)
      and map.shows_padded(seen, image) == map.fades_to_padded(word, bit, shown, seen)
  }

  claim every seen in map.lowest()..=map.max {
    if map.lowest() <= shown <= map.max and map.passes_for(seen, image) {
      map.lights(shown, word, bit) or seen == shown
    }
  }

  one_value_is_seen(map, image)

  // Losing a dark segment leaves the value as it was.
  if not map.lights(shown, word, bit) { prove map.fades_to(word, bit, shown, shown) }
}

// What's left of a value can't look like both a number and the overflow mark or a legend.
proof fn other_values_hide_no_number(
  map: NumberMap,
  word: Int,
  bit: Int,
  shown: Int,
  value: Int,
  number: Int,
) {
  require map.has_clear_mark(), map.has_clear_legends()

  claim not (map.lowest() <= value < 0
    and map.fades_to(word, bit, shown, value)
    and map.fades_to_padded(word, bit, shown, number))

  prove every width in 1..=map.digits.size {
    if map.fades_to(word, bit, shown, value)
        and map.fades_to_width(word, bit, shown, number, width) {
      map.looks_padded_to(width, value, number)
    }
  }
}

proof fn prefixes_agree(a: NumberMap, b: NumberMap, index: Int, value: Int) {
  require a.digits.size == b.digits.size
  decreases a.digits.size - index

  claim a.prefix(index, value) == b.prefix(index, value)

  if index < a.digits.size - 1 { prefixes_agree(a, b, index + 1, value) }
}
