// What a check of the whole glass's wiring says about each of its fields.
part of glass

pub proof fn numbers_are_wired_apart(map: Glass) {
  require are_distinct(map.pins()), map.fits_memory()

  claim every number in map.numbers { are_wired_apart(number.digits, map.word_count) }

  prove every i, number in map.numbers { are_wired_apart(number.digits, map.word_count) } by {
    piece_is_distinct(map.numbers, each => digit_pins(each.digits), i)
    digits_are_wired_apart(number.digits, map.word_count)
  }
}

pub proof fn icons_fit(map: Glass) {
  require are_distinct(map.pins()), map.fits_memory()

  claim every icon in map.icons { icon.fits(map.word_count) }

  prove every icon in map.icons { icon.fits(map.word_count) } by { parts_are_pins(icon) }
}

proof fn parts_are_pins(icon: IconMap) {
  claim icon.pins().has((icon.word, icon.bit))
  claim every each in icon.further_parts { icon.pins().has((each.word, each.bit)) }
}

pub proof fn icons_are_apart(icons: [IconMap]) {
  require are_distinct(icon_pins(icons))

  claim every icon in icons {
    are_distinct(icon.pins()) and every pin in icon.pins() { icon_pins(icons).has(pin) }
  }

  claim every i, icon in icons {
    every j in 0..i {
      every pin in icons[j].pins() { not icon.pins().has(pin) }
    }
  }

  prove every i, icon in icons {
    are_distinct(icon.pins())
      and (every pin in icon.pins() { icon_pins(icons).has(pin) })
      and every j in 0..i {
        every pin in icons[j].pins() { not icon.pins().has(pin) }
      }
  } by {
    piece_is_distinct(icons, each => each.pins(), i)
  }
}

proof fn digits_are_wired_apart(digits: [DigitMap], word_count: Int) {
  require are_distinct(digit_pins(digits)), word_count <= max_words
  require every pin in digit_pins(digits) { 0 <= pin.0 < word_count and 0 <= pin.1 < 32 }

  claim are_wired_apart(digits, word_count)

  prove every i, digit in digits {
    digit.is_wired_apart(word_count) and every j in 0..i { digit.is_apart_from(digits[j]) }
  } by {
    piece_is_distinct(digits, each => wire_pins(each), i)
  }
}

proof fn piece_is_distinct<T: Exact>(items: [T], pins_of: fn(T) -> List<(Int, Int)>, i: Int) {
  require 0 <= i < items.size, are_distinct(items.flat_map(pins_of))

  claim are_distinct(pins_of(items[i]))
  claim every pin in pins_of(items[i]) { items.flat_map(pins_of).has(pin) }
  claim every j in 0..i {
    every pin in pins_of(items[j]) { not pins_of(items[i]).has(pin) }
  }

  spec before = items[..i].flat_map(pins_of)

  // The piece stands in the whole list, right after those before it.
  prove items.flat_map(pins_of) == before + (pins_of(items[i]) + items[i + 1..].flat_map(pins_of))
  prove every j in 0..i {
    every pin in pins_of(items[j]) { before.has(pin) }
  }
}

pub proof fn halves_are_apart(a: [(Int, Int)], b: [(Int, Int)]) {
  require are_distinct(a + b)

  claim are_distinct(a) and are_distinct(b)
  claim every pin in a { not b.has(pin) }
}

pub proof fn prefixes_keep_order(map: NumberMap, index: Int, low: Int, high: Int) {
  require 0 <= low <= high
  decreases map.digits.size - index

  claim map.prefix(index, low) <= map.prefix(index, high)

  if index < map.digits.size - 1 { prefixes_keep_order(map, index + 1, low, high) }
}
