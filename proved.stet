// The laws that README.md cites, about planning a map and then using the plan. This file is only
// here for its proofs, and the package's users can't import it.
part proofs/laws

import ./changed { WordIndex }
import ./glass {
  Glass, NumberMap, are_distinct, halves_are_apart, icon_pins, icons_are_apart, is_wired,
  legend_code, legend_index, number_pins, overflow_code,
}
import ./icon { is_icon_reported }
import ./number { darkening, is_searched, one_value_is_seen, seeing_a_value, values_look_different }
import ./segments { Disguise, Plan, Reading }

// Updating a number changes no segment of another number, and no icon.
pub fn show_number(map: Glass, index: Size, value: Int, edit image: [u32]) {
  require index < map.numbers.size

  claim every word in 0..image.size {
    every bit in 0..32 {
      if has_bit32(image[word], bit) != has_bit32((old image)[word], bit) {
        is_only_of(map, index, word, bit)
      }
    }
  }

  plan = segments.plan(map)
  proof fields_are_apart(map)
  _ = plan.numbers[index].show(value, edit image)
}

// Nor does showing a legend, or a text that isn't one.
pub fn show_legend(map: Glass, index: Size, text: Str, edit image: [u32]) {
  require index < map.numbers.size

  claim every word in 0..image.size {
    every bit in 0..32 {
      if has_bit32(image[word], bit) != has_bit32((old image)[word], bit) {
        is_only_of(map, index, word, bit)
      }
    }
  }

  plan = segments.plan(map)
  proof fields_are_apart(map)
  _ = plan.numbers[index].show_legend(text, edit image)
}

// The bit is wired to this number, and to no other field.
pub spec fn is_only_of(map: Glass, index: Int, word: Int, bit: Int) -> Bool {
  (every i, number in map.numbers { (i == index) == is_wired(number.digits, word, bit) })
    and every icon in map.icons { not icon.is_wired(word, bit) }
}

// Updating an icon changes no segment of a number, and no other icon.
pub fn show_icon(map: Glass, index: Size, is_on: Bool, edit image: [u32]) {
  require index < map.icons.size

  claim every word in 0..image.size {
    every bit in 0..32 {
      if has_bit32(image[word], bit) != has_bit32((old image)[word], bit) {
        (every i, icon in map.icons { (i == index) == icon.is_wired(word, bit) })
          and every number in map.numbers { not is_wired(number.digits, word, bit) }
      }
    }
  }

  plan = segments.plan(map)
  proof fields_are_apart(map)
  _ = plan.icons[index].show(is_on, edit image)
}

pub type Update = number(Text, Int) | legend(Text, Text) | icon(Text, Bool)

// Makes an update as a caller would, by the field's name.
fn apply(plan: Plan, update: Update, edit image: [u32]) {
  claim every word in 0..image.size {
    every bit in 0..32 {
      has_bit32(image[word], bit) == has_bit32((old image)[word], bit)
        or writes(plan, update, word, bit)
    }
  }

  match update {
    :number(name, value) => if plan.number(name) is some(number) {
      _ = number.show(value, edit image)
    }
    :legend(name, text) => if plan.number(name) is some(number) {
      _ = number.show_legend(text, edit image)
    }
    :icon(name, is_on) => if plan.icon(name) is some(icon) { _ = icon.show(is_on, edit image) }
  }
}

spec fn name_in(update: Update) -> Str {
  match update {
    :number(name, _) | :legend(name, _) | :icon(name, _) => name
  }
}

// The number that the map gives a name is the one that's found by it. It lights what the map says,
// and reads back as it was shown, after any updates of other fields.
pub fn number_reads_back(
  map: Glass,
  index: Size,
  value: Int,
  later: [Update],
  edit image: [u32],
) -> Reading? {
  require index < map.numbers.size
  proved require every update in later { name_in(update) != map.numbers[index].name }

  spec field = map.numbers[index]
  claim succeeds == map.is_valid()
  claim if succeeds { field.shows(field.for_number(value), image) }
  claim if succeeds {
    if 0 <= value <= field.max {
      result == Reading.number(value)
    } else {
      result == Reading.overflow
    }
  }

  plan = segments.plan(map)
  proof names_are_apart(map)
  proof fields_are_apart(map)
  prove plan.numbers[index].name == field.name
  number = try plan.number(map.numbers[index].name)
  prove identical(number.map, field)
  _ = number.show(value, edit image)
  for update in later {
    // No other field's update writes a bit of this one.
    invariant field.shows(field.for_number(value), image)

    apply(plan, update, edit image)
    prove every digit in field.digits {
      every wire in digit.wires { not writes(plan, update, wire.word, wire.bit) }
    }
  }

  reading = number.read(image)
  proof readings_pass(field, reading, image)
  reading
}

// The same goes for a legend. Any other text reads as overflow, whatever the field showed before.
pub fn legend_reads_back(
  map: Glass,
  index: Size,
  text: Str,
  later: [Update],
  edit image: [u32],
) -> Reading? {
  require index < map.numbers.size
  proved require every update in later { name_in(update) != map.numbers[index].name }

  spec field = map.numbers[index]
  claim succeeds == map.is_valid()
  claim if succeeds {
    if field.legends.has(text) {
      result is some(:legend(at)) and field.legends.get(at) == text
    } else {
      result == Reading.overflow
    }
  }

  plan = segments.plan(map)
  proof names_are_apart(map)
  proof fields_are_apart(map)
  prove plan.numbers[index].name == field.name
  number = try plan.number(map.numbers[index].name)
  prove identical(number.map, field)
  _ = number.show_legend(text, edit image)
  spec shown = if field.legends.find_where(each => each == text) is some(at) {
    legend_code(at)
  } else {
    overflow_code
  }

  for update in later {
    // No other field's update writes a bit of this one.
    invariant field.shows(shown, image)

    apply(plan, update, edit image)
    prove every digit in field.digits {
      every wire in digit.wires { not writes(plan, update, wire.word, wire.bit) }
    }
  }

  reading = number.read(image)
  proof readings_pass(field, reading, image)
  reading
}

// A rider can't take a healthy legend for another of its field's values, or for a number with any
// count of leading zeros.
pub fn legend_is_unmistakable(map: Glass, index: Size, legend: Size, edit image: [u32]) {
  require index < map.numbers.size, legend < map.numbers[index].legends.size

  spec field = map.numbers[index]
  claim if succeeds {
    every value in field.lowest()..=field.max {
      field.shows(value, image) == (value == legend_code(legend))
    }
  }

  claim if succeeds {
    every value in 0..=field.max { not field.shows_padded(value, image) }
  }

  plan = segments.plan(map)
  _ = plan.numbers[index].show_legend(map.numbers[index].legends[legend], edit image)
  proof one_value_is_seen(field, image)
  proof seeing_a_value(field, legend_code(legend), image)
}

// Nor can a rider take what's shown for a number that doesn't fit for one that does.
pub fn overflow_is_unmistakable(map: Glass, index: Size, value: Int, edit image: [u32]) {
  require index < map.numbers.size

  spec field = map.numbers[index]
  claim if succeeds and not field.fits(value) {
    every number in 0..=field.max {
      not field.shows(number, image) and not field.shows_padded(number, image)
    }
  }

  plan = segments.plan(map)
  _ = plan.numbers[index].show(value, edit image)
  proof seeing_a_value(field, field.for_number(value), image)
}

// An icon reads back too. The same calls light or darken all of its parts, however many it has.
pub fn icon_reads_back(
  map: Glass,
  index: Size,
  is_on: Bool,
  later: [Update],
  edit image: [u32],
) -> Bool? {
  require index < map.icons.size
  proved require every update in later { name_in(update) != map.icons[index].name }

  spec field = map.icons[index]
  claim succeeds == map.is_valid()
  claim if succeeds { field.shows(is_on, image) and result == is_on }

  plan = segments.plan(map)
  proof fields_are_apart(map)
  icon = try plan.icon(map.icons[index].name)
  prove icon.is_plan_of(field)
  _ = icon.show(is_on, edit image)
  for update in later {
    // No other field's update writes a part of this one.
    invariant field.shows(is_on, image)

    prove not writes(plan, update, field.word, field.bit)
    prove every each in field.further_parts { not writes(plan, update, each.word, each.bit) }
    apply(plan, update, edit image)
  }

  icon.read(image)
}

// Turn an icon on and kill any one of its parts. It never reads as on, and it reads as off just
// when that's listed as a disguise.
pub fn read_with_a_dead_part(
  map: Glass,
  index: Size,
  word: WordIndex,
  bit: Size,
  edit image: [u32],
) -> (Bool?, Disguise?) {
  require index < map.icons.size, word < image.size, bit < 32
  proved require map.icons[index].is_wired(word, bit)

  claim succeeds == map.is_valid()
  claim if succeeds {
    if result.1 is some(disguise) {
      result.0 == false and disguise.dead.word == word and disguise.dead.bit == bit
    } else {
      result.0 is none
    }
  }

  plan = segments.plan(map)
  spec field = map.icons[index]
  proof icons_are_apart(map.icons)
  icon = plan.icons[index]
  _ = icon.show(true, edit image)
  image[word] &= ~(u32(1) << bit)
  prove if field.further_parts.size > 0 { field.pins()[0] != field.pins()[1] }
  (icon.read(image), icon.disguise())
}

// A name that the map doesn't give a number finds none, and the same goes for icons.
pub proof fn only_mapped_names_are_found(map: Glass, name: Str) {
  claim if segments.plan(map) returns plan {
    (plan.number(name) is not none) == map.numbers.any(number => number.name == name)
      and (plan.icon(name) is not none) == map.icons.any(icon => icon.name == name)
  }
}

// What the search calls a disguise is what a rider would meet. Show a value and kill a segment, and
// another valid value is one of its disguises just when the field reads as that, or else is
// unreadable, and has that number with too many leading zeros or too few. `shown` is the value's
// code, and `text` is its text if it's a legend.
pub fn read_with_a_dead_segment(
  map: Glass,
  index: Size,
  shown: Int,
  text: Str,
  word: WordIndex,
  bit: Size,
  edit image: [u32],
) -> Reading {
  require index < map.numbers.size, word < image.size, bit < 32

  spec field = map.numbers[index]
  proved require field.lowest() <= shown <= field.max
  proved require if field.is_legend(shown) { text == field.legends[legend_index(shown)] }

  claim if succeeds {
    every seen in field.lowest()..=field.max {
      field.is_disguised(word, bit, shown, seen)
        == (seen != shown and match result {
          :number(n) => n == seen
          :overflow => seen == overflow_code
          :legend(at) => seen == legend_code(at)
          :unreadable => field.is_largest_padded(seen, image)
        })
    }
  }

  plan = segments.plan(map)
  number = plan.numbers[index]
  _ = if shown < overflow_code {
    number.show_legend(text, edit image)
  } else {
    number.show(shown, edit image)
  }

  spec healthy = image
  image[word] &= ~(u32(1) << bit)
  proof darkening(field, word, bit, shown, healthy, image)
  proof only_lit_segments_disguise(field, word, bit, shown, image)
  reading = number.read(image)
  proof readings_pass(field, reading, image)
  reading
}

// A padded number is just what an update would draw with that `min_digits`. That goes for every
// smaller one, and for a larger one on any map that could be planned so.
pub proof fn padding_is_another_min_digits(
  map: NumberMap,
  other: NumberMap,
  value: Int,
  image: [u32],
) {
  require other.digits == map.digits, other.max == map.max, map.fits(value)
  require other.min_digits <= map.min_digits or other.is_valid()

  claim map.shows_padded_to(other.min_digits, value, image) == other.shows(value, image)
  claim if 1 <= other.min_digits <= map.digits.size and other.shows(value, image) {
    map.shows_padded(value, image)
  }

  prove every index, digit in map.digits {
    twin = other.digits[index]
    twin.wires == digit.wires and twin.shapes.numerals == digit.shapes.numerals
  }

  prove every index in 0..map.digits.size {
    other.prefix(index, value) == map.prefix(index, value)
  } by {
    prefixes_agree(map, other, index, value)
  }
}

// A dead segment turns a value into one other at most.
pub proof fn a_value_has_one_disguise(
  map: NumberMap,
  word: Int,
  bit: Int,
  shown: Int,
  a: Int,
  b: Int,
) {
  require map.is_valid()
  require map.is_disguised(word, bit, shown, a), map.is_disguised(word, bit, shown, b)

  claim a == b

  values_look_different(map)
  prove if map.fades_to(word, bit, shown, a) and map.fades_to(word, bit, shown, b) {
    map.look_alike(a, b)
  }

  other_values_hide_no_number(map, word, bit, shown, a, b)
  other_values_hide_no_number(map, word, bit, shown, b, a)
}

pub data Stop {}

// On any map that's accepted, the search finds every disguise of each field, legends included.
//
// The `visit` here may fail at any disguise. A generic function's claims are only proved for the
// closures that the package gives it, and the one in `disguises` can't fail. So without this,
// either `each_disguise` could swallow a failure and report success.
pub fn search_a_plan(map: Glass, should_stop: pure fn(Disguise) -> Bool) {
  claim if succeeds {
    (every field in map.numbers { is_searched(field) })
      and every field in map.icons { is_icon_reported(field) }
  }

  plan = segments.plan(map)
  plan.each_disguise(disguise => {
    if should_stop(disguise) { fail Stop {} }
  })
}
