// A plain version of the package, which sets one segment at a time straight from the map.
import segments { IconMap, NumberMap, Part, Reading }

pub fn set_bit(edit image: [u32], word: Int, bit: Int, is_on: Bool) {
  if is_on { image[word] |= u32(1) << bit } else { image[word] &= ~(u32(1) << bit) }
}

// The letters that each digit lights for a value.
pub fn shapes_for(map: NumberMap, value: Int) -> List<Text> {
  if value < 0 or value > map.max { return map.digits.map(digit => digit.shapes.overflow) }

  written = value.zero_pad(map.min_digits).pad_start(map.digits.size)
  first_end = written.size - map.digits.size + 1
  List.filled_by(map.digits.size, i => {
    part = if i == 0 { written[..first_end] } else { written[first_end + i - 1..first_end + i] }
    if part.to_int() is some(numeral) { map.digits[i].shapes.numerals[numeral] } else { "" }
  })
}

// The same for a legend, which has to be one that the digits have shapes for.
pub fn legend_shapes(map: NumberMap, text: Str) -> List<Text> {
  characters = text.pad_start(map.digits.size).char_list()
  List.filled_by(map.digits.size, i => {
    shapes = map.digits[i].shapes
    match characters[i] {
      ' ' => ""
      '0'..='9' => shapes.numerals[Int(characters[i]) - '0']
      else => shapes.characters.get(characters[i]) else panic("it has the shape")
    }
  })
}

pub fn show(map: NumberMap, value: Int, edit image: [u32]) {
  draw(map, shapes_for(map, value), edit image)
}

pub fn show_legend(map: NumberMap, text: Str, edit image: [u32]) {
  shapes = if map.legends.has(text) { legend_shapes(map, text) } else { shapes_for(map, -1) }
  draw(map, shapes, edit image)
}

fn draw(map: NumberMap, shapes: [Text], edit image: [u32]) {
  for i, shape in shapes {
    for wire in map.digits[i].wires {
      set_bit(edit image, wire.word, wire.bit, shape.chars.has(wire.letter))
    }
  }
}

pub fn parts(map: IconMap) -> List<Part> { [Part(map.word, map.bit)] + map.further_parts }

pub fn part_name(map: IconMap, index: Int) -> Text {
  if parts(map).size == 1 { map.name } else { "{map.name}[{index}]" }
}

pub fn show_icon(map: IconMap, is_on: Bool, edit image: [u32]) {
  for each in parts(map) { set_bit(edit image, each.word, each.bit, is_on) }
}

// An icon reads as the value whose update would change nothing.
pub fn read_icon(map: IconMap, image: [u32]) -> Bool? {
  for is_on in [true, false] {
    var shown = copy image
    show_icon(map, is_on, edit shown)
    if shown == image { return is_on }
  }

  none
}

// The field's segments in an image, and nothing else.
pub fn look(map: NumberMap, image: [u32]) -> List<Bool> {
  map.digits.flat_map(digit => digit.wires.map(wire => (image[wire.word] >> wire.bit) & 1 == 1))
}

// Every valid look of a field, found by showing each number, one too many, and each legend.
pub fn valid_looks(map: NumberMap) -> Map<List<Bool>, Reading> {
  var looks = Map<List<Bool>, Reading>(), image = [u32(0); 64]
  for value in 0..=map.max + 1 {
    show(map, value, edit image)
    looks[look(map, image)] = if value <= map.max { :number(value) } else { :overflow }
  }

  for index, text in map.legends {
    show_legend(map, text, edit image)
    looks[look(map, image)] = :legend(index)
  }

  looks
}

// Every look that a rider takes for a number. Those with too many zeros or too few are found by
// showing each number with each `min_digits`.
pub fn number_looks(map: NumberMap) -> Map<List<Bool>, Reading> {
  var looks = Map<List<Bool>, Reading>(), image = [u32(0); 64]
  paddings = List.filled_by(map.digits.size, more => NumberMap { ..map, min_digits: 1 + more })

  // A larger number replaces a smaller one, and one that the field draws so replaces them all.
  for value in 0..=map.max {
    for padded in paddings {
      if not has_zeros_for(padded, value) { continue }
      show(padded, value, edit image)
      looks[look(map, image)] = :number(value)
    }
  }

  for value in 0..=map.max {
    show(map, value, edit image)
    looks[look(map, image)] = :number(value)
  }

  looks
}

// Every look that a rider takes for a value.
pub fn passing_looks(map: NumberMap) -> Map<List<Bool>, Reading> {
  var looks = number_looks(map)
  for valid, reading in valid_looks(map) { looks[valid] = reading }
  looks
}

fn has_zeros_for(map: NumberMap, value: Int) -> Bool {
  first_numeral = map.digits.size - "{value}".size
  for i in map.digits.size - map.min_digits..first_numeral {
    zero = map.digits[i].shapes.numerals.first() else return false
    if not zero.chars.all(letter => map.digits[i].wires.any(wire => wire.letter == letter)) {
      return false
    }
  }

  true
}

// Kills each segment under each value.
pub fn disguises(map: NumberMap) -> List<Text> {
  looks = valid_looks(map)
  passing = passing_looks(map)
  names = List.filled_by(map.digits.size, i => i).flat_map(i => {
    map.digits[i].wires.map(wire => "{map.name}[{i}].{wire.letter}")
  })

  var lines = List<Text>()
  for i, name in names {
    var found = List<(Reading, Reading)>()
    for look, shown in looks {
      var damaged = copy look
      damaged[i] = false
      if look[i] and passing.get(damaged) is some(seen) and seen != shown {
        found.push((shown, seen))
      }
    }

    for (shown, seen) in found.sorted_by(((shown, seen)) => group_of(shown, seen)) {
      lines.push("with {name} dead, {word_for(map, shown)} reads as {word_for(map, seen)}")
    }
  }

  lines
}

fn word_for(map: NumberMap, reading: Reading) -> Text {
  match reading {
    :number(n) => "{n}"
    :legend(index) => "\"{map.legends[index]}\""
    else => "overflow"
  }
}

// A segment's cases with a legend come after its others, and before them any with the overflow
// mark.
fn group_of(shown: Reading, seen: Reading) -> Int {
  if shown is :legend(_) or seen is :legend(_) { return 2 }
  if shown is :overflow or seen is :overflow { 1 } else { 0 }
}

// Kills each part of an icon that's on. A dead part changes nothing in one that's off.
pub fn icon_disguises(map: IconMap) -> List<Text> {
  var lines = List<Text>()
  for index, dead in parts(map) {
    var image = [u32(0); 64]
    show_icon(map, true, edit image)
    set_bit(edit image, dead.word, dead.bit, false)
    if read_icon(map, image) == false {
      lines.push("with {part_name(map, index)} dead, on reads as off")
    }
  }

  lines
}
