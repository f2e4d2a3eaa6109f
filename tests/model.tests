// A plain version of the package, which sets one segment at a time straight from the map, and
// random glasses to compare the two on.
import random
import segments { DigitMap, Glass, IconMap, NumberMap, Part, Reading, Shapes, Wire }

pub fn set_bit(edit image: [u32], word: Int, bit: Int, is_on: Bool) {
  if is_on { image[word] |= u32(1) << bit } else { image[word] &= ~(u32(1) << bit) }
}

// The letters that each digit lights for a value.
pub fn shapes_for(map: NumberMap, value: Int) -> List<Text> {
  if value < 0 or value > map.max { return map.digits.map(digit => digit.shapes.overflow) }

  written = value.zero_pad(map.min_digits).pad_start(map.digits.size)
  first_end = written.size - map.digits.size + 1
  List.filled_by(map.digits.size, i => {
    part = if i == 0 { written[..first_end] } else { written[first_end + i - 1..first_end + i] }
    if part.to_int() is some(numeral) { map.digits[i].shapes.numerals[numeral] } else { "" }
  })
}

// The same for a legend, which has to be one that the digits have shapes for.
pub fn legend_shapes(map: NumberMap, text: Str) -> List<Text> {
  characters = text.pad_start(map.digits.size).char_list()
  List.filled_by(map.digits.size, i => {
    shapes = map.digits[i].shapes
    match characters[i] {
      ' ' => ""
      '0'..='9' => shapes.numerals[Int(characters[i]) - '0']
      else => shapes.characters.get(characters[i]) else panic("it has the shape")
    }
  })
}

pub fn show(map: NumberMap, value: Int, edit image: [u32]) {
  draw(map, shapes_for(map, value), edit image)
}

pub fn show_legend(map: NumberMap, text: Str, edit image: [u32]) {
  shapes = if map.legends.has(text) { legend_shapes(map, text) } else { shapes_for(map, -1) }
  draw(map, shapes, edit image)
}

fn draw(map: NumberMap, shapes: [Text], edit image: [u32]) {
  for i, shape in shapes {
    for wire in map.digits[i].wires {
      set_bit(edit image, wire.word, wire.bit, shape.chars.has(wire.letter))
    }
  }
}

pub fn parts(map: IconMap) -> List<Part> { [Part(map.word, map.bit)] + map.further_parts }

pub fn part_name(map: IconMap, index: Int) -> Text {
  if parts(map).size == 1 { map.name } else { "{map.name}[{index}]" }
}

pub fn show_icon(map: IconMap, is_on: Bool, edit image: [u32]) {
  for each in parts(map) { set_bit(edit image, each.word, each.bit, is_on) }
}

// An icon reads as the value whose update would change nothing.
pub fn read_icon(map: IconMap, image: [u32]) -> Bool? {
  for is_on in [true, false] {
    var shown = copy image
    show_icon(map, is_on, edit shown)
    if shown == image { return is_on }
  }

  none
}

// The field's segments in an image, and nothing else.
pub fn look(map: NumberMap, image: [u32]) -> List<Bool> {
  map.digits.flat_map(digit => digit.wires.map(wire => (image[wire.word] >> wire.bit) & 1 == 1))
}

// Every valid look of a field, found by showing each number, one too many, and each legend.
pub fn valid_looks(map: NumberMap) -> Map<List<Bool>, Reading> {
  var looks = Map<List<Bool>, Reading>(), image = [u32(0); 64]
  for value in 0..=map.max + 1 {
    show(map, value, edit image)
    looks[look(map, image)] = if value <= map.max { :number(value) } else { :overflow }
  }

  for index, text in map.legends {
    show_legend(map, text, edit image)
    looks[look(map, image)] = :legend(index)
  }

  looks
}

// Every look that a rider takes for a number. Those with too many zeros or too few are found by
// showing each number with each `min_digits`.
pub fn number_looks(map: NumberMap) -> Map<List<Bool>, Reading> {
  var looks = Map<List<Bool>, Reading>(), image = [u32(0); 64]
  paddings = List.filled_by(map.digits.size, more => NumberMap { ..map, min_digits: 1 + more })

  // A larger number replaces a smaller one, and one that the field draws so replaces them all.
  for value in 0..=map.max {
    for padded in paddings {
      if not has_zeros_for(padded, value) { continue }
      show(padded, value, edit image)
      looks[look(map, image)] = :number(value)
    }
  }

  for value in 0..=map.max {
    show(map, value, edit image)
    looks[look(map, image)] = :number(value)
  }

  looks
}

// Every look that a rider takes for a value.
pub fn passing_looks(map: NumberMap) -> Map<List<Bool>, Reading> {
  var looks = number_looks(map)
  for valid, reading in valid_looks(map) { looks[valid] = reading }
  looks
}

fn has_zeros_for(map: NumberMap, value: Int) -> Bool {
  first_numeral = map.digits.size - "{value}".size
  for i in map.digits.size - map.min_digits..first_numeral {
    zero = map.digits[i].shapes.numerals.first() else return false
    if not zero.chars.all(letter => map.digits[i].wires.any(wire => wire.letter == letter)) {
      return false
    }
  }

  true
}

pub fn noise(edit rng: random.Rng, word_count: Int) -> List<u32> {
  List.filled_by(word_count, _ => u32(rng.below(1 << 32)))
}

// Three numbers and three icons of up to six parts, on bits that are dealt out at random.
pub fn random_glass(edit rng: random.Rng, max_digits: Int) -> Glass {
  (word_count, word_bits) = [(64, 32), (64, 16), (28, 32), (40, 23)][rng.below(4)]
  var pins = List.filled_by(word_count * word_bits, i => (i / word_bits, i % word_bits))

  // Half of the glasses keep to a few words, which their fields then share.
  if rng.below(2) == 0 { rng.shuffle(edit pins) } else { rng.shuffle(edit pins[pins.size - 128..]) }

  var glass = Glass { word_count, word_bits }
  for name in ["speed", "charge", "trip"] {
    glass.numbers.push(random_number(edit rng, name, 1 + rng.below(max_digits), edit pins))
  }

  for name in ["left", "right", "beam"] {
    (word, bit) = pins.pop() else panic("there are pins to spare")
    further_parts = List.filled_by([0, 0, 1, 2, 5][rng.below(5)], _ => {
      pin = pins.pop() else panic("there are pins to spare")
      Part(pin.0, pin.1)
    })

    glass.icons.push(IconMap { name, word, bit, further_parts })
  }

  glass
}

fn random_number(
  edit rng: random.Rng,
  name: Str,
  digit_count: Int,
  edit pins: List<(Int, Int)>,
) -> NumberMap {
  var digits = List<DigitMap>()
  for _ in 0..digit_count {
    // With four segments, most dead ones make another numeral. With 24, three digits take two
    // banks.
    count = [4, 4, 7, 7, 14, 24][rng.below(6)]
    letters = "abcdefghijklmnopqrstuvwx"[..count]
    wires = letters.char_list().map(letter => {
      (word, bit) = pins.pop() else panic("there are pins to spare")
      Wire(letter, word, bit)
    })

    shapes = if count == 7 { segments.seven_segment } else { random_shapes(edit rng, letters) }
    digits.push(DigitMap { wires, shapes })
  }

  first_levels = digits[0].shapes.numerals.size
  limit = first_levels * 10.pow(digit_count - 1)
  max = [limit - 1, rng.below(limit), rng.below(limit) / 10, limit / first_levels][rng.below(4)]
  min_digits = if rng.below(2) == 0 { 1 } else { 1 + rng.below(digit_count) }

  // Each ends in a character that looks like nothing else of its digit's, so none is refused.
  var legends = List<Text>()
  for last in "EF".chars {
    if rng.below(2) == 0 {
      before = List.filled_by(rng.below(digit_count), _ => ["E", "F", " ", "1", "8"][rng.below(5)])
      legends.push("{before.join("")}{last}")
    }
  }

  NumberMap { name, max, digits, min_digits, legends }
}

// Twelve numerals, two characters and an overflow mark, which all differ and are all lit.
fn random_shapes(edit rng: random.Rng, letters: Str) -> Shapes {
  var shapes = List<Text>()
  while shapes.size < 15 {
    var shape = ""
    for letter in letters.chars {
      if rng.below(2) == 0 { shape.push_char(letter) }
    }

    if not shape.is_empty() { shapes.push_unique(shape) }
  }

  characters = Map<Char, Text>.of_pairs([('E', shapes[13]), ('F', shapes[14])])
  Shapes { numerals: copy shapes[1..13], overflow: shapes[0], characters }
}
