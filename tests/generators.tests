// Random maps and images, for the tests that compare the package with its plain version.
import random
import segments { DigitMap, Glass, IconMap, NumberMap, Part, Shapes, Wire }
import ./helpers { straight }

pub fn noise(edit rng: random.Rng, word_count: Int) -> List<u32> {
  List.filled_by(word_count, _ => u32(rng.below(1 << 32)))
}

// Three numbers and three icons of up to six parts, on bits that are dealt out at random.
pub fn random_glass(edit rng: random.Rng, max_digits: Int) -> Glass {
  (word_count, word_bits) = [(64, 32), (64, 16), (28, 32), (40, 23)][rng.below(4)]
  var pins = List.filled_by(word_count * word_bits, i => (i / word_bits, i % word_bits))

  // Half of the glasses keep to a few words, which their fields then share.
  if rng.below(2) == 0 { rng.shuffle(edit pins) } else { rng.shuffle(edit pins[pins.size - 128..]) }

  var glass = Glass { word_count, word_bits }
  for name in ["speed", "charge", "trip"] {
    glass.numbers.push(random_number(edit rng, name, 1 + rng.below(max_digits), edit pins))
  }

  for name in ["left", "right", "beam"] {
    (word, bit) = pins.pop() else panic("there are pins to spare")
    further_parts = List.filled_by([0, 0, 1, 2, 5][rng.below(5)], _ => {
      pin = pins.pop() else panic("there are pins to spare")
      Part(pin.0, pin.1)
    })

    glass.icons.push(IconMap { name, word, bit, further_parts })
  }

  glass
}

fn random_number(
  edit rng: random.Rng,
  name: Str,
  digit_count: Int,
  edit pins: List<(Int, Int)>,
) -> NumberMap {
  var digits = List<DigitMap>()
  for _ in 0..digit_count {
    // With four segments, most dead ones make another numeral. With 24, three digits take two
    // banks.
    count = [4, 4, 7, 7, 14, 24][rng.below(6)]
    letters = "abcdefghijklmnopqrstuvwx"[..count]
    wires = letters.char_list().map(letter => {
      (word, bit) = pins.pop() else panic("there are pins to spare")
      Wire(letter, word, bit)
    })

    shapes = if count == 7 { segments.seven_segment } else { random_shapes(edit rng, letters) }
    digits.push(DigitMap { wires, shapes })
  }

  first_levels = digits[0].shapes.numerals.size
  limit = first_levels * 10.pow(digit_count - 1)
  max = [limit - 1, rng.below(limit), rng.below(limit) / 10, limit / first_levels][rng.below(4)]
  min_digits = if rng.below(2) == 0 { 1 } else { 1 + rng.below(digit_count) }

  // Each ends in a character that looks like nothing else of its digit's, so none is refused.
  var legends = List<Text>()
  for last in "EF".chars {
    if rng.below(2) == 0 {
      before = List.filled_by(rng.below(digit_count), _ => ["E", "F", " ", "1", "8"][rng.below(5)])
      legends.push("{before.join("")}{last}")
    }
  }

  NumberMap { name, max, digits, min_digits, legends }
}

// Twelve numerals, two characters and an overflow mark, which all differ and are all lit.
fn random_shapes(edit rng: random.Rng, letters: Str) -> Shapes {
  var shapes = List<Text>()
  while shapes.size < 15 {
    var shape = ""
    for letter in letters.chars {
      if rng.below(2) == 0 { shape.push_char(letter) }
    }

    if not shape.is_empty() { shapes.push_unique(shape) }
  }

  characters = Map<Char, Text>.of_pairs([('E', shapes[13]), ('F', shapes[14])])
  Shapes { numerals: copy shapes[1..13], overflow: shapes[0], characters }
}

// Returns those of the segments a to d whose bits are set.
fn shape_of(bits: Int) -> Text {
  List.filled_by(4, i => if (bits >> i) & 1 == 1 { "abcd"[i..i + 1] } else { "" }).join("")
}

// Four segments, whose shapes may be dark or repeated, and whose overflow mark may be a numeral.
pub fn careless_digit(edit rng: random.Rng, word: Int) -> DigitMap {
  var shapes = List.filled_by(16, shape_of)
  rng.shuffle(edit shapes)
  if rng.below(4) == 0 { shapes[rng.below(10)] = shapes[rng.below(10)] }
  straight(word, "abcd", Shapes { numerals: copy shapes[..10], overflow: shapes[rng.below(16)] })
}

// A careless digit whose zero may be dark, unwired, missing or the twin of another numeral. With
// spare wires, it may have a picture to itself.
fn digit_with_odd_zero(edit rng: random.Rng, word: Int, top: Int) -> DigitMap {
  var digit = careless_digit(edit rng, word)
  edit numerals = digit.shapes.numerals
  match rng.below(8) {
    0 => numerals[0] = ""
    1 => numerals[0] += "z"
    2 => if top == 0 { numerals.clear() }
    3 | 4 => if top < 10 { numerals[0] = numerals[top] }
    5 => if top < 10 { numerals[0] = numerals[rng.below(10)] }
    else => {}
  }

  if rng.below(2) == 0 {
    for letter in "ABCDEFGHIJKLMNOPQRSTUVWXYZ".chars {
      digit.wires.push(Wire(letter, word, digit.wires.size))
    }
  }

  digit
}

// Its leftmost digits are often ones that no number needs. Its overflow mark is often made of
// zeros, numerals and gaps, give or take a segment.
pub fn map_with_odd_zeros(edit rng: random.Rng) -> NumberMap {
  count = 2 + rng.below(3)
  max = rng.below([10, 100, 100, 300][rng.below(4)]) % 10.pow(count)
  var digits = List.filled_by(count, word => {
    digit_with_odd_zero(edit rng, word, max / 10.pow(count - 1 - word))
  })

  if rng.below(4) > 0 {
    for edit digit in digits {
      numeral = if rng.below(2) == 0 { 0 } else { rng.below(12) }
      digit.shapes.overflow = (digit.shapes.numerals.get(numeral) else "").replace("z", "")
    }

    if rng.below(2) == 0 { digits[rng.below(count)].shapes.overflow += "a" }
  }

  NumberMap { name: "n", max, digits, min_digits: 1 + rng.below(2) * rng.below(count) }
}

// Gives each digit a character from A to P for each of the 16 looks of its segments a to d.
pub fn add_every_character(edit map: NumberMap) {
  for edit digit in map.digits {
    for bits in 0..16 {
      digit.shapes.characters[Char(u8('A' + bits))] = shape_of(bits)
    }
  }
}

// Half of them are a segment away from a look that passes for a value, or no distance at all.
pub fn careless_legend(edit rng: random.Rng, map: NumberMap, looks: [List<Bool>]) -> Text {
  look = looks[rng.below(looks.size)]
  is_near = rng.below(2) == 0
  spoiled = rng.below(map.digits.size + 1)
  var text = "", at = 0
  for i, digit in map.digits {
    var bits = 0
    for bit in 0..4 { bits |= Int(look[at + bit]) << bit }
    if i == spoiled { bits ^= 1 << rng.below(4) }
    text.push(u8('A' + if is_near { bits } else { rng.below(16) }))
    at += digit.wires.size
  }

  if rng.below(2) == 0 { text.trim_prefix("A") } else { text }
}
