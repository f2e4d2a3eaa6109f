import random
import segments { Glass, IconMap, NumberMap, Wire }
import ./generators { random_glass }
import ./helpers {
  field, field_refusal, glass_of, marked_digits, refusal, straight, straight_digits,
}
import ./model

type Fault =
  | repeated_name
  | outside_memory
  | shared_bit
  | negative_max
  | bad_min_digits
  | too_many_segments
  | repeated_letter
  | unwired_numeral
  | unwired_overflow
  | missing_numeral
  | dark_numeral
  | lookalikes
  | dark_overflow
  | overflow_looks_like
  | long_legend
  | missing_character
  | unwired_character

fn unwired_pins(glass: Glass) -> List<(Int, Int)> {
  wires = glass.numbers.flat_map(number => number.digits.flat_map(digit => digit.wires))
  parts = glass.icons.flat_map(model.parts)
  wired =
    Set.of(wires.map(wire => (wire.word, wire.bit)) + parts.map(each => (each.word, each.bit)))
  List.filled_by(64 * 32, pin => (pin / 32, pin % 32)).filter(pin => not wired.has(pin))
}

// Puts one fault at a random place in a number, and returns what the refusal should say.
fn spoil(edit rng: random.Rng, fault: Fault, edit number: NumberMap, glass: Glass) -> Text {
  name = copy number.name
  index = rng.below(number.digits.size)
  at = 1 + rng.below(number.digits[index].wires.size - 1)
  wire = number.digits[index].wires[at]
  numeral = 2 + rng.below(8)
  icon = glass.icons[rng.below(3)]
  match fault {
    :repeated_name => {
      number.name = icon.name
      "two fields are named {icon.name}"
    }
    :outside_memory => {
      number.digits[index].wires[at].bit = 32
      "{name}[{index}].{wire.letter} is wired to word {wire.word} bit 32, which the memory doesn't have"
    }
    :shared_bit => {
      parts = model.parts(icon)
      count = rng.below(parts.size)
      (word, bit) = (parts[count].word, parts[count].bit)
      number.digits[index].wires[at] = Wire(wire.letter, word, bit)
      "{name}[{index}].{wire.letter} and {model.part_name(icon, count)} are both wired to word {word} bit {bit}"
    }
    :negative_max => {
      number.max = -1
      "{name} has a negative max"
    }
    :bad_min_digits => {
      number.min_digits = number.digits.size + 1
      "{name} needs a min_digits from 1 to its count of digits"
    }
    :too_many_segments => {
      pins = unwired_pins(glass)
      number.digits[index].wires =
        List.filled_by(65, i => Wire(Char(u8('0' + i)), pins[i].0, pins[i].1))
      "{name}[{index}] has more than 64 segments"
    }
    :repeated_letter => {
      number.digits[index].wires[0].letter = wire.letter
      "{name}[{index}] has two wires for segment {wire.letter}"
    }
    :unwired_numeral => {
      number.digits[index].shapes.numerals[numeral].add("z")
      "{name}[{index}] has a shape with segment z, and no wire for it"
    }
    :unwired_overflow => {
      number.digits[index].shapes.overflow.add("z")
      "{name}[{index}] has a shape with segment z, and no wire for it"
    }
    :missing_numeral => {
      number.digits[index].shapes.numerals.truncate(numeral)
      "{name}[{index}] has no shape for {numeral}, which it needs to reach the max"
    }
    :dark_numeral => {
      number.digits[index].shapes.numerals[numeral] = ""

      // A digit that lights its leading zero is free to use the dark for a numeral.
      lights_leading_zero = index >= number.digits.size - number.min_digits
      if lights_leading_zero { "accepted" } else { "{name}[{index}] lights nothing for {numeral}" }
    }
    :lookalikes => {
      other = if index == 0 { 1 } else { rng.below(2) }  // The leftmost digit may never light a 0.
      edit numerals = number.digits[index].shapes.numerals
      numerals[numeral] = numerals[other]
      "{name}[{index}] has the same shape for {other} and {numeral}"
    }
    :dark_overflow => {
      for edit digit in number.digits { digit.shapes.overflow = "" }
      "the overflow mark of {name} lights nothing"
    }
    :overflow_looks_like => {
      value = rng.below(number.max + 1)
      for i, shape in model.shapes_for(number, value) { number.digits[i].shapes.overflow = shape }
      "the overflow mark of {name} looks like {value}"
    }
    :long_legend => {
      text = "E".repeat(number.digits.size + 1)
      number.legends.push(text)
      "the legend \"{text}\" of {name} has more characters than the field has digits"
    }
    :missing_character => {
      text = "°".pad_end(number.digits.size - index)
      number.legends.push(text)
      "the legend \"{text}\" of {name} needs digit {index} to have a shape for °"
    }
    :unwired_character => {
      text = "°".pad_end(number.digits.size - index)
      number.legends.push(text)
      number.digits[index].shapes.characters['°'] = "az"
      "the legend \"{text}\" of {name} needs digit {index} to have a wire for segment z of °"
    }
  }
}

test "a map with one fault is refused for that fault, at its place" (seed: u64) {
  var rng = random.new(seed)
  var glass = Glass { ..random_glass(edit rng, 12), word_count: 64, word_bits: 32 }

  // With this max, each digit is asked for every numeral.
  for edit number in glass.numbers { number.max = 10.pow(number.digits.size) - 1 }
  expect refusal(glass) == "accepted"

  for fault in Fault.all {
    var spoiled = copy glass
    expected = spoil(edit rng, fault, edit spoiled.numbers[rng.below(3)], glass)
    expect refusal(spoiled) == expected
  }
}

test "of two digits with a fault, the one at the right is refused" {
  expect field_refusal(field("speed", 99, [straight(0, "abcdeg"), straight(1, "abcdef")]))
    == "speed[1] has a shape with segment g, and no wire for it"
}

test "a legend that can't be drawn is refused before any lookalike" {
  expect field_refusal(field("speed", 99, marked_digits("00"), legends: ["SO", "Mo"]))
    == `the legend "Mo" of speed needs digit 0 to have a shape for M`
}

test "a shared bit is refused before a field's own fault" {
  var glass = glass_of(field("speed", -1, straight_digits(2)))
  glass.icons.push(IconMap { name: "stand", word: 0, bit: 0 })
  expect refusal(glass) == "speed[0].a and stand are both wired to word 0 bit 0"
}

// Each segment as a message writes it, with its word and its bit.
fn written_segments(glass: Glass) -> List<(Text, Int, Int)> {
  var written = List<(Text, Int, Int)>()
  for number in glass.numbers {
    for index, digit in number.digits {
      for wire in digit.wires {
        written.push(("{number.name}[{index}].{wire.letter}", wire.word, wire.bit))
      }
    }
  }

  for icon in glass.icons {
    for index, each in model.parts(icon) {
      written.push((model.part_name(icon, index), each.word, each.bit))
    }
  }

  written
}

test "two fields that share a bit are never written alike, whatever their names" (seed: u64) {
  var rng = random.new(seed)
  glass = random_glass(edit rng, 2)
  for (name, word, bit) in written_segments(glass) {
    // That would be refused as a repeated name.
    if glass.icons.any(icon => icon.name == name) { continue }

    var spoiled = copy glass
    spoiled.icons.insert(rng.below(4), IconMap { name, word, bit })
    (both, place) = refusal(spoiled).cut_text(" are both wired to ")
    (first, second) = both.cut_text(" and ")
    expect place == "word {word} bit {bit}"
    expect second is some(other) and other != first
  }
}
