// Compares the package with its plain version, mostly on random maps.
import random
import segments { LegendFault, NumberMap, Reading, Refusal, Shapes }
import ./generators {
  add_every_character, careless_digit, careless_legend, map_with_odd_zeros, noise, random_glass,
}
import ./helpers { field_refusal, listed, number_of, straight, straight_digits }
import ./model

fn differing_words(before: [u32], after: [u32]) -> List<Int> {
  List.filled_by(before.size, word => word).filter(word => before[word] != after[word])
}

fn random_value(edit rng: random.Rng, max: Int) -> Int {
  [0, max, max + 1, -1, rng.below(max + 1), rng.below(max + 1), rng.below(120)][rng.below(7)]
}

// The image starts as noise, so that a stray write shows whether it sets a bit or clears one.
test "updates match the plain version, and leave every other field reading the same" (seed: u64) {
  var rng = random.new(seed)
  glass = random_glass(edit rng, 12)
  plan = segments.plan(glass)
  var image = noise(edit rng, glass.word_count), expected = copy image
  var readings = plan.numbers.map(number => number.read(image))
  var lamps = glass.icons.map(icon => model.read_icon(icon, image))

  for _ in 0..40 {
    before = copy image
    i = rng.below(3)
    changed = if rng.below(4) == 0 {
      is_on = rng.below(2) == 0
      lamps[i] = is_on
      model.show_icon(glass.icons[i], is_on, edit expected)
      plan.icons[i].show(is_on, edit image)
    } else if rng.below(3) == 0 {
      legends = glass.numbers[i].legends
      index = rng.below(legends.size + 1)
      text = legends.get(index) else "1"
      readings[i] = if index < legends.size { :legend(index) } else { :overflow }
      model.show_legend(glass.numbers[i], text, edit expected)
      plan.numbers[i].show_legend(text, edit image)
    } else {
      value = random_value(edit rng, glass.numbers[i].max)
      readings[i] = if 0 <= value <= glass.numbers[i].max { :number(value) } else { :overflow }
      model.show(glass.numbers[i], value, edit expected)
      plan.numbers[i].show(value, edit image)
    }

    expect image == expected
    expect changed.list() == differing_words(before, image)
    expect plan.numbers.map(number => number.read(image)) == readings
    expect plan.icons.map(icon => icon.read(image)) == lamps
  }
}

test "a damaged image reads as the value that it looks like, or else as unreadable" (seed: u64) {
  var rng = random.new(seed)
  glass = random_glass(edit rng, 3)
  map = glass.numbers[0]
  number = segments.plan(glass).numbers[0]
  looks = model.valid_looks(map)

  var image = noise(edit rng, glass.word_count)
  for _ in 0..200 {
    model.show(map, random_value(edit rng, map.max), edit image)
    if rng.below(3) == 0 and rng.choice(map.legends) is some(text) {
      model.show_legend(map, text, edit image)
    }

    wires = map.digits[rng.below(map.digits.size)].wires
    is_wiped = rng.below(4) == 0
    for wire in wires {
      if is_wiped or rng.below(3) == 0 {
        model.set_bit(edit image, wire.word, wire.bit, not is_wiped and rng.below(2) == 0)
      }
    }

    expect number.read(image) == (looks.get(model.look(map, image)) else Reading.unreadable)
  }
}

test "moving any segment onto the bit of an icon gets the map refused" (seed: u64) {
  var rng = random.new(seed)
  var glass = random_glass(edit rng, 4)
  parts = model.parts(glass.icons[rng.below(3)])
  other = parts[rng.below(parts.size)]
  edit digits = glass.numbers[rng.below(3)].digits
  edit wires = digits[rng.below(digits.size)].wires
  edit wire = wires[rng.below(wires.size)]
  (wire.word, wire.bit) = (other.word, other.bit)
  expect segments.plan(glass) fails :shared_bit(_, _)
}

test "the list is what killing each segment under each value finds" (seed: u64) {
  var rng = random.new(seed)
  glass = random_glass(edit rng, 3)
  expect listed(segments.plan(glass).numbers[0]) == model.disguises(glass.numbers[0])
}

test "a plan lists and visits every field's disguises, in the map's order" (seed: u64) {
  var rng = random.new(seed)
  glass = random_glass(edit rng, 2)
  plan = segments.plan(glass)
  expect plan.disguises().map(disguise => "{disguise}")
    == glass.numbers.flat_map(model.disguises) + glass.icons.flat_map(model.icon_disguises)

  var visited = List<segments.Disguise>()
  plan.each_disguise(disguise => visited.push(disguise))
  expect visited == plan.disguises()
}

// With four digits, two of them have whole runs of ten to skip. The maxes end a run early, late or
// exactly, and one is too small to need the leftmost digit.
test "a four-digit field's list is what the plain version finds" {
  max = each(999, 1000, 1087, 1888, 9999)
  map = NumberMap { name: "n", max, digits: straight_digits(4), min_digits: each(1, 3) }
  expect listed(number_of(map)) == model.disguises(map)
}

test "careless shapes are refused, or else read back and have the right disguises" (seed: u64) {
  var rng = random.new(seed)
  for _ in 0..10 {
    count = 1 + rng.below(3)
    digits = List.filled_by(count, word => careless_digit(edit rng, word))
    max = rng.below(min(10.pow(count), 250))
    map = NumberMap { name: "n", max, digits, min_digits: 1 + rng.below(count) }
    number = number_of(map) catch refusal {
      expect refusal is :bad_digit(_, _, :lookalikes(_, _) | :dark_numeral(_))
        | :dark_overflow(_)
        | :overflow_looks_like(_, _)
      continue
    }

    var image = [u32(0); 3]
    for value in 0..=max + 1 {
      _ = number.show(value, edit image)
      expect number.read(image) == if value <= max { :number(value) } else { :overflow }
    }

    expect listed(number) == model.disguises(map)
  }
}

test "with odd zeros and marks, the list is still what the plain version finds" (seed: u64) {
  var rng = random.new(seed), accepted = 0
  while accepted < 5 {
    map = map_with_odd_zeros(edit rng)
    number = number_of(map) catch _ { continue }
    expect listed(number) == model.disguises(map)
    accepted += 1
  }
}

// A digit that lights its leading zero may use the dark for a numeral. So the dark digits at the
// left of a damaged field may have been part of the number, and now pass for missing zeros.
test "with dark numerals, the list is still what the plain version finds" (seed: u64) {
  var rng = random.new(seed)
  count = 2 + rng.below(3)
  min_digits = 2 + rng.below(count - 1)
  digits = List.filled_by(count, word => {
    var numerals: List<Text> = ["a", "b", "c", "d", "ab", "ac", "ad", "bc", "abc", "abd"]
    rng.shuffle(edit numerals)
    if word >= count - min_digits and rng.below(4) > 0 { numerals[rng.below(4)] = "" }
    straight(word, "abcd", Shapes { numerals, overflow: "abcd" })
  })

  map = NumberMap { name: "n", max: rng.below(min(10.pow(count), 1500)), digits, min_digits }
  expect listed(number_of(map)) == model.disguises(map)
}

test "careless legends are refused as lookalikes, or else have the right disguises" (seed: u64) {
  var rng = random.new(seed), map = map_with_odd_zeros(edit rng)
  while field_refusal(map) != "accepted" { map = map_with_odd_zeros(edit rng) }
  add_every_character(edit map)

  var image = [u32(0); 4]
  for _ in 0..16 {
    passing = model.passing_looks(map)
    text = careless_legend(edit rng, map, passing.keys())
    var longer = copy map
    longer.legends.push(text)
    model.show_legend(longer, text, edit image)
    twin = passing.get(model.look(map, image)) else {
      map = longer
      continue
    }

    fault: LegendFault = match twin {
      :number(n) => :looks_like_number(n)
      :legend(index) => :looks_like_legend(map.legends[index])
      else => :looks_like_overflow
    }

    expect number_of(longer) fails e and e == Refusal.bad_legend("n", text, fault)
  }

  expect listed(number_of(map)) == model.disguises(map)
}
