import random
import segments { Glass, IconMap, LegendFault, NumberMap, Refusal, Shapes, Value }
import ./generators {
  add_every_character, careless_digit, careless_legend, map_with_odd_zeros, random_glass,
}
import ./helpers {
  field, field_refusal, gauge, listed, number_of, straight, straight_digits, two_and_a_half,
}
import ./model

test "the disguises of one digit, worked by hand" {
  expect listed(number_of(field("n", 9, straight_digits(1)))) == [
    "with n[0].a dead, 7 reads as 1",
    "with n[0].b dead, 8 reads as 6",
    "with n[0].b dead, 9 reads as 5",
    "with n[0].e dead, 6 reads as 5",
    "with n[0].e dead, 8 reads as 9",
    "with n[0].f dead, 9 reads as 3",
    "with n[0].g dead, 8 reads as 0",
  ]
}

test "a value above the max is no disguise, but one with a leading zero is" {
  expect listed(number_of(field("n", 8, straight_digits(1))))
    .all(line => not line.ends_with("as 9"))
  lines = listed(number_of(field("n", 199, two_and_a_half())))
  expect lines.has("with n[1].g dead, 185 reads as 105")
  expect lines.has("with n[1].g dead, 85 reads as 5")
  expect listed(number_of(field("n", 199, two_and_a_half(), 2)))
    .has("with n[1].g dead, 85 reads as 5")
}

test "a hundreds digit on one wire can vanish" {
  hundreds = straight(0, "k", Shapes { numerals: ["", "k"], overflow: "" })
  disguises = number_of(field("n", 199, [hundreds, straight(1), straight(2)])).disguises()
  expect disguises.filter(each => each.dead.word == 0).map(each => (each.shown, each.seen))
    == List.filled_by(100, i => (Value.number(100 + i), Value.number(i)))
}

test "the overflow mark can pass for a number, and a number for the mark" {
  expect listed(number_of(field("n", 12, [gauge()]))).has("with n[0].l dead, overflow reads as 1")
  letter_e = Shapes { ..segments.seven_segment, overflow: "adefg" }
  expect listed(number_of(field("n", 9, [straight(0, shapes: letter_e)])))
    .has("with n[0].c dead, 6 reads as overflow")
}

test "a plan lists its numbers' disguises, and then its icons'" {
  gear = NumberMap { name: "gear", max: 7, digits: straight_digits(1) }
  stand = IconMap { name: "stand", word: 0, bit: 7 }
  plan = segments.plan(Glass { word_count: 1, word_bits: 8, numbers: [gear], icons: [stand] })
  expect plan.disguises().map(disguise => "{disguise}") == [
    "with gear[0].a dead, 7 reads as 1",
    "with gear[0].e dead, 6 reads as 5",
    "with stand dead, on reads as off",
  ]
}

test "a huge field with safe shapes is cleared without trying each value" {
  // Every numeral lights two segments, so one that loses a segment is no numeral.
  pairs = Shapes {
    numerals: ["ab", "ac", "ad", "ae", "bc", "bd", "be", "cd", "ce", "de"],
    overflow: "a",
  }

  digits = List.filled_by(21, word => straight(word, "abcde", pairs))
  expect number_of(field("n", Int.max_value(), digits, each(1, 21))).disguises().is_empty()
}

// Each digit has seven disguises for each setting of the others.
test "a four-digit trip meter has the count of disguises that arithmetic gives" {
  expect number_of(field("n", 9999, straight_digits(4))).disguises().size == 4 * 7 * 1000
}

data Stopped { at: Text }

test "a visit stops at its first failure" {
  expect number_of(field("n", Int.max_value(), straight_digits(19)))
    .each_disguise(disguise => { fail Stopped { at: "{disguise}" } }) fails Stopped {
      at: "with n[0].a dead, 7000000000000000000 reads as 1000000000000000000",
    }
}

test "whichever disguise a visit fails at, it's the last, and its failure is passed on" {
  shapes = Shapes { numerals: ["a", "ac", "abc"], overflow: "ab" }
  number = number_of(field("n", 2, [straight(0, "abc", shapes)]))
  lines: List<Text> = [
    "with n[0].b dead, 2 reads as 1",
    "with n[0].b dead, overflow reads as 0",
    "with n[0].c dead, 1 reads as 0",
    "with n[0].c dead, 2 reads as overflow",
  ]

  last = each(0..4)
  var visited = List<Text>()
  expect number.each_disguise(disguise => {
    visited.push("{disguise}")
    if visited.size > last { fail Stopped { at: "{disguise}" } }
  }) fails Stopped { .. }

  expect visited == lines[..last + 1]
}

test "the list is what killing each segment under each value finds" (seed: u64) {
  var rng = random.new(seed)
  glass = random_glass(edit rng, 3)
  expect listed(segments.plan(glass).numbers[0]) == model.disguises(glass.numbers[0])
}

test "a plan lists and visits every field's disguises, in the map's order" (seed: u64) {
  var rng = random.new(seed)
  glass = random_glass(edit rng, 2)
  plan = segments.plan(glass)
  expect plan.disguises().map(disguise => "{disguise}")
    == glass.numbers.flat_map(model.disguises) + glass.icons.flat_map(model.icon_disguises)

  var visited = List<segments.Disguise>()
  plan.each_disguise(disguise => visited.push(disguise))
  expect visited == plan.disguises()
}

// With four digits, two of them have whole runs of ten to skip. The maxes end a run early, late or
// exactly, and one is too small to need the leftmost digit.
test "a four-digit field's list is what the plain version finds" {
  max = each(999, 1000, 1087, 1888, 9999)
  map = NumberMap { name: "n", max, digits: straight_digits(4), min_digits: each(1, 3) }
  expect listed(number_of(map)) == model.disguises(map)
}

test "careless shapes are refused, or else read back and have the right disguises" (seed: u64) {
  var rng = random.new(seed)
  for _ in 0..10 {
    count = 1 + rng.below(3)
    digits = List.filled_by(count, word => careless_digit(edit rng, word))
    max = rng.below(min(10.pow(count), 250))
    map = NumberMap { name: "n", max, digits, min_digits: 1 + rng.below(count) }
    number = number_of(map) catch refusal {
      expect refusal is :bad_digit(_, _, :lookalikes(_, _) | :dark_numeral(_))
        | :dark_overflow(_)
        | :overflow_looks_like(_, _)
      continue
    }

    var image = [u32(0); 3]
    for value in 0..=max + 1 {
      _ = number.show(value, edit image)
      expect number.read(image) == if value <= max { :number(value) } else { :overflow }
    }

    expect listed(number) == model.disguises(map)
  }
}

test "with odd zeros and marks, the list is still what the plain version finds" (seed: u64) {
  var rng = random.new(seed), accepted = 0
  while accepted < 5 {
    map = map_with_odd_zeros(edit rng)
    number = number_of(map) catch _ { continue }
    expect listed(number) == model.disguises(map)
    accepted += 1
  }
}

// A digit that lights its leading zero may use the dark for a numeral. So the dark digits at the
// left of a damaged field may have been part of the number, and now pass for missing zeros.
test "with dark numerals, the list is still what the plain version finds" (seed: u64) {
  var rng = random.new(seed)
  count = 2 + rng.below(3)
  min_digits = 2 + rng.below(count - 1)
  digits = List.filled_by(count, word => {
    var numerals: List<Text> = ["a", "b", "c", "d", "ab", "ac", "ad", "bc", "abc", "abd"]
    rng.shuffle(edit numerals)
    if word >= count - min_digits and rng.below(4) > 0 { numerals[rng.below(4)] = "" }
    straight(word, "abcd", Shapes { numerals, overflow: "abcd" })
  })

  map = NumberMap { name: "n", max: rng.below(min(10.pow(count), 1500)), digits, min_digits }
  expect listed(number_of(map)) == model.disguises(map)
}

test "an odd mark is refused just when it's dark, or a rider takes it for a number" (seed: u64) {
  var rng = random.new(seed), image = [u32(0); 4]
  for _ in 0..20 {
    map = map_with_odd_zeros(edit rng)
    var refusal: Refusal? = none
    _ = number_of(map) catch e { refusal = e }
    if refusal is some(:bad_digit(_, _, _)) { continue }

    model.show(map, map.max + 1, edit image)
    mark = model.look(map, image)
    if not mark.has(true) {
      expect refusal == Refusal.dark_overflow("n")
    } else if model.number_looks(map).get(mark) is some(:number(n)) {
      expect refusal == Refusal.overflow_looks_like("n", n)
    } else {
      expect refusal is none
    }
  }
}

test "careless legends are refused as lookalikes, or else have the right disguises" (seed: u64) {
  var rng = random.new(seed), map = map_with_odd_zeros(edit rng)
  while field_refusal(map) != "accepted" { map = map_with_odd_zeros(edit rng) }
  add_every_character(edit map)

  var image = [u32(0); 4]
  for _ in 0..16 {
    passing = model.passing_looks(map)
    text = careless_legend(edit rng, map, passing.keys())
    var longer = copy map
    longer.legends.push(text)
    model.show_legend(longer, text, edit image)
    twin = passing.get(model.look(map, image)) else {
      map = longer
      continue
    }

    fault: LegendFault = match twin {
      :number(n) => :looks_like_number(n)
      :legend(index) => :looks_like_legend(map.legends[index])
      else => :looks_like_overflow
    }

    expect number_of(longer) fails e and e == Refusal.bad_legend("n", text, fault)
  }

  expect listed(number_of(map)) == model.disguises(map)
}
