import segments { Glass, IconMap, NumberMap, Shapes, Value }
import ./helpers { field, gauge, listed, number_of, straight, straight_digits, two_and_a_half }

test "the disguises of one digit, worked by hand" {
  expect listed(number_of(field("n", 9, straight_digits(1)))) == [
    "with n[0].a dead, 7 reads as 1",
    "with n[0].b dead, 8 reads as 6",
    "with n[0].b dead, 9 reads as 5",
    "with n[0].e dead, 6 reads as 5",
    "with n[0].e dead, 8 reads as 9",
    "with n[0].f dead, 9 reads as 3",
    "with n[0].g dead, 8 reads as 0",
  ]
}

test "a value above the max is no disguise, but one with a leading zero is" {
  expect listed(number_of(field("n", 8, straight_digits(1))))
    .all(line => not line.ends_with("as 9"))
  lines = listed(number_of(field("n", 199, two_and_a_half())))
  expect lines.has("with n[1].g dead, 185 reads as 105")
  expect lines.has("with n[1].g dead, 85 reads as 5")
  expect listed(number_of(field("n", 199, two_and_a_half(), 2)))
    .has("with n[1].g dead, 85 reads as 5")
}

test "a hundreds digit on one wire can vanish" {
  hundreds = straight(0, "k", Shapes { numerals: ["", "k"], overflow: "" })
  disguises = number_of(field("n", 199, [hundreds, straight(1), straight(2)])).disguises()
  expect disguises.filter(each => each.dead.word == 0).map(each => (each.shown, each.seen))
    == List.filled_by(100, i => (Value.number(100 + i), Value.number(i)))
}

test "the overflow mark can pass for a number, and a number for the mark" {
  expect listed(number_of(field("n", 12, [gauge()]))).has("with n[0].l dead, overflow reads as 1")
  letter_e = Shapes { ..segments.seven_segment, overflow: "adefg" }
  expect listed(number_of(field("n", 9, [straight(0, shapes: letter_e)])))
    .has("with n[0].c dead, 6 reads as overflow")
}

test "a plan lists its numbers' disguises, and then its icons'" {
  gear = NumberMap { name: "gear", max: 7, digits: straight_digits(1) }
  stand = IconMap { name: "stand", word: 0, bit: 7 }
  plan = segments.plan(Glass { word_count: 1, word_bits: 8, numbers: [gear], icons: [stand] })
  expect plan.disguises().map(disguise => "{disguise}") == [
    "with gear[0].a dead, 7 reads as 1",
    "with gear[0].e dead, 6 reads as 5",
    "with stand dead, on reads as off",
  ]
}

test "a huge field with safe shapes is cleared without trying each value" {
  // Every numeral lights two segments, so one that loses a segment is no numeral.
  pairs = Shapes {
    numerals: ["ab", "ac", "ad", "ae", "bc", "bd", "be", "cd", "ce", "de"],
    overflow: "a",
  }

  digits = List.filled_by(21, word => straight(word, "abcde", pairs))
  expect number_of(field("n", Int.max_value(), digits, each(1, 21))).disguises().is_empty()
}

// Each digit has seven disguises for each setting of the others.
test "a four-digit trip meter has the count of disguises that arithmetic gives" {
  expect number_of(field("n", 9999, straight_digits(4))).disguises().size == 4 * 7 * 1000
}

test "a six-digit odometer has 4,200,000 disguises" {
  set_time_limit(120s)
  var count = 0
  number_of(field("odometer", 999_999, straight_digits(6))).each_disguise(_ => { count += 1 })
  expect count == 4_200_000
}
