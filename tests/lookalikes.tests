// A map is refused if a rider would take its overflow mark or a legend for another value. A number
// counts with any count of leading zeros.
import random
import segments { NumberMap, Refusal, Shapes }
import ./generators { map_with_odd_zeros }
import ./helpers {
  field, field_refusal, listed, marked_digits, number_of, straight, straight_digits,
}
import ./model

test "a mark that looks like a number is refused, with any count of leading zeros" {
  (mark, number) = each((" 0", 0), ("00", 0), ("08", 8))
  expect field_refusal(field("speed", 99, marked_digits(mark), each(1, 2)))
    == "the overflow mark of speed looks like {number}"
}

test "a mark may end in a dark digit" {
  number = number_of(field("speed", 99, marked_digits("1 "), each(1, 2)))
  var image = [u32(0); 2]
  _ = number.show(100, edit image)
  expect image == [0x06, 0x00] and number.read(image) == :overflow
}

test "an odd mark is refused just when it's dark, or a rider takes it for a number" (seed: u64) {
  var rng = random.new(seed), image = [u32(0); 4]
  for _ in 0..20 {
    map = map_with_odd_zeros(edit rng)
    var refusal: Refusal? = none
    _ = number_of(map) catch e { refusal = e }
    if refusal is some(:bad_digit(_, _, _)) { continue }

    model.show(map, map.max + 1, edit image)
    mark = model.look(map, image)
    if not mark.has(true) {
      expect refusal == Refusal.dark_overflow("n")
    } else if model.number_looks(map).get(mark) is some(:number(n)) {
      expect refusal == Refusal.overflow_looks_like("n", n)
    } else {
      expect refusal is none
    }
  }
}

test "a legend that looks like another of the field's values is refused" {
  digits = straight_digits(2)
  expect field_refusal(field("speed", 99, digits, legends: ["SO"]))
    == `the legend "SO" of speed looks like 50`
  expect field_refusal(field("speed", 99, digits, legends: ["O5"]))
    == `the legend "O5" of speed looks like 5`
  expect field_refusal(field("speed", 99, digits, legends: ["--"]))
    == `the legend "--" of speed looks like the overflow mark`
  expect field_refusal(field("speed", 99, digits, legends: ["HI", "H1"]))
    == `the legend "H1" of speed looks like the legend "HI"`
  expect field_refusal(field("speed", 99, digits, legends: ["Lo", "Lo"]))
    == `the legend "Lo" of speed looks like the legend "Lo"`
  expect field_refusal(field("speed", 99, digits, legends: ["", "E", " "]))
    == `the legend " " of speed looks like the legend ""`
}

test "a legend may have a gap, or look like a number above the max" {
  expect field_refusal(field("speed", 45, straight_digits(2), legends: ["SO"])) == "accepted"
  expect field_refusal(field("speed", 45, straight_digits(2), legends: ["46", "5 ", "0 "]))
    == "accepted"
}

// It draws 5 as "005".
fn trip(legends: List<Text>, max: Int = 999) -> NumberMap {
  field("trip", max, straight_digits(3), min_digits: 3, legends: legends)
}

test "a legend that looks like a number with too few zeros is refused" {
  expect field_refusal(trip(["SO"])) == `the legend "SO" of trip looks like 50`
  expect field_refusal(trip(["S"])) == `the legend "S" of trip looks like 5`
  expect field_refusal(trip(["O5"])) == `the legend "O5" of trip looks like 5`
}

test "a legend may be dark, end in dark digits, or look like a number above the max" {
  expect listed(number_of(trip(["Lo", "", "S  "]))).size == 2100
  expect field_refusal(trip(["SO"], max: 45)) == "accepted"
}

test "if the mark and a legend both look like a number, the mark is refused" {
  expect field_refusal(field("speed", 99, marked_digits("00"), legends: ["OO"]))
    == "the overflow mark of speed looks like 0"
}

test "legends are checked without trying each number" {
  max = 999_999_999_999_999_999
  expect field_refusal(field("speed", max, straight_digits(18), legends: ["Err"])) == "accepted"
  expect field_refusal(field("speed", max, straight_digits(18), legends: ["SOS"]))
    == `the legend "SOS" of speed looks like 505`
}

test "a dark legend is refused on a gauge whose 0 is dark" {
  gauge = straight(0, shapes: Shapes { numerals: ["", "a", "ab", "abc"], overflow: "ac" })
  expect field_refusal(field("speed", 3, [gauge], legends: [""]))
    == `the legend "" of speed looks like 0`
}
