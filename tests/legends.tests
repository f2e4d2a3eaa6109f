import segments { DigitMap, Number, Shapes, seven_segment }
import ./helpers { field, marked_digits, number_of, straight, straight_digits, two_and_a_half }

// As a constant, it needs no heap.
const trip: Number =
  number_of(field("trip", 999, straight_digits(3), legends: ["Err", "Lo", "P  ", ""]))

fn image_of(number: Number, text: Str) -> List<u32> {
  var image = List.filled(number.min_image_size, u32(0))
  _ = number.show_legend(text, edit image)
  image
}

fn legend_in(number: Number, image: [u32]) -> Text? {
  if number.read(image) is :legend(index) { number.legends[index] } else { none }
}

fn refusal(max: Int, digits: List<DigitMap>, legends: List<Text>) -> Text {
  _ = number_of(field("speed", max, digits, legends: legends)) catch e { return "{e}" }
  "accepted"
}

test "a legend replaces all that the field showed, names just the changed words, and reads back" {
  steps: List<(Text, List<u32>, List<Int>)> = [
    ("Err", [0x79, 0x50, 0x50], [0, 1, 2]),
    ("Lo", [0x00, 0x38, 0x5c], [0, 1, 2]),
    ("Lo", [0x00, 0x38, 0x5c], []),
    ("P  ", [0x73, 0x00, 0x00], [0, 1, 2]),
    ("", [0x00, 0x00, 0x00], [0]),
  ]

  var image = [u32(0); 3]
  expect legend_in(trip, image) == ""
  expect trip.show(47, edit image).list() == [1, 2]
  expect image == [0x00, 0x66, 0x07] and trip.read(image) == :number(47)
  for (text, words, changed) in steps {
    expect trip.show_legend(text, edit image).list() == changed
    expect image == words and legend_in(trip, image) == text
  }

  expect trip.show(5, edit image).list() == [2]
  expect image == [0x00, 0x00, 0x6d] and trip.read(image) == :number(5)
}

test "a text that the field doesn't list shows the overflow mark" {
  var image = [u32(0); 3]
  _ = trip.show(47, edit image)
  expect trip.show_legend(each("ECO", "lo", " Lo", "47", "P", " "), edit image).list() == [0, 1, 2]
  expect image == [0x40, 0x40, 0x40]
  expect trip.read(image) == :overflow
}

test "a field reads as a legend only if it looks just like one that it lists" {
  expect trip.read([0x79, 0x50, 0x40]) == :unreadable
  expect trip.read([0x79, 0x50, 0x51]) == :unreadable
  expect number_of(field("trip", 999, straight_digits(3), legends: ["Err"])).read([0, 0, 0])
    == :unreadable

  // These bits aren't the field's.
  expect trip.read([0xf9, 0x150, 0x50, 0xff]) == :legend(0)
}

test "each of the usual characters has the code that a data sheet gives" {
  codes: List<u32> = [
    0x77, 0x7c, 0x39, 0x58, 0x5e, 0x79, 0x71, 0x76, 0x74, 0x06, 0x38, 0x54, 0x3f, 0x5c, 0x73, 0x50,
    0x6d, 0x78, 0x3e, 0x1c, 0x40,
  ]

  expect seven_segment.characters.size == codes.size and segments.half_digit.characters.is_empty()
  for at, character in "AbCcdEFHhILnOoPrStUu-".char_list() {
    text = "{character} "
    expect image_of(number_of(field("n", 99, straight_digits(2), legends: [text])), text)
      == [codes[at], 0]
  }
}

test "a digit can be given characters, but not another shape for a space or a numeral" {
  characters = Map<Char, Text>.of_pairs([('°', "abfg"), (' ', "d"), ('7', "d"), ('٣', "a")])
  digits = List.filled_by(4, word => straight(word, shapes: Shapes { ..seven_segment, characters }))
  expect image_of(number_of(field("n", 9, digits, legends: ["7 °٣"])), "7 °٣")
    == [0x07, 0x00, 0x63, 0x01]
}

test "a legend may span several pictures" {
  text = "E" + " ".repeat(17) + "Lo"
  long = number_of(field("n", 9, straight_digits(20), legends: ["Lo", text]))
  var image = image_of(long, text)
  expect image == [u32(0x79)] + List.filled(17, u32(0)) + [u32(0x38), 0x5c]
  expect long.read(image) == :legend(1)
  image[each(0, 5, 19)] ^= 1
  expect long.read(image) == :unreadable
}

test "a legend that's too long is refused, even if it starts with a space" {
  text = each("Err", " Lo")
  expect refusal(99, straight_digits(2), ["Lo", text])
    == "the legend \"{text}\" of speed has more characters than the field has digits"
}

test "a legend is refused if a digit lacks a shape for its character" {
  expect refusal(99, straight_digits(2), ["Mo"])
    == `the legend "Mo" of speed needs digit 0 to have a shape for M`
  expect refusal(99, straight_digits(2), ["e"])
    == `the legend "e" of speed needs digit 1 to have a shape for e`
  expect refusal(100, two_and_a_half(), ["Lo", ""]) == "accepted"
  expect refusal(100, two_and_a_half(), ["Err"])
    == `the legend "Err" of speed needs digit 0 to have a shape for E`
  expect refusal(100, two_and_a_half(), ["2Lo"])
    == `the legend "2Lo" of speed needs digit 0 to have a shape for 2`
}

test "other shapes have the usual characters only if they borrow them" {
  own = Shapes { numerals: seven_segment.numerals, overflow: "d" }
  borrowed = Shapes { ..own, characters: seven_segment.characters }
  expect refusal(9, [straight(0, shapes: own)], ["E"])
    == `the legend "E" of speed needs digit 0 to have a shape for E`
  expect refusal(9, [straight(0, shapes: borrowed)], ["E"]) == "accepted"
}

test "a digit needs wires only for the characters that it's asked for" {
  digits = [straight(0, "abcdeg"), straight(1)]
  expect refusal(39, digits, ["oF", "E"]) == "accepted"
  expect refusal(39, digits, ["Lo"])
    == `the legend "Lo" of speed needs digit 0 to have a wire for segment f of L`
}

test "a legend that looks like another of the field's values is refused" {
  digits = straight_digits(2)
  expect refusal(99, digits, ["SO"]) == `the legend "SO" of speed looks like 50`
  expect refusal(99, digits, ["O5"]) == `the legend "O5" of speed looks like 5`
  expect refusal(99, digits, ["--"]) == `the legend "--" of speed looks like the overflow mark`
  expect refusal(99, digits, ["HI", "H1"]) == `the legend "H1" of speed looks like the legend "HI"`
  expect refusal(99, digits, ["Lo", "Lo"]) == `the legend "Lo" of speed looks like the legend "Lo"`
  expect refusal(99, digits, ["", "E", " "]) == `the legend " " of speed looks like the legend ""`
}

test "a legend may have a gap, or look like a number above the max" {
  expect refusal(45, straight_digits(2), ["SO"]) == "accepted"
  expect refusal(45, straight_digits(2), ["46", "5 ", "0 "]) == "accepted"
}

test "if the mark and a legend both look like a number, the mark is refused" {
  expect refusal(99, marked_digits("00"), ["OO"]) == "the overflow mark of speed looks like 0"
}

test "legends are checked without trying each number" {
  max = 999_999_999_999_999_999
  expect refusal(max, straight_digits(18), ["Err"]) == "accepted"
  expect refusal(max, straight_digits(18), ["SOS"]) == `the legend "SOS" of speed looks like 505`
}

test "a dark legend is refused on a gauge whose 0 is dark" {
  gauge = straight(0, shapes: Shapes { numerals: ["", "a", "ab", "abc"], overflow: "ac" })
  expect refusal(3, [gauge], [""]) == `the legend "" of speed looks like 0`
}
