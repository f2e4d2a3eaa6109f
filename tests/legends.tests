import segments { Number, Shapes, seven_segment }
import ./helpers {
  field, field_refusal, listed, number_of, straight, straight_digits, two_and_a_half,
}

// As a constant, it needs no heap.
const trip: Number =
  number_of(field("trip", 999, straight_digits(3), legends: ["Err", "Lo", "P  ", ""]))

fn image_of(number: Number, text: Str) -> List<u32> {
  var image = List.filled(number.min_image_size, u32(0))
  _ = number.show_legend(text, edit image)
  image
}

fn legend_in(number: Number, image: [u32]) -> Text? {
  if number.read(image) is :legend(index) { number.legends[index] } else { none }
}

test "a legend replaces all that the field showed, names just the changed words, and reads back" {
  steps: List<(Text, List<u32>, List<Int>)> = [
    ("Err", [0x79, 0x50, 0x50], [0, 1, 2]),
    ("Lo", [0x00, 0x38, 0x5c], [0, 1, 2]),
    ("Lo", [0x00, 0x38, 0x5c], []),
    ("P  ", [0x73, 0x00, 0x00], [0, 1, 2]),
    ("", [0x00, 0x00, 0x00], [0]),
  ]

  var image = [u32(0); 3]
  expect legend_in(trip, image) == ""
  expect trip.show(47, edit image).list() == [1, 2]
  expect image == [0x00, 0x66, 0x07] and trip.read(image) == :number(47)
  for (text, words, changed) in steps {
    expect trip.show_legend(text, edit image).list() == changed
    expect image == words and legend_in(trip, image) == text
  }

  expect trip.show(5, edit image).list() == [2]
  expect image == [0x00, 0x00, 0x6d] and trip.read(image) == :number(5)
}

test "a text that the field doesn't list shows the overflow mark" {
  var image = [u32(0); 3]
  _ = trip.show(47, edit image)
  expect trip.show_legend(each("ECO", "lo", " Lo", "47", "P", " "), edit image).list() == [0, 1, 2]
  expect image == [0x40, 0x40, 0x40]
  expect trip.read(image) == :overflow
}

test "a field reads as a legend only if it looks just like one that it lists" {
  expect trip.read([0x79, 0x50, 0x40]) == :unreadable
  expect trip.read([0x79, 0x50, 0x51]) == :unreadable
  expect number_of(field("trip", 999, straight_digits(3), legends: ["Err"])).read([0, 0, 0])
    == :unreadable

  // These bits aren't the field's.
  expect trip.read([0xf9, 0x150, 0x50, 0xff]) == :legend(0)
}

test "each of the usual characters has the code that a data sheet gives" {
  codes: List<u32> = [
    0x77, 0x7c, 0x39, 0x58, 0x5e, 0x79, 0x71, 0x76, 0x74, 0x06, 0x38, 0x54, 0x3f, 0x5c, 0x73, 0x50,
    0x6d, 0x78, 0x3e, 0x1c, 0x40,
  ]

  expect seven_segment.characters.size == codes.size and segments.half_digit.characters.is_empty()
  for at, character in "AbCcdEFHhILnOoPrStUu-".char_list() {
    text = "{character} "
    expect image_of(number_of(field("n", 99, straight_digits(2), legends: [text])), text)
      == [codes[at], 0]
  }
}

test "a digit can be given characters, but not another shape for a space or a numeral" {
  characters = Map<Char, Text>.of_pairs([('°', "abfg"), (' ', "d"), ('7', "d"), ('٣', "a")])
  digits = List.filled_by(4, word => straight(word, shapes: Shapes { ..seven_segment, characters }))
  expect image_of(number_of(field("n", 9, digits, legends: ["7 °٣"])), "7 °٣")
    == [0x07, 0x00, 0x63, 0x01]
}

test "a legend may span several pictures" {
  text = "E" + " ".repeat(17) + "Lo"
  long = number_of(field("n", 9, straight_digits(20), legends: ["Lo", text]))
  var image = image_of(long, text)
  expect image == [u32(0x79)] + List.filled(17, u32(0)) + [u32(0x38), 0x5c]
  expect long.read(image) == :legend(1)
  image[each(0, 5, 19)] ^= 1
  expect long.read(image) == :unreadable
}

test "the overflow mark spans several pictures too, and a legend replaces all of it" {
  long = number_of(field("n", 9, straight_digits(10), legends: ["E        1", "F        1"]))
  words = List.filled_by(10, word => word)
  var image = [u32(0); 10]
  expect long.show(10, edit image).list() == words
  expect image == [0x40; 10] and long.read(image) == :overflow
  for word in [0, 9] {
    var damaged = copy image
    damaged[word] = 0
    expect long.read(damaged) == :unreadable
  }

  expect long.show_legend("E        1", edit image).list() == words
  expect image == [0x79, 0, 0, 0, 0, 0, 0, 0, 0, 0x06] and long.read(image) == :legend(0)
  expect long.show_legend("F        1", edit image).list() == [0] and image[0] == 0x71
  expect long.show(1, edit image).list() == [0] and image[0] == 0x00

  expect listed(long).size == 8
  expect listed(long).first() == `with n[0].d dead, "E        1" reads as "F        1"`
}

test "a legend that's too long is refused, even if it starts with a space" {
  text = each("Err", " Lo")
  expect field_refusal(field("speed", 99, straight_digits(2), legends: ["Lo", text]))
    == "the legend \"{text}\" of speed has more characters than the field has digits"
}

test "a legend is refused if a digit lacks a shape for its character" {
  expect field_refusal(field("speed", 99, straight_digits(2), legends: ["Mo"]))
    == `the legend "Mo" of speed needs digit 0 to have a shape for M`
  expect field_refusal(field("speed", 99, straight_digits(2), legends: ["e"]))
    == `the legend "e" of speed needs digit 1 to have a shape for e`
  expect field_refusal(field("speed", 100, two_and_a_half(), legends: ["Lo", ""])) == "accepted"
  expect field_refusal(field("speed", 100, two_and_a_half(), legends: ["Err"]))
    == `the legend "Err" of speed needs digit 0 to have a shape for E`
  expect field_refusal(field("speed", 100, two_and_a_half(), legends: ["2Lo"]))
    == `the legend "2Lo" of speed needs digit 0 to have a shape for 2`
}

test "other shapes have the usual characters only if they borrow them" {
  own = Shapes { numerals: seven_segment.numerals, overflow: "d" }
  borrowed = Shapes { ..own, characters: seven_segment.characters }
  expect field_refusal(field("speed", 9, [straight(0, shapes: own)], legends: ["E"]))
    == `the legend "E" of speed needs digit 0 to have a shape for E`
  expect field_refusal(field("speed", 9, [straight(0, shapes: borrowed)], legends: ["E"]))
    == "accepted"
}

test "a digit needs wires only for the characters that it's asked for" {
  digits = [straight(0, "abcdeg"), straight(1)]
  expect field_refusal(field("speed", 39, digits, legends: ["oF", "E"])) == "accepted"
  expect field_refusal(field("speed", 39, digits, legends: ["Lo"]))
    == `the legend "Lo" of speed needs digit 0 to have a wire for segment f of L`
}
