import segments { DigitMap, Glass, Number, NumberMap, Shapes, Wire }
import ./helpers {
  field, field_refusal, gauge, number_of, straight, straight_digits, two_and_a_half,
}

// The seven-segment codes that any data sheet gives, with a as bit 0.
const codes: List<u32> = [0x3f, 0x06, 0x5b, 0x4f, 0x66, 0x6d, 0x7d, 0x07, 0x7f, 0x6f]
const dash: u32 = 0x40

fn image_of(number: Number, value: Int, word_count: Int) -> List<u32> {
  var image = List.filled(word_count, u32(0))
  _ = number.show(value, edit image)
  image
}

test "each numeral has its usual shape" {
  value = each(0..10)
  expect image_of(number_of(field("n", 9, straight_digits(1))), value, 1) == [codes[value]]
}

test "leading zeros are dark, apart from the last min_digits" {
  expect image_of(number_of(field("n", 999, straight_digits(3))), 0, 3) == [0, 0, codes[0]]
  expect image_of(number_of(field("n", 999, straight_digits(3))), 40, 3) == [0, codes[4], codes[0]]
  expect image_of(number_of(field("n", 999, straight_digits(3))), 205, 3)
    == [codes[2], codes[0], codes[5]]
  expect image_of(number_of(field("n", 999, straight_digits(3), 2)), 5, 3)
    == [0, codes[0], codes[5]]
}

test "a number that doesn't fit shows the overflow mark" {
  value = each(101, 199, 1000, 1100, Int.max_value(), -1, Int.min_value())
  expect image_of(number_of(field("n", 100, straight_digits(3))), value, 3) == [dash, dash, dash]
  expect image_of(number_of(field("n", 100, two_and_a_half())), value, 3) == [0, dash, dash]
  expect image_of(number_of(field("n", 100, two_and_a_half())), 100, 3)
    == [0b11, codes[0], codes[0]]
}

test "a gauge is one digit with a shape for each level" {
  level = each(0..=12)
  expect image_of(number_of(field("n", 12, [gauge()])), level, 1) == [u32((1 << level) - 1)]
  expect image_of(number_of(field("n", 12, [gauge()])), 13, 1) == [0x801]
}

test "a number may have more segments than one picture holds" {
  expect image_of(number_of(field("n", Int.max_value(), straight_digits(20))), Int.max_value(), 20)
    == [u32(0)] + "9223372036854775807".bytes.map(byte => codes[byte - '0'])
}

test "an update names only the words that changed" {
  speed = number_of(field("n", 199, two_and_a_half()))
  var image = [u32(0); 3]
  expect speed.show(47, edit image).list() == [1, 2]
  expect speed.show(47, edit image).is_empty()
  expect speed.show(48, edit image).list() == [2]
  expect speed.show(148, edit image).list() == [0]
  expect speed.show(200, edit image).list() == [0, 1, 2]
  expect speed.show(300, edit image).is_empty()
}

test "the union of two updates names a word that has changed back" {
  speed = number_of(field("speed", 99, straight_digits(2)))
  var image = [u32(0); 2]
  _ = speed.show(47, edit image)
  expect image == [0x66, 0x07]

  there = speed.show(48, edit image)
  back = speed.show(47, edit image)
  expect there.list() == [1] and back.list() == [1]
  expect there.union(back).list() == [1] and image == [0x66, 0x07]
}

test "every value reads back, and any other reads as overflow" {
  speed = number_of(field("n", 199, two_and_a_half(), each(1, 2)))
  for value in 0..=199 {
    expect speed.read(image_of(speed, value, 3)) == :number(value)
  }

  for value in [-1, 200] { expect speed.read(image_of(speed, value, 3)) == :overflow }
}

test "an image that no update makes is unreadable" {
  charge = number_of(field("n", 100, straight_digits(3)))
  expect charge.read([0, 0, 0]) == :unreadable
  expect charge.read([0, codes[0], codes[7]]) == :unreadable  // A leading zero.
  expect charge.read([codes[1], 0, codes[0]]) == :unreadable  // A gap.
  expect charge.read([0, codes[4], 0]) == :unreadable
  expect charge.read([codes[1], codes[0], codes[1]]) == :unreadable  // Above the max.
  expect charge.read([0, 0, 0b11]) == :unreadable
  expect charge.read([0, dash, dash]) == :unreadable
}

test "a field whose max is 0 shows just that, and has no disguises" {
  number = number_of(field("n", 0, straight_digits(1)))
  expect number.disguises().is_empty()
  expect image_of(number, 0, 1) == [0x3f] and number.read([0x3f]) == :number(0)
  expect image_of(number, 1, 1) == [0x40] and number.read([0x40]) == :overflow
  expect number.read([0x06]) == :unreadable
}

test "digits beyond the largest Int are unreadable" {
  long = number_of(field("n", Int.max_value(), straight_digits(19)))
  var image = image_of(long, Int.max_value(), 19)
  expect long.read(image) == :number(Int.max_value())
  image[18] = codes[8]
  expect long.read(image) == :unreadable
  expect long.read([codes[9]; 19]) == :unreadable
}

fn shaped(word: Int, numerals: List<Text>, overflow: Text = "g") -> DigitMap {
  straight(word, shapes: Shapes { numerals, overflow })
}

test "a field that can't show every number up to its max is refused" {
  expect field_refusal(field("n", -1, straight_digits(1))) == "n has a negative max"
  expect field_refusal(field("n", 100, straight_digits(2)))
    == "n[0] has no shape for 10, which it needs to reach the max"
  expect field_refusal(field("n", 200, two_and_a_half()))
    == "n[0] has no shape for 2, which it needs to reach the max"
  expect field_refusal(field("n", 9, [straight(0, "abcdeg")]))
    == "n[0] has a shape with segment f, and no wire for it"
  expect field_refusal(field("n", 9, [straight(0, "abcdefga")]))
    == "n[0] has two wires for segment a"
  for (count, min_digits) in [(0, 1), (0, 0), (2, 0), (2, 3)] {
    expect field_refusal(field("n", 0, straight_digits(count), min_digits))
      == "n needs a min_digits from 1 to its count of digits"
  }
}

test "a digit needs wires only for the numerals that it shows" {
  expect field_refusal(field("n", 399, [straight(0, "abcdeg"), straight(1), straight(2)]))
    == "accepted"
  expect field_refusal(field("n", 400, [straight(0, "abcdeg"), straight(1), straight(2)]))
    == "n[0] has a shape with segment f, and no wire for it"
}

test "shapes that couldn't be told apart are refused" {
  expect field_refusal(field("n", 2, [shaped(0, ["ab", "c", "ba"])]))
    == "n[0] has the same shape for 0 and 2"
  expect field_refusal(field("n", 19, [shaped(0, ["a", ""]), straight(1)]))
    == "n[0] lights nothing for 1"
  expect field_refusal(field("n", 1, [shaped(0, ["a", "b"], "")]))
    == "the overflow mark of n lights nothing"
  expect field_refusal(field("n", 1, [shaped(0, ["a", "b"], "b")]))
    == "the overflow mark of n looks like 1"
}

test "a digit has at most 64 segments" {
  count = each(64, 65)
  wires = List.filled_by(count, i => Wire(Char(u8('0' + i)), i / 32, i % 32))
  digit = DigitMap { wires, shapes: Shapes { numerals: ["0"], overflow: "o" } }
  glass = Glass {
    word_count: 3,
    word_bits: 32,
    numbers: [NumberMap { name: "n", max: 0, digits: [digit] }],
  }

  if count == 64 {
    expect image_of(segments.plan(glass).numbers[0], 1, 3) == [0, 0x8000_0000, 0]
  } else {
    expect segments.plan(glass) fails :bad_digit("n", 0, :too_many_segments)
  }
}

const built_in: Number = number_of(field("n", 199, two_and_a_half()))

test "a plan can be a constant, so that firmware needs no heap for it" {
  expect image_of(built_in, 147, 3) == [0b11, codes[4], codes[7]]
}
