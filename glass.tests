import ./tests/helpers { refusal }

fn glass_with(speed: List<List<Wire>>, icons: List<IconMap>) -> Glass {
  digits = speed.map(wires => DigitMap { wires })
  Glass {
    word_count: 2,
    word_bits: 8,
    numbers: [NumberMap { name: "speed", max: 9, digits }],
    icons,
  }
}

fn lamp(word: Int, bit: Int) -> IconMap { IconMap { name: "lamp", word, bit } }

test "segments may share a word, or a position in different words" {
  expect glass_with([[Wire('a', 0, 0), Wire('b', 0, 7)]], [lamp(1, 7)]).check_wiring() succeeds
}

test "two segments on one bit are refused, wherever they are" {
  expect refusal(glass_with([[Wire('a', 1, 3), Wire('b', 1, 3)]], []))
    == "speed[0].a and speed[0].b are both wired to word 1 bit 3"
  expect refusal(glass_with([[Wire('a', 1, 3)], [Wire('a', 1, 3)]], []))
    == "speed[0].a and speed[1].a are both wired to word 1 bit 3"
  expect refusal(glass_with([[Wire('g', 0, 0)]], [lamp(0, 0)]))
    == "speed[0].g and lamp are both wired to word 0 bit 0"
  expect refusal(glass_with([], [lamp(0, 5), IconMap { name: "beam", word: 0, bit: 5 }]))
    == "lamp and beam are both wired to word 0 bit 5"
}

test "segments that are written alike get their fields' names only if those differ" {
  expect refusal(glass_with([[Wire('a', 0, 0)]], [IconMap { name: "speed[0].a", word: 0, bit: 0 }]))
    == `speed[0].a of the field "speed" and speed[0].a of the field "speed[0].a" are both wired to word 0 bit 0`
  expect refusal(glass_with([[Wire('a', 0, 0), Wire('a', 0, 0)]], []))
    == "speed[0].a and speed[0].a are both wired to word 0 bit 0"
}

test "a bit that the memory doesn't have is refused" {
  (word, bit) = each((2, 0), (-1, 0), (0, 8), (0, -1), (Int.max_value(), Int.min_value()))
  expect refusal(glass_with([], [lamp(word, bit)]))
    == "lamp is wired to word {word} bit {bit}, which the memory doesn't have"
  expect glass_with([[Wire('a', word, bit)]], []).check_wiring() fails :outside_memory(_)
}

test "the memory has 1 to 64 words of 1 to 32 bits" {
  word_count = each(-1, 0, 1, 64, 65)
  word_bits = each(-1, 0, 1, 32, 33)
  expect refusal(Glass { word_count, word_bits })
    == if word_count is 1 | 64 and word_bits is 1 | 32 {
      "accepted"
    } else {
      "the memory has {word_count} words of {word_bits} bits, and needs 1 to 64 words of 1 to 32"
    }
}

test "two fields can't have one name" {
  expect refusal(glass_with([], [lamp(0, 0), lamp(0, 1)])) == "two fields are named lamp"
  expect refusal(glass_with([], [IconMap { name: "speed", word: 0, bit: 0 }]))
    == "two fields are named speed"
}
