// Two versions of a scooter's glass. They have the same fields, and nothing else in common.
import segments { DigitMap, Glass, IconMap, NumberMap, Part, Shapes, Wire, half_digit }

// Takes the (word, bit) of the segments a, b, c and so on.
fn digit(pins: [(Int, Int)], shapes: Shapes = segments.seven_segment) -> DigitMap {
  DigitMap {
    wires: List.filled_by(pins.size, i => Wire(Char(u8('a' + i)), pins[i].0, pins[i].1)),
    shapes,
  }
}

fn one(b: (Int, Int), c: (Int, Int)) -> DigitMap {
  DigitMap { wires: [Wire('b', b.0, b.1), Wire('c', c.0, c.1)], shapes: half_digit }
}

// Each of four backplanes has a word, and a digit takes two bits of each.
pub const mark_1 = Glass {
  word_count: 4,
  word_bits: 16,
  numbers: [
    NumberMap {
      name: "speed",
      max: 199,
      legends: ["E1"],
      digits: [
        one((1, 0), (2, 0)),
        digit([(0, 2), (1, 2), (2, 2), (3, 1), (2, 1), (0, 1), (1, 1)]),
        digit([(0, 4), (1, 4), (2, 4), (3, 3), (2, 3), (0, 3), (1, 3)]),
      ],
    },
    NumberMap {
      name: "charge",
      max: 100,
      legends: ["Lo", ""],
      digits: [
        one((2, 15), (1, 15)),
        digit([(3, 13), (2, 13), (1, 13), (0, 14), (1, 14), (3, 14), (2, 14)]),
        digit([(3, 9), (2, 9), (1, 9), (0, 10), (1, 10), (3, 10), (2, 10)]),
      ],
    },
  ],
  icons: [
    IconMap { name: "left", word: 0, bit: 0 },
    IconMap { name: "right", word: 3, bit: 4 },
    IconMap { name: "stand", word: 0, bit: 13 },
  ],
}

// A cheaper controller with five bytes, wired however the traces fell. Its left arrow is cut into a
// head and a tail.
pub const mark_2 = Glass {
  word_count: 5,
  word_bits: 8,
  numbers: [
    NumberMap {
      name: "speed",
      max: 199,
      legends: ["E1"],
      digits: [
        one((0, 7), (0, 2)),
        digit([(0, 4), (1, 6), (0, 0), (0, 5), (1, 1), (0, 3), (0, 6)]),
        digit([(1, 7), (2, 0), (1, 2), (1, 5), (2, 3), (1, 0), (1, 4)]),
      ],
    },
    NumberMap {
      name: "charge",
      max: 100,
      legends: ["Lo", ""],
      digits: [
        one((2, 6), (4, 1)),
        digit([(3, 2), (2, 7), (3, 5), (3, 0), (2, 4), (3, 7), (3, 3)]),
        digit([(4, 6), (4, 0), (3, 6), (4, 3), (4, 7), (3, 1), (4, 4)]),
      ],
    },
  ],
  icons: [
    IconMap { name: "left", word: 0, bit: 1, further_parts: [Part(3, 4)] },
    IconMap { name: "right", word: 4, bit: 5 },
    IconMap { name: "stand", word: 2, bit: 2 },
  ],
}
