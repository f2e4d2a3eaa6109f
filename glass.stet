// What a caller says about one version of the glass: its memory, its fields, the bit behind each
// segment, and the shapes of its glyphs. Nothing here is trusted until it has been checked.
part meaning, proofs/glass

import ./refusal { Refusal }

// An update names its changed words in one u64.
pub const max_words = 64
pub const max_word_bits = 32

// The display's memory has `word_count` words, of which the low `word_bits` bits exist.
pub data Glass {
  word_count: Int,
  word_bits: Int,
  numbers: List<NumberMap> = [],
  icons: List<IconMap> = [],
}

// A field that shows 0 to `max`, with its digits listed from left to right. Leading zeros are dark,
// except in the last `min_digits` digits. It can also show each of its `legends`, such as "Err",
// which has a character for each digit, and stands at the right if it's shorter.
pub data NumberMap {
  name: Text,
  max: Int,
  digits: List<DigitMap>,
  min_digits: Int = 1,
  legends: List<Text> = [],
}

pub data DigitMap { wires: List<Wire>, shapes: Shapes = seven_segment }

// The segment of a digit that has this letter is lit by this bit.
pub data Wire { letter: Char, word: Int, bit: Int }

pub fn Wire.new(letter: Char, word: Int, bit: Int) -> Wire { Wire { letter, word, bit } }

// A field that's on or off. Its part 0 is on `word` and `bit`, and any `further_parts` are switched
// with that.
pub data IconMap { name: Text, word: Int, bit: Int, further_parts: List<Part> = [] }

pub data Part { word: Int, bit: Int }

pub fn Part.new(word: Int, bit: Int) -> Part { Part { word, bit } }

// The letters of the segments that a digit lights for 0, 1, 2 and so on, for its part of the
// overflow mark, and for the characters that a legend may use besides a space and 0 to 9.
pub data Shapes { numerals: List<Text>, overflow: Text, characters: Map<Char, Text> = Map() }

//  aaa
// f   b
//  ggg
// e   c
//  ddd
pub const seven_segment = Shapes {
  numerals: [
    "abcdef", "bc", "abdeg", "abcdg", "bcfg", "acdfg", "acdefg", "abc", "abcdefg", "abcdfg",
  ],
  overflow: "g",
  characters: Map.of_pairs([
    ('A', "abcefg"),
    ('b', "cdefg"),
    ('C', "adef"),
    ('c', "deg"),
    ('d', "bcdeg"),
    ('E', "adefg"),
    ('F', "aefg"),
    ('H', "bcefg"),
    ('h', "cefg"),
    ('I', "bc"),
    ('L', "def"),
    ('n', "ceg"),
    ('O', "abcdef"),
    ('o', "cdeg"),
    ('P', "abefg"),
    ('r', "eg"),
    ('S', "acdfg"),
    ('t', "defg"),
    ('U', "bcdef"),
    ('u', "cde"),
    ('-', "g"),
  ]),
}

// The "1" of a "188" field, which has only the segments b and c.
pub const half_digit = Shapes { numerals: ["", "bc"], overflow: "" }

// Any one segment of the glass. An icon's has no `bar`, and has a `part` if the icon has several.
pub data Segment { field: Text, bar: Bar?, word: Int, bit: Int, part: Int? = none }

// `digit` is an index into the field's digits, so 0 is the leftmost.
pub data Bar { digit: Int, letter: Char }

Segment is Shown {
  fn text(self) -> Text {
    if @bar is some(bar) { return "{@field}[{bar.digit}].{bar.letter}" }
    if @part is some(index) { "{@field}[{index}]" } else { @field }
  }
}

// Returns the letters that a digit lights for a character of a legend.
internal fn Shapes.of_character(self, character: Char) -> Str? {
  claim result == @character_shape(character)

  if character == ' ' { return "" }
  if character.to_digit(10) is some(numeral) { return try @numerals.get(numeral) }
  try @characters.get(character)
}

internal fn Wire.segment(self, field: Str, digit: Int) -> Segment {
  Segment { field, bar: Bar { digit, letter: @letter }, word: @word, bit: @bit }
}

// Returns a segment for each part, in order.
internal fn IconMap.segments(self) -> List<Segment> {
  claim result.map(segment => (segment.word, segment.bit)) == @pins()
  claim every index, segment in result { segment.is_part(self, index) }

  parts = [Part(@word, @bit)] + @further_parts
  List.filled_by(parts.size, index => Segment {
    field: @name,
    bar: none,
    word: parts[index].word,
    bit: parts[index].bit,
    part: if parts.size > 1 { index } else { none },
  })
}

fn Glass.segments(self) -> List<Segment> {
  claim result.map(segment => (segment.word, segment.bit)) == @pins()

  var segments = List<Segment>()
  for number in @numbers {
    for index, digit in number.digits {
      for wire in digit.wires { segments.push(wire.segment(number.name, index)) }
    }
  }

  for icon in @icons { segments.append(icon.segments()) }
  segments
}

// Checks that each field has its own name, and each segment its own bit of the memory.
internal fn Glass.check_wiring(self) fails Refusal {
  claim succeeds == (@fits_memory() and are_distinct(@pins()) and @has_distinct_names())
  claim if fails :shared_bit(_, _) { not are_distinct(@pins()) }

  if not (1 <= @word_count <= max_words and 1 <= @word_bits <= max_word_bits) {
    fail :bad_memory_size(@word_count, @word_bits)
  }

  var names = Set<Text>()
  for at, name in @numbers.map(number => number.name) + @icons.map(icon => icon.name) {
    invariant every seen in names {
      any i in 0..at { @names()[i] == seen }
    }

    invariant every j in 0..at {
      names.has(@names()[j]) and every i in 0..j { @names()[i] != @names()[j] }
    }

    if names.has(name) { fail :repeated_name(name) }
    names.add(name)
  }

  var owners = Map<(Int, Int), Segment>()
  segments = @segments()
  for at, segment in segments {
    invariant every pin, _ in owners {
      any i in 0..at { @pins()[i] == pin }
    }

    invariant every i in 0..at { owners.has(@pins()[i]) and @has_pin(@pins()[i]) }

    if not (0 <= segment.word < @word_count and 0 <= segment.bit < @word_bits) {
      fail :outside_memory(segment)
    }

    if owners.get((segment.word, segment.bit)) is some(owner) { fail :shared_bit(owner, segment) }
    owners[(segment.word, segment.bit)] = segment
  }
}

// The (word, bit) of every wire and every part of an icon in the map.
pub spec fn Glass.pins(self) -> [(Int, Int)] { number_pins(@numbers) + icon_pins(@icons) }

pub spec fn icon_pins(icons: [IconMap]) -> [(Int, Int)] { icons.flat_map(icon => icon.pins()) }

pub spec fn IconMap.pins(self) -> [(Int, Int)] {
  [(@word, @bit)] + @further_parts.map(each => (each.word, each.bit))
}

pub spec fn number_pins(numbers: [NumberMap]) -> [(Int, Int)] {
  numbers.flat_map(number => digit_pins(number.digits))
}

spec fn digit_pins(digits: [DigitMap]) -> [(Int, Int)] {
  digits.flat_map(digit => wire_pins(digit))
}

spec fn wire_pins(digit: DigitMap) -> [(Int, Int)] {
  digit.wires.map(wire => (wire.word, wire.bit))
}

pub spec fn are_distinct(pins: [(Int, Int)]) -> Bool {
  every i in 0..pins.size {
    every j in 0..i { pins[i] != pins[j] }
  }
}

pub spec fn is_wired(digits: [DigitMap], word: Int, bit: Int) -> Bool {
  any digit in digits {
    any wire in digit.wires { wire.word == word and wire.bit == bit }
  }
}

// The memory is one that the package can drive, and it has each bit that's wired.
pub spec fn Glass.fits_memory(self) -> Bool {
  1 <= @word_count <= 64 and 1 <= @word_bits <= 32 and every pin in @pins() { @has_pin(pin) }
}

spec fn Glass.has_pin(self, pin: (Int, Int)) -> Bool {
  0 <= pin.0 < @word_count and 0 <= pin.1 < @word_bits
}

// Each part of the icon is in a memory of this many words.
pub spec fn IconMap.fits(self, word_count: Int) -> Bool {
  0 <= @word < word_count
    and 0 <= @bit < 32
    and every each in @further_parts { 0 <= each.word < word_count and 0 <= each.bit < 32 }
}

// Each wire of these digits has its own bit, in a memory of this many words.
pub spec fn are_wired_apart(digits: [DigitMap], word_count: Int) -> Bool {
  word_count <= max_words
    and (every digit in digits { digit.is_wired_apart(word_count) })
    and every i, a in digits {
      every j, b in digits { i == j or a.is_apart_from(b) }
    }
}

pub spec fn DigitMap.is_wired_apart(self, word_count: Int) -> Bool {
  (every wire in @wires { 0 <= wire.word < word_count and 0 <= wire.bit < 32 })
    and every i, a in @wires {
      every j, b in @wires { i == j or a.word != b.word or a.bit != b.bit }
    }
}

pub spec fn DigitMap.is_apart_from(self, other: DigitMap) -> Bool {
  every a in @wires {
    every b in other.wires { a.word != b.word or a.bit != b.bit }
  }
}
