import segments { DigitMap, Glass, Number, NumberMap, Shapes, Wire, seven_segment }

// A digit that has a word to itself, with its letters on bits 0, 1, 2 and so on.
pub fn straight(word: Int, letters: Str = "abcdefg", shapes: Shapes = seven_segment) -> DigitMap {
  var wires = List<Wire>()
  for letter in letters.chars { wires.push(Wire(letter, word, wires.size)) }
  DigitMap { wires, shapes }
}

pub fn field(
  name: Str,
  max: Int,
  digits: List<DigitMap>,
  min_digits: Int = 1,
  legends: List<Text> = [],
) -> NumberMap {
  NumberMap { name, max, digits, min_digits, legends }
}

// The largest memory, with just this field.
pub fn glass_of(map: NumberMap) -> Glass { Glass { word_count: 64, word_bits: 32, numbers: [map] } }

pub fn number_of(map: NumberMap) -> Number { segments.plan(glass_of(map)).numbers[0] }

// Returns why a map is refused, or "accepted".
pub fn refusal(glass: Glass) -> Text {
  _ = segments.plan(glass) catch e { return "{e}" }
  "accepted"
}

pub fn field_refusal(map: NumberMap) -> Text { refusal(glass_of(map)) }

pub fn straight_digits(count: Int) -> List<DigitMap> {
  List.filled_by(count, word => straight(word))
}

// Digits whose overflow mark looks like this text of numerals, dashes and spaces.
pub fn marked_digits(mark: Str) -> List<DigitMap> {
  List.filled_by(mark.size, word => {
    overflow: Text = match mark[word] {
      ' ' => ""
      '-' => "g"
      else => seven_segment.numerals[mark[word] - '0']
    }

    straight(word, shapes: Shapes { ..seven_segment, overflow })
  })
}

pub fn listed(number: Number) -> List<Text> { number.disguises().map(disguise => "{disguise}") }

// The disguises by one segment, each as "85 as 5".
pub fn by_segment(number: Number, dead: Str) -> List<Text> {
  number.disguises()
    .filter(each => "{each.dead}" == dead)
    .map(each => "{each.shown} as {each.seen}")
}

// The "188" of a speedometer.
pub fn two_and_a_half() -> List<DigitMap> {
  [straight(0, "bc", segments.half_digit), straight(1), straight(2)]
}

// A bar graph with 0 to 12 bars lit.
pub fn gauge() -> DigitMap {
  bars = "abcdefghijkl"
  straight(0, bars, Shapes { numerals: List.filled_by(13, n => copy bars[..n]), overflow: "al" })
}
