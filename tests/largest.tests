import random
import segments { DigitMap, Glass, IconMap, NumberMap, Wire }

test "every bit of the largest memory can be wired" {
  var rng = random.new(7), pins = List.filled_by(64 * 32, pin => (pin / 32, pin % 32))
  rng.shuffle(edit pins)
  digits = List.filled_by(292, digit => DigitMap {
    wires: List.filled_by(
      7,
      i => Wire(Char(u8('a' + i)), pins[digit * 7 + i].0, pins[digit * 7 + i].1),
    ),
  })

  icons = pins[292 * 7..].map(((word, bit)) => IconMap { name: "{word}.{bit}", word, bit })
  long = NumberMap { name: "long", max: Int.max_value(), digits, min_digits: 292 }
  plan = segments.plan(Glass { word_count: 64, word_bits: 32, numbers: [long], icons })
  number = plan.number("long") else panic("it's in the map")
  expect plan.number("short") is none

  var image = plan.blank_image()
  for icon in plan.icons { _ = icon.show(true, edit image) }
  expect number.show(0, edit image).count() == 64
  expect image.sum(word => word.count_ones()) == 292 * 6 + 4

  for value in [0, 1_234_567_890_123_456_789, Int.max_value()] {
    _ = number.show(value, edit image)
    expect number.read(image) == :number(value)
  }

  expect plan.icons.all(icon => icon.read(image) == true)
}
