// Times updates against setting one segment at a time, and then a six-digit odometer's disguises,
// with and without legends.
import random
import segments { DigitMap, Glass, Number, NumberMap, Wire }
import ../demo/glasses { mark_1 }

const calls = 20_000_000

// Six digits, scattered at random over four words.
fn odometer_glass(legends: List<Text>) -> Glass {
  var rng = random.new(1), pins = List.filled_by(4 * 16, pin => pin)
  rng.shuffle(edit pins)
  digits = List.filled_by(6, digit => DigitMap {
    wires: List.filled_by(
      7,
      i => Wire(Char(u8('a' + i)), pins[digit * 7 + i] / 16, pins[digit * 7 + i] % 16),
    ),
  })

  Glass {
    word_count: 4,
    word_bits: 16,
    numbers: [NumberMap { name: "odometer", max: 999_999, digits, legends }],
  }
}

// The usual way: a code for each numeral, and a write for each wire.
fn show_by_segment(map: NumberMap, value: Int, edit image: [u32]) -> u64 {
  codes = [u32(0x3f), 0x06, 0x5b, 0x4f, 0x66, 0x6d, 0x7d, 0x07, 0x7f, 0x6f]
  var changed = u64(0), rest = value
  for i, digit in reverse map.digits {
    code = if rest == 0 and i < map.digits.size - 1 { 0 } else { codes[rest % 10] }
    for wire in digit.wires {
      flip = ((image[wire.word] >> wire.bit) ^ (code >> (Int(wire.letter) - 'a'))) & 1
      image[wire.word] ^= flip << wire.bit
      changed |= u64(flip) << wire.word
    }

    rest /= 10
  }

  changed
}

// Prints a checksum too, which keeps the work from being dropped, and should agree between ways.
fn time(label: Str, max: Int, update: fn(Int, edit [u32]) -> u64) {
  var rng = random.new(2), image = [u32(0); 4], checksum = u64(0)
  values = List.filled_by(1 << 16, _ => rng.below(max + 1))
  start = Clock.monotonic()
  for call in 0..calls { checksum +%= update(values[call % (1 << 16)], edit image) }
  nanos = F64((Clock.monotonic() - start).micros()) * 1000.0 / F64(calls)
  Console.print("{label}: {nanos.to_fixed(1)} ns (checksum {checksum})")
}

fn time_updates(map: NumberMap, number: Number) {
  time(
    "{map.name}, by segment",
    map.max,
    (value, edit image) => show_by_segment(map, value, edit image),
  )
  time("{map.name}, planned", map.max, (value, edit image) => number.show(value, edit image).bits)
  time("{map.name}, planned and read back", map.max, (value, edit image) => {
    changed = number.show(value, edit image)
    if number.read(image) != :number(value) { panic("{value} didn't read back") }
    changed.bits
  })
}

fn time_disguises(number: Number) {
  var count = 0
  start = Clock.monotonic()
  number.each_disguise(_ => { count += 1 })
  time_taken = Clock.monotonic() - start
  Console.print("{number.name}, {number.legends.size} legends: {count} disguises in {time_taken}")
}

fn main() {
  time_updates(mark_1.numbers[0], segments.plan(mark_1).numbers[0])

  glass = odometer_glass([])
  odometer = segments.plan(glass).numbers[0]
  time_updates(glass.numbers[0], odometer)
  time_disguises(odometer)

  codes = List.filled_by(12, code => "E{code}")
  coded = segments.plan(odometer_glass(codes)).numbers[0]
  time(
    "odometer, one of 12 legends",
    11,
    (at, edit image) => coded.show_legend(codes[at], edit image).bits,
  )
  time_disguises(coded)
}
