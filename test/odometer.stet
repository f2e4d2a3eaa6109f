// Compares a six-digit odometer's disguises, one by one and in order, with what killing each
// segment under each of its million values finds.
import segments { DigitMap, Glass, NumberMap, Value, Wire }

const digit_count = 6

// The seven-segment codes that any data sheet gives, with a as bit 0.
const codes: List<u64> = [0x3f, 0x06, 0x5b, 0x4f, 0x66, 0x6d, 0x7d, 0x07, 0x7f, 0x6f]

// What a rider sees, with seven bits for each digit, and the leftmost digit lowest.
fn look_of(value: Int, min_digits: Int) -> u64 {
  var look = u64(0)
  for i, byte in value.zero_pad(min_digits).pad_start(digit_count).bytes {
    if byte != ' ' { look |= codes[byte - '0'] << (7 * i) }
  }

  look
}

// Returns each (segment, shown, seen). A row of dashes is never one segment from a number.
fn plain_disguises(max: Int, min_digits: Int) -> List<(Int, Int, Int)> {
  var values = Map<u64, Int>(), passing = Map<u64, Int>(), found = List<(Int, Int, Int)>()
  for value in 0..=max {
    values[look_of(value, min_digits)] = value
    for width in 1..=digit_count { passing[look_of(value, width)] = value }
  }

  for segment in 0..digit_count * 7 {
    dead = u64(1) << segment
    for look, shown in values {
      if look & dead != 0 and passing.get(look & ~dead) is some(seen) {
        found.push((segment, shown, seen))
      }
    }
  }

  found
}

fn number_in(value: Value) -> Int {
  if value is :number(n) { n } else { panic("it's {value}") }
}

fn listed_disguises(max: Int, min_digits: Int) -> List<(Int, Int, Int)> {
  digits = List.filled_by(digit_count, word => DigitMap {
    wires: List.filled_by(7, bit => Wire(Char(u8('a' + bit)), word, bit)),
  })

  map = NumberMap { name: "odometer", max, digits, min_digits }
  plan = segments.plan(Glass { word_count: digit_count, word_bits: 7, numbers: [map] }) catch e {
    panic("{e}")
  }

  var found = List<(Int, Int, Int)>()
  plan.numbers[0].each_disguise(each => {
    found.push((each.dead.word * 7 + each.dead.bit, number_in(each.shown), number_in(each.seen)))
  })

  found
}

fn main() -> u8 {
  for (max, min_digits) in [(999_999, 1), (186_807, 4)] {
    listed = listed_disguises(max, min_digits)
    if listed != plain_disguises(max, min_digits) {
      Log.line("the disguises up to {max} differ from the plain version's")
      return 1
    }

    Console.print("up to {max}, all {listed.size} disguises agree")
  }

  0
}
