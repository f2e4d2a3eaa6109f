// Counts the disguises of a whole glass as its odometer grows, which mustn't take more memory.
import segments { DigitMap, Glass, IconMap, NumberMap, Plan, Wire }
import unix

const spare_bytes = 4_000_000

fn plan_with(digit_count: Int) -> Plan {
  digits = List.filled_by(digit_count, word => DigitMap {
    wires: List.filled_by(7, bit => Wire(Char(u8('a' + bit)), word, bit)),
  })

  segments.plan(Glass {
    word_count: digit_count,
    word_bits: 8,
    numbers: [NumberMap { name: "odo", max: 10.pow(digit_count) - 1, digits }],
    icons: [IconMap { name: "stand", word: 0, bit: 7 }],
  })
}

fn peak_bytes() -> Int {
  :ok(_, _, peak) = Process.resource_usage() else panic("the memory can't be measured")
  peak
}

fn main() {
  start = peak_bytes()
  for (digit_count, expected) in [(2, 141), (6, 4_200_001), (7, 49_000_001)] {
    var count = 0
    plan_with(digit_count).each_disguise(_ => { count += 1 })
    if count != expected { panic("{digit_count} digits have {count} disguises") }

    growth = peak_bytes() - start
    if growth > spare_bytes { panic("{digit_count} digits took {growth} more bytes") }
  }

  Console.print("49 million disguises take no more memory than a few")
}
