import random
import ./glass { Glass, Wire }
import ./segments

// Seven-segment digits, scattered at random over a memory.
fn scattered(edit rng: random.Rng, digit_count: Int, word_count: Int, word_bits: Int) -> Number {
  var pins = List.filled_by(word_count * word_bits, pin => (pin / word_bits, pin % word_bits))
  rng.shuffle(edit pins)
  digits = pins[..digit_count * 7].chunks(7).map(own => DigitMap {
    wires: List.filled_by(7, i => Wire(Char(u8('a' + i)), own[i].0, own[i].1)),
  })

  map = NumberMap { name: "n", max: 9, digits }
  segments.plan(Glass { word_count, word_bits, numbers: [map] }).numbers[0]
}

fn Number.shifts_a_word_twice(self) -> Bool {
  words = @layout.banks.flat_map(bank => bank.moves.map(move => move.word))
  Set.of(words).size < words.size
}

test "two digits take one shift for each word, however they're wired" (seed: u64) {
  var rng = random.new(seed)
  expect not scattered(edit rng, 2, each(1, 4, 64), each(16, 32)).shifts_a_word_twice()
}

test "a hundred odometers in small memories each take one shift for each word" {
  var rng = random.new(1)
  (word_count, word_bits) = each((2, 32), (4, 16), (8, 8), (16, 4))
  odometers = List.filled_by(100, _ => scattered(edit rng, 6, word_count, word_bits))
  expect odometers.count(odometer => odometer.shifts_a_word_twice()) == 0
}

test "each picture takes as many digits as fit" {
  var rng = random.new(1)
  expect scattered(edit rng, 20, 8, 32).layout.banks.map(bank => bank.digits.size) == [9, 9, 2]
}
