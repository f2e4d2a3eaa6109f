// Times ten thousand legends that differ only in a code, which mustn't be slower for where it is.
import segments { DigitMap, Glass, NumberMap, Wire }
import unix

// It leaves room for a busy machine.
const slowest_ratio = 4

fn cpu_micros() -> Int {
  :ok(user, system, _) = Process.resource_usage() else panic("the time can't be measured")
  user + system
}

// Puts the code's four numerals in place of the pattern's four #s.
fn legend(pattern: Str, code: Int) -> Text {
  numerals = code.zero_pad(4)
  var text = ""
  for at, piece in pattern.split('#').list() {
    if at > 0 { text.add(numerals[at - 1..at]) }
    text.add(piece)
  }

  text
}

// Plans a field of 14-segment digits, and visits its disguises. Four of them fill a picture.
fn micros_for(pattern: Str) -> Int {
  digits = List.filled_by(pattern.size, word => DigitMap {
    wires: List.filled_by(14, bit => Wire(Char(u8('a' + bit)), word, bit)),
  })

  legends = List.filled_by(10_000, code => legend(pattern, code))
  map = NumberMap { name: "status", max: 9, digits, legends }

  start = cpu_micros()
  var count = 0
  segments.plan(Glass { word_count: pattern.size, word_bits: 14, numbers: [map] })
    .each_disguise(_ => { count += 1 })

  micros = cpu_micros() - start
  Console.print("\"{pattern}\": {count} disguises in {micros / 1000} ms")
  if count != 28_007 { panic("that's the wrong count") }
  micros
}

fn main() {
  limit = slowest_ratio * micros_for("Err ####")

  // The code is in the leftmost picture, in a middle one, across two, and then in each of four.
  patterns: List<Text> = ["#### Err", "E   ####  rr", "E ####rr", "#E  #r  #r  #   "]
  times = patterns.map(pattern => micros_for(pattern))
  if times.any(micros => micros > limit) { panic("some of those are too slow") }
}
