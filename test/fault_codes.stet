// Gives a five-digit field the ten thousand legends "E0000" to "E9999". Each has to read back, and
// the disguises have to be as many as arithmetic gives.
import segments { DigitMap, Glass, NumberMap, Wire }

const code_count = 10_000

fn main() {
  digits = List.filled_by(5, word => DigitMap {
    wires: List.filled_by(7, bit => Wire(Char(u8('a' + bit)), word, bit)),
  })

  legends = List.filled_by(code_count, code => "E{code.zero_pad(4)}")
  map = NumberMap { name: "trip", max: 99_999, digits, legends }
  trip = segments.plan(Glass { word_count: 5, word_bits: 7, numbers: [map] }).numbers[0]

  var image = [u32(0); 5]
  for index, text in legends {
    _ = trip.show_legend(text, edit image)
    if trip.read(image) != :legend(index) { panic("{text} didn't read back") }
  }

  var from_numbers = 0, from_legends = 0
  trip.each_disguise(each => {
    if each.shown is :legend(_) {
      from_legends += 1
    } else if each.seen is :legend(_) {
      from_numbers += 1
    }
  })

  // Each code is a number that has lost the c of its leading 6, and each of a code's four numerals
  // has seven disguises for each setting of the other three.
  if from_numbers != code_count or from_legends != 4 * 7 * 1000 {
    panic("{from_numbers} numbers and {from_legends} legends are disguised")
  }

  Console.print("all {code_count} codes read back, and have the right count of disguises")
}
