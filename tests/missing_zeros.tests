// A field that draws 5 as "05" can be left with too few zeros, and a rider takes " 5" for 5 too.
import segments { Number, NumberMap, Shapes }
import ./helpers {
  by_segment, field, field_refusal, listed, marked_digits, number_of, straight, straight_digits,
}

fn trip(legends: List<Text>, max: Int = 999) -> NumberMap {
  field("trip", max, straight_digits(3), min_digits: 3, legends: legends)
}

test "a legend that looks like a number with too few zeros is refused" {
  expect field_refusal(trip(["SO"])) == `the legend "SO" of trip looks like 50`
  expect field_refusal(trip(["S"])) == `the legend "S" of trip looks like 5`
  expect field_refusal(trip(["O5"])) == `the legend "O5" of trip looks like 5`
}

test "a legend may be dark, end in dark digits, or look like a number above the max" {
  expect listed(number_of(trip(["Lo", "", "S  "]))).size == 2100
  expect field_refusal(trip(["SO"], max: 45)) == "accepted"
}

// The disguises of the overflow mark and the legends.
fn of_other_values(number: Number) -> List<Text> {
  number.disguises().filter(each => each.shown is not :number(_)).map(each => "{each}")
}

test "a legend that loses its dash passes for a number with too few zeros, but is unreadable" {
  temp = number_of(field("temp", 99, straight_digits(2), min_digits: 2, legends: ["-5"]))
  expect listed(temp).size == 141
  expect of_other_values(temp) == [`with temp[0].g dead, "-5" reads as 5`]
  expect temp.read([0x00, 0x6d]) == :unreadable
}

test "so does an overflow mark that loses its dash" {
  temp = number_of(field("temp", 99, marked_digits("-0"), min_digits: 2))
  expect listed(temp).size == 141
  expect of_other_values(temp) == ["with temp[0].g dead, overflow reads as 0"]
}

test "any count of zeros may be missing, but a dark digit can't follow the number" {
  signed = number_of(trip(["-5", "-05", "- 5", "-5 "]))
  expect listed(signed).size == 2103
  expect listed(signed).filter(line => not line.has('"')) == listed(number_of(trip([])))
  expect of_other_values(signed) == [
    `with trip[0].g dead, "-05" reads as 5`,
    `with trip[0].g dead, "- 5" reads as 5`,
    `with trip[1].g dead, "-5" reads as 5`,
  ]
}

test "a digit can vanish behind dark numerals, and that's found without trying each value" {
  // A numeral of two segments is no numeral once it has lost one.
  digits = List.filled_by(18, word => {
    var numerals: List<Text> = ["ab", "ac", "ad", "ae", "bc", "bd", "be", "cd", "ce", "de"]
    if word < 16 { numerals[3] = "" } else { numerals[1] = "k" }
    straight(word, "abcdek", Shapes { numerals, overflow: "a" })
  })

  expect listed(number_of(field("n", 10.pow(18) - 1, digits, 18)))
    == List.filled_by(10, n => "with n[16].k dead, {"3".repeat(16)}1{n} reads as {n}")
}

test "a number that only loses a leading zero still passes for itself, which is no disguise" {
  tens = straight(0, shapes: Shapes { numerals: ["d", "b"], overflow: "g" })
  expect by_segment(number_of(field("n", 19, [tens, straight(1)], 2)), "n[0].d").is_empty()
  expect by_segment(number_of(field("n", 19, [tens, straight(1)], 2)), "n[0].b")
    == List.filled_by(10, n => "{10 + n} as {n}")
}
