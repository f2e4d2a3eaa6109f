// A field that draws 5 as "05" can be left with too few zeros, and a rider takes " 5" for 5 too.
import segments { Number }
import ./helpers { listed, straight_digits, with_legends }

fn trip(legends: List<Text>, max: Int = 999) -> Number {
  with_legends("trip", max, straight_digits(3), legends, min_digits: 3)
}

fn refusal(legends: List<Text>, max: Int = 999) -> Text {
  _ = trip(legends, max) catch e { return "{e}" }
  "accepted"
}

test "a legend that looks like a number with too few zeros is refused" {
  expect refusal(["SO"]) == `the legend "SO" of trip looks like 50`
  expect refusal(["S"]) == `the legend "S" of trip looks like 5`
  expect refusal(["O5"]) == `the legend "O5" of trip looks like 5`
}

test "a legend may be dark, end in dark digits, or look like a number above the max" {
  expect listed(trip(["Lo", "", "S  "])).size == 2100
  expect refusal(["SO"], max: 45) == "accepted"
}
