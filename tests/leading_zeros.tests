// A dead segment can leave a number with too many leading zeros, as in "05", or with too few, as in
// " 5" on a field that draws "05". A rider takes either for 5.
import segments { Number, NumberMap, Shapes, seven_segment }
import ./helpers { by_segment, field, listed, marked_digits, number_of, straight, straight_digits }

// `count` disguises in a row, from this one on.
fn run(count: Int, shown: Int, seen: Int) -> List<Text> {
  List.filled_by(count, i => "{shown + i} as {seen + i}")
}

fn with_shown(number: Number, shown: Str) -> List<Text> {
  number.disguises()
    .filter(each => "{each.shown}" == shown)
    .map(each => "{each.dead} as {each.seen}")
}

// The disguises of the overflow mark and the legends.
fn of_other_values(number: Number) -> List<Text> {
  number.disguises().filter(each => each.shown is not :number(_)).map(each => "{each}")
}

test "with the middle bar of the tens dead, 80 to 89 pass for 0 to 9" {
  speed = number_of(field("speed", 99, straight_digits(2), each(1, 2)))
  expect by_segment(speed, "speed[0].g") == run(10, 80, 0)
  expect listed(speed).has("with speed[0].g dead, 85 reads as 5")
  expect listed(speed).size == 140 and Set.of(listed(speed)).size == 140
}

test "a stray zero is still unreadable" {
  speed = number_of(field("speed", 99, straight_digits(2)))
  var image = [u32(0); 2]
  _ = speed.show(85, edit image)
  image[0] &= ~(u32(1) << 6)
  expect speed.read(image) == :unreadable
}

test "a 188 that loses its 1 passes for the rest, even if that starts with a zero" {
  hundreds = straight(0, "k", Shapes { numerals: ["", "k"], overflow: "" })
  speed = number_of(field("speed", 199, [hundreds, straight(1), straight(2)]))
  expect speed.disguises().size == 380
  expect by_segment(speed, "speed[0].k") == run(100, 100, 0)
  expect by_segment(speed, "speed[1].g") == run(10, 80, 0) + run(10, 180, 100)

  charge = listed(number_of(field("charge", 100, [hundreds, straight(1), straight(2)])))
  expect charge.size == 141
  expect charge[0] == "with charge[0].k dead, 100 reads as 0"
}

test "there may be several stray zeros" {
  trip = number_of(field("trip", 999, straight_digits(3)))
  expect trip.disguises().size == 2100
  expect with_shown(trip, "805") == ["trip[0].b as 605", "trip[0].e as 905", "trip[0].g as 5"]
}

test "a number above the max passes for nothing" {
  speed = number_of(field("speed", 85, straight_digits(2)))
  expect speed.disguises().size == 88
  expect with_shown(speed, "85") == ["speed[0].b as 65", "speed[0].g as 5"]
}

test "an overflow mark can be left as a number with a stray zero" {
  speed = number_of(field("speed", 79, marked_digits("85")))
  expect with_shown(speed, "overflow") == ["speed[0].b as 65", "speed[0].g as 5"]
}

test "a mark may look like a number above the max, and be left as one with a stray zero" {
  expect listed(number_of(field("speed", 7, marked_digits("08")))) == [
    "with speed[1].a dead, 7 reads as 1",
    "with speed[1].b dead, overflow reads as 6",
    "with speed[1].e dead, 6 reads as 5",
    "with speed[1].g dead, overflow reads as 0",
  ]
}

fn with_zero(zero: Str, overflow: Str = "g") -> Shapes {
  var shapes = Shapes { ..seven_segment, overflow }
  shapes.numerals[0] = zero
  shapes
}

test "a zero that looks like a 7 passes for the largest number that fits" {
  seven = with_zero("abc")

  // 78 is left as "79", which is above the max, but is also how 09 would look.
  speed = number_of(field("speed", 78, [straight(0, shapes: seven), straight(1)]))
  expect with_shown(speed, "78")
    == ["speed[0].a as 18", "speed[1].b as 76", "speed[1].e as 9", "speed[1].g as 70"]

  // The mark "876" is left as "076", which is 76 or 6, and "879" as "079", which can only be 9.
  (mark, seen) = each(("876", 76), ("879", 9))
  var digits = marked_digits(mark)
  digits[1].shapes.numerals[0] = "abc"
  expect with_shown(number_of(field("n", 78, digits)), "overflow") == ["n[0].g as {seen}"]
}

test "a digit that lacks a wire for its zero never looks like one" {
  speed = number_of(field("speed", 99, [straight(0, shapes: with_zero("abcdefz")), straight(1)]))
  expect by_segment(speed, "speed[0].g").is_empty()
}

test "a gap after a stray zero passes for nothing" {
  // The mark is "8 5" or "805".
  middle = each("", "abcdef")
  marked = number_of(field("n", 99, [
    straight(0, shapes: with_zero("abcdef", "abcdefg")),
    straight(1, shapes: with_zero("abcdef", middle)),
    straight(2, shapes: with_zero("abcdef", "acdfg")),
  ]))

  expect by_segment(marked, "n[0].g") == if middle == "" { [] } else { ["overflow as 5"] }
}

test "a legend that loses its dash passes for a number with too few zeros, but is unreadable" {
  temp = number_of(field("temp", 99, straight_digits(2), min_digits: 2, legends: ["-5"]))
  expect listed(temp).size == 141
  expect of_other_values(temp) == [`with temp[0].g dead, "-5" reads as 5`]
  expect temp.read([0x00, 0x6d]) == :unreadable
}

test "so does an overflow mark that loses its dash" {
  temp = number_of(field("temp", 99, marked_digits("-0"), min_digits: 2))
  expect listed(temp).size == 141
  expect of_other_values(temp) == ["with temp[0].g dead, overflow reads as 0"]
}

test "any count of zeros may be missing, but a dark digit can't follow the number" {
  trip = field("trip", 999, straight_digits(3), min_digits: 3)
  signed = number_of(NumberMap { ..trip, legends: ["-5", "-05", "- 5", "-5 "] })
  expect listed(signed).size == 2103
  expect listed(signed).filter(line => not line.has('"')) == listed(number_of(trip))
  expect of_other_values(signed) == [
    `with trip[0].g dead, "-05" reads as 5`,
    `with trip[0].g dead, "- 5" reads as 5`,
    `with trip[1].g dead, "-5" reads as 5`,
  ]
}

test "a digit can vanish behind dark numerals, and that's found without trying each value" {
  // A numeral of two segments is no numeral once it has lost one.
  digits = List.filled_by(18, word => {
    var numerals: List<Text> = ["ab", "ac", "ad", "ae", "bc", "bd", "be", "cd", "ce", "de"]
    if word < 16 { numerals[3] = "" } else { numerals[1] = "k" }
    straight(word, "abcdek", Shapes { numerals, overflow: "a" })
  })

  expect listed(number_of(field("n", 10.pow(18) - 1, digits, 18)))
    == List.filled_by(10, n => "with n[16].k dead, {"3".repeat(16)}1{n} reads as {n}")
}

test "a number that only loses a leading zero still passes for itself, which is no disguise" {
  tens = straight(0, shapes: Shapes { numerals: ["d", "b"], overflow: "g" })
  expect by_segment(number_of(field("n", 19, [tens, straight(1)], 2)), "n[0].d").is_empty()
  expect by_segment(number_of(field("n", 19, [tens, straight(1)], 2)), "n[0].b")
    == List.filled_by(10, n => "{10 + n} as {n}")
}
