// A dead segment can leave a stray leading zero, as in "05", which a rider takes for 5.
import segments { Number, Shapes, seven_segment }
import ./helpers { by_segment, field, listed, marked_digits, number_of, straight, straight_digits }

// `count` disguises in a row, from this one on.
fn run(count: Int, shown: Int, seen: Int) -> List<Text> {
  List.filled_by(count, i => "{shown + i} as {seen + i}")
}

fn with_shown(number: Number, shown: Str) -> List<Text> {
  number.disguises()
    .filter(each => "{each.shown}" == shown)
    .map(each => "{each.dead} as {each.seen}")
}

test "with the middle bar of the tens dead, 80 to 89 pass for 0 to 9" {
  speed = number_of(field("speed", 99, straight_digits(2), each(1, 2)))
  expect by_segment(speed, "speed[0].g") == run(10, 80, 0)
  expect listed(speed).has("with speed[0].g dead, 85 reads as 5")
  expect listed(speed).size == 140 and Set.of(listed(speed)).size == 140
}

test "a stray zero is still unreadable" {
  speed = number_of(field("speed", 99, straight_digits(2)))
  var image = [u32(0); 2]
  _ = speed.show(85, edit image)
  image[0] &= ~(u32(1) << 6)
  expect speed.read(image) == :unreadable
}

test "a 188 that loses its 1 passes for the rest, even if that starts with a zero" {
  hundreds = straight(0, "k", Shapes { numerals: ["", "k"], overflow: "" })
  speed = number_of(field("speed", 199, [hundreds, straight(1), straight(2)]))
  expect speed.disguises().size == 380
  expect by_segment(speed, "speed[0].k") == run(100, 100, 0)
  expect by_segment(speed, "speed[1].g") == run(10, 80, 0) + run(10, 180, 100)

  charge = listed(number_of(field("charge", 100, [hundreds, straight(1), straight(2)])))
  expect charge.size == 141
  expect charge[0] == "with charge[0].k dead, 100 reads as 0"
}

test "there may be several stray zeros" {
  trip = number_of(field("trip", 999, straight_digits(3)))
  expect trip.disguises().size == 2100
  expect with_shown(trip, "805") == ["trip[0].b as 605", "trip[0].e as 905", "trip[0].g as 5"]
}

test "a number above the max passes for nothing" {
  speed = number_of(field("speed", 85, straight_digits(2)))
  expect speed.disguises().size == 88
  expect with_shown(speed, "85") == ["speed[0].b as 65", "speed[0].g as 5"]
}

test "an overflow mark can be left as a number with a stray zero" {
  speed = number_of(field("speed", 79, marked_digits("85")))
  expect with_shown(speed, "overflow") == ["speed[0].b as 65", "speed[0].g as 5"]
}

test "a six-digit odometer has 4,200,000 disguises" {
  set_time_limit(120s)
  var count = 0
  number_of(field("odometer", 999_999, straight_digits(6))).each_disguise(_ => { count += 1 })
  expect count == 4_200_000
}

fn with_zero(zero: Str, overflow: Str = "g") -> Shapes {
  var shapes = Shapes { ..seven_segment, overflow }
  shapes.numerals[0] = zero
  shapes
}

test "a zero that looks like a 7 passes for the largest number that fits" {
  seven = with_zero("abc")

  // 78 is left as "79", which is above the max, but is also how 09 would look.
  speed = number_of(field("speed", 78, [straight(0, shapes: seven), straight(1)]))
  expect with_shown(speed, "78")
    == ["speed[0].a as 18", "speed[1].b as 76", "speed[1].e as 9", "speed[1].g as 70"]

  // The mark "876" is left as "076", which is 76 or 6, and "879" as "079", which can only be 9.
  (mark, seen) = each(("876", 76), ("879", 9))
  var digits = marked_digits(mark)
  digits[1].shapes.numerals[0] = "abc"
  expect with_shown(number_of(field("n", 78, digits)), "overflow") == ["n[0].g as {seen}"]
}

test "a digit that lacks a wire for its zero never looks like one" {
  speed = number_of(field("speed", 99, [straight(0, shapes: with_zero("abcdefz")), straight(1)]))
  expect by_segment(speed, "speed[0].g").is_empty()
}

test "a gap after a stray zero passes for nothing" {
  // The mark is "8 5" or "805".
  middle = each("", "abcdef")
  marked = number_of(field("n", 99, [
    straight(0, shapes: with_zero("abcdef", "abcdefg")),
    straight(1, shapes: with_zero("abcdef", middle)),
    straight(2, shapes: with_zero("abcdef", "acdfg")),
  ]))

  expect by_segment(marked, "n[0].g") == if middle == "" { [] } else { ["overflow as 5"] }
}
