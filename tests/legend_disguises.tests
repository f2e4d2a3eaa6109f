import segments { Number, Shapes, seven_segment }
import ./helpers { by_segment, field, listed, number_of, straight, straight_digits }

fn with_a_legend(number: Number) -> List<Text> { listed(number).filter(line => line.has('"')) }

test "one dead bar turns a speed into a fault code, or one code into another" {
  speed = number_of(field("speed", 99, straight_digits(2), legends: ["E1", "E2", "F1"]))
  expect speed.disguises().size == 143
  expect with_a_legend(speed) == [
    `with speed[0].c dead, 61 reads as "E1"`,
    `with speed[0].c dead, 62 reads as "E2"`,
    `with speed[0].d dead, "E1" reads as "F1"`,
  ]

  without = listed(number_of(field("speed", 99, straight_digits(2))))
  expect without.size == 140 and listed(speed).filter(line => not line.has('"')) == without

  codes = List.filled_by(10, n => "E{n}")
  expect number_of(field("speed", 99, straight_digits(2), legends: codes)).disguises().size == 157
}

test "a temperature's minus sign can vanish" {
  temp = number_of(field("temp", 99, straight_digits(2), legends: ["-3", "-", ""]))
  expect temp.disguises().size == 143
  expect by_segment(temp, "temp[0].g")
    == List.filled_by(10, n => "{80 + n} as {n}") + [`overflow as "-"`, `"-3" as 3`]
  expect listed(temp).last() == `with temp[1].g dead, "-" reads as ""`

  var image = [u32(0); 2]
  _ = temp.show(each(-2, -3, -4), edit image)
  expect image == [0x40, 0x40] and temp.read(image) == :overflow
}

test "a damaged legend passes for a number behind a stray zero" {
  trip = number_of(field("trip", 999, straight_digits(3), legends: ["-05"]))
  expect trip.disguises().size == 2101
  expect with_a_legend(trip) == [`with trip[0].g dead, "-05" reads as 5`]
}

test "nothing passes for a legend behind a stray zero" {
  // With its first g dead, "8E" is left as "0E".
  expect with_a_legend(number_of(field("n", 99, straight_digits(2), legends: ["8E", "E"])))
    == [`with n[1].c dead, 6 reads as "E"`, `with n[1].c dead, 86 reads as "8E"`]
}

test "a gauge's own character can be what's left of the mark, and can pass for empty" {
  var shapes = Shapes { numerals: ["", "a", "ab", "abc"], overflow: "ac" }
  shapes.characters['!'] = "c"
  gauge = number_of(field("gauge", 3, [straight(0, shapes: shapes)], legends: ["!"]))
  expect number_of(field("n", 3, [straight(0, shapes: shapes)])).disguises().size == 5
  expect gauge.disguises().size == 7
  expect with_a_legend(gauge)
    == [`with gauge[0].a dead, overflow reads as "!"`, `with gauge[0].c dead, "!" reads as 0`]
}

test "a segment's entries with a legend come last, in order of the value shown" {
  // The mark is "6L".
  tens = straight(0, shapes: Shapes { ..seven_segment, overflow: "acdefg" })
  ones = straight(1, shapes: Shapes { ..seven_segment, overflow: "def" })
  number =
    number_of(field("n", 99, [tens, ones], legends: ["6P", "EP", "EL", "E7", "6F", "EF", "E2"]))
  expect by_segment(number, "n[0].c")
    == [`62 as "E2"`, `67 as "E7"`, `overflow as "EL"`, `"6P" as "EP"`, `"6F" as "EF"`]

  sixes = number_of(field("n", 99, [tens, ones], legends: ["6t", "6E", "6C"]))
  expect by_segment(sixes, "n[1].a").last_items(4)
    == ["87 as 81", "97 as 91", `"6E" as "6t"`, `"6C" as overflow`]
}

test "a segment's entry with the overflow mark comes before those with a legend" {
  // The mark is "E5".
  tens = straight(0, shapes: Shapes { ..seven_segment, overflow: "adefg" })
  ones = straight(1, shapes: Shapes { ..seven_segment, overflow: "acdfg" })
  lines = listed(number_of(field("speed", 99, [tens, ones], legends: ["E1", "6F", "EF"])))
  expect lines.size == 143
  expect lines.filter(line => line.contains("speed[0].c")) == [
    "with speed[0].c dead, 65 reads as overflow",
    `with speed[0].c dead, 61 reads as "E1"`,
    `with speed[0].c dead, "6F" reads as "EF"`,
  ]
}

test "an entry puts a legend in double quotes, and escapes nothing" {
  characters = Map<Char, Text>.of_pairs([('"', "bf"), ('\'', "f")])
  digit = straight(0, shapes: Shapes { ..seven_segment, characters })
  number = number_of(field("n", 9, [digit], legends: ["\"", "'", ""]))
  expect number.disguises().size == 10
  expect with_a_legend(number) == [
    `with n[0].b dead, """ reads as "'"`,
    `with n[0].f dead, "'" reads as ""`,
    `with n[0].g dead, overflow reads as ""`,
  ]
}
