// Disguises can be visited without being stored, and a visit can stop early.
import segments { Glass, IconMap, NumberMap, Part, Plan, Shapes }
import ./helpers { field, listed, number_of, straight, straight_digits }

data Stopped { at: Text }

const stand = IconMap { name: "stand", word: 1, bit: 7 }

fn dashboard() -> Plan {
  speed = NumberMap { name: "speed", max: 99, digits: straight_digits(2) }
  left = IconMap { name: "left", word: 0, bit: 7, further_parts: [Part(2, 0)] }
  segments.plan(Glass { word_count: 3, word_bits: 8, numbers: [speed], icons: [left, stand] })
}

fn visited(plan: Plan) -> List<Text> {
  var lines = List<Text>()
  plan.each_disguise(disguise => lines.push("{disguise}"))
  lines
}

test "a visit stops at its first failure" {
  expect number_of(field("n", Int.max_value(), straight_digits(19)))
    .each_disguise(disguise => { fail Stopped { at: "{disguise}" } }) fails Stopped {
      at: "with n[0].a dead, 7000000000000000000 reads as 1000000000000000000",
    }
}

test "whichever disguise a visit fails at, it's the last, and its failure is passed on" {
  shapes = Shapes { numerals: ["a", "ac", "abc"], overflow: "ab" }
  number = number_of(field("n", 2, [straight(0, "abc", shapes)]))
  lines: List<Text> = [
    "with n[0].b dead, 2 reads as 1",
    "with n[0].b dead, overflow reads as 0",
    "with n[0].c dead, 1 reads as 0",
    "with n[0].c dead, 2 reads as overflow",
  ]

  last = each(0..4)
  var visited = List<Text>()
  expect number.each_disguise(disguise => {
    visited.push("{disguise}")
    if visited.size > last { fail Stopped { at: "{disguise}" } }
  }) fails Stopped { .. }

  expect visited == lines[..last + 1]
}

test "the same goes for the disguises with a legend" {
  temp = number_of(field("temp", 9, straight_digits(1), legends: ["E", "F", ""]))
  lines = listed(temp)
  expect lines.count(line => line.has('"')) == 3

  last = each(0..10)
  var visited = List<Text>()
  expect temp.each_disguise(disguise => {
    visited.push("{disguise}")
    if visited.size > last { fail Stopped { at: "{disguise}" } }
  }) fails Stopped { .. }

  expect visited == lines[..last + 1]
}

test "a plan visits just what it lists, icons included" {
  lines = visited(dashboard())
  expect lines.size == 141 and lines == dashboard().disguises().map(disguise => "{disguise}")
  expect lines.first() == "with speed[0].a dead, 70 reads as 10"
  expect lines.last() == "with stand dead, on reads as off"
}

test "a plan with no fields visits nothing" {
  expect visited(segments.plan(Glass { word_count: 3, word_bits: 8 })).is_empty()
}

test "a plan's visit stops where it fails, in a number or at an icon" {
  plan = dashboard()
  lines = visited(plan)
  count = each(3, 140, 141)
  var given = List<Text>(), stopped_at = ""
  plan.each_disguise(disguise => {
    given.push("{disguise}")
    if given.size == count { fail Stopped { at: "{disguise}" } }
  }) catch stopped {
    stopped_at = stopped.at
  }

  expect given == lines[..count] and stopped_at == lines[count - 1]
}

test "a plan's visit can stop in its second number, and is given no more" {
  speed = field("speed", 99, straight_digits(2))
  gear = field("gear", 7, [straight(2)])
  icon = IconMap { name: "stand", word: 0, bit: 7 }
  plan = segments.plan(Glass { word_count: 3, word_bits: 8, numbers: [speed, gear], icons: [icon] })
  expect plan.disguises().size == 143
  expect plan.number("stand") is none and plan.icon("gear") is none

  var given = List<Text>()
  expect plan.each_disguise(disguise => {
    given.push("{disguise}")
    if given.size == 141 { fail Stopped { at: "{disguise}" } }
  }) fails Stopped { .. }

  expect given.size == 141
  expect given[139..]
    == ["with speed[1].g dead, 98 reads as 90", "with gear[0].a dead, 7 reads as 1"]
}

test "the first of an eight-digit odometer's disguises comes without a search for the others" {
  odo = NumberMap { name: "odo", max: 99_999_999, digits: straight_digits(8) }
  plan = segments.plan(Glass { word_count: 8, word_bits: 8, numbers: [odo], icons: [stand] })
  expect plan.each_disguise(disguise => { fail Stopped { at: "{disguise}" } }) fails Stopped {
    at: "with odo[0].a dead, 70000000 reads as 10000000",
  }
}
