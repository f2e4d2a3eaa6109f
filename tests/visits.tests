// A plan's disguises can be visited without being stored.
import segments { Glass, IconMap, NumberMap, Part, Plan }
import ./helpers { straight_digits }

data Stopped { at: Text }

const stand = IconMap { name: "stand", word: 1, bit: 7 }

fn dashboard() -> Plan {
  speed = NumberMap { name: "speed", max: 99, digits: straight_digits(2) }
  left = IconMap { name: "left", word: 0, bit: 7, further_parts: [Part(2, 0)] }
  segments.plan(Glass { word_count: 3, word_bits: 8, numbers: [speed], icons: [left, stand] })
}

fn visited(plan: Plan) -> List<Text> {
  var lines = List<Text>()
  plan.each_disguise(disguise => lines.push("{disguise}"))
  lines
}

test "a plan visits just what it lists, icons included" {
  lines = visited(dashboard())
  expect lines.size == 141 and lines == dashboard().disguises().map(disguise => "{disguise}")
  expect lines.first() == "with speed[0].a dead, 70 reads as 10"
  expect lines.last() == "with stand dead, on reads as off"
}

test "a plan with no fields visits nothing" {
  expect visited(segments.plan(Glass { word_count: 3, word_bits: 8 })).is_empty()
}

test "a plan's visit stops where it fails, in a number or at an icon" {
  plan = dashboard()
  lines = visited(plan)
  count = each(3, 140, 141)
  var given = List<Text>(), stopped_at = ""
  plan.each_disguise(disguise => {
    given.push("{disguise}")
    if given.size == count { fail Stopped { at: "{disguise}" } }
  }) catch stopped {
    stopped_at = stopped.at
  }

  expect given == lines[..count] and stopped_at == lines[count - 1]
}

test "the first of an eight-digit odometer's disguises comes without a search for the others" {
  odo = NumberMap { name: "odo", max: 99_999_999, digits: straight_digits(8) }
  plan = segments.plan(Glass { word_count: 8, word_bits: 8, numbers: [odo], icons: [stand] })
  expect plan.each_disguise(disguise => { fail Stopped { at: "{disguise}" } }) fails Stopped {
    at: "with odo[0].a dead, 70000000 reads as 10000000",
  }
}
