import segments { Glass, IconMap, Part }

fn icon_on(name: Str, parts: [(Int, Int)]) -> IconMap {
  further_parts = parts[1..].map(((word, bit)) => Part(word, bit))
  IconMap { name, word: parts[0].0, bit: parts[0].1, further_parts }
}

fn arrows(left: [(Int, Int)] = [(0, 1), (2, 7)], stand: (Int, Int) = (2, 0)) -> Glass {
  right = icon_on("right", [(1, 0), (0, 3), (0, 2)])
  Glass {
    word_count: 3,
    word_bits: 8,
    icons: [icon_on("left", left), right, icon_on("stand", [stand])],
  }
}

fn refusal(glass: Glass) -> Text {
  _ = segments.plan(glass) catch e { return "{e}" }
  "accepted"
}

test "a part that the memory doesn't have is named by its count, unless it's the only one" {
  (word, bit) = each((3, 0), (-1, 0), (0, 8), (0, -1), (Int.max_value(), Int.min_value()))
  fault = "is wired to word {word} bit {bit}, which the memory doesn't have"
  expect refusal(arrows()) == "accepted"
  expect refusal(arrows(left: [(0, 1), (word, bit)])) == "left[1] {fault}"
  expect refusal(arrows(left: [(word, bit), (2, 7)])) == "left[0] {fault}"
  expect refusal(arrows(stand: (word, bit))) == "stand {fault}"
}

test "a part can't share a bit, even with another part of its own icon" {
  expect refusal(arrows(left: [(0, 1), (0, 1)]))
    == "left[0] and left[1] are both wired to word 0 bit 1"
  expect refusal(arrows(left: [(0, 1), (2, 7), (1, 5), (2, 7)]))
    == "left[1] and left[3] are both wired to word 2 bit 7"
  expect refusal(arrows(left: [(0, 1), (0, 2)]))
    == "left[1] and right[2] are both wired to word 0 bit 2"
  expect refusal(arrows(stand: (1, 0))) == "right[0] and stand are both wired to word 1 bit 0"
}
