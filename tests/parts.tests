import segments { Glass, Icon, IconMap, NumberMap, Part, Plan }
import ./helpers { refusal, straight }

fn icon_on(name: Str, parts: [(Int, Int)]) -> IconMap {
  further_parts = parts[1..].map(((word, bit)) => Part(word, bit))
  IconMap { name, word: parts[0].0, bit: parts[0].1, further_parts }
}

fn arrows(left: [(Int, Int)] = [(0, 1), (2, 7)], stand: (Int, Int) = (2, 0)) -> Glass {
  right = icon_on("right", [(1, 0), (0, 3), (0, 2)])
  Glass {
    word_count: 3,
    word_bits: 8,
    icons: [icon_on("left", left), right, icon_on("stand", [stand])],
  }
}

fn find(plan: Plan, name: Str) -> read Icon { plan.icon(name) else panic("it's in the map") }

fn readings(plan: Plan, image: [u32]) -> List<Bool?> { plan.icons.map(icon => icon.read(image)) }

test "a part that the memory doesn't have is named by its count, unless it's the only one" {
  (word, bit) = each((3, 0), (-1, 0), (0, 8), (0, -1), (Int.max_value(), Int.min_value()))
  fault = "is wired to word {word} bit {bit}, which the memory doesn't have"
  expect refusal(arrows()) == "accepted"
  expect refusal(arrows(left: [(0, 1), (word, bit)])) == "left[1] {fault}"
  expect refusal(arrows(left: [(word, bit), (2, 7)])) == "left[0] {fault}"
  expect refusal(arrows(stand: (word, bit))) == "stand {fault}"
}

test "a part can't share a bit, even with another part of its own icon" {
  expect refusal(arrows(left: [(0, 1), (0, 1)]))
    == "left[0] and left[1] are both wired to word 0 bit 1"
  expect refusal(arrows(left: [(0, 1), (2, 7), (1, 5), (2, 7)]))
    == "left[1] and left[3] are both wired to word 2 bit 7"
  expect refusal(arrows(left: [(0, 1), (0, 2)]))
    == "left[1] and right[2] are both wired to word 0 bit 2"
  expect refusal(arrows(stand: (1, 0))) == "right[0] and stand are both wired to word 1 bit 0"
}

test "segments of two fields that would be written alike are each given their field's name" {
  var glass = Glass { word_count: 2, word_bits: 8 }
  glass.icons = [icon_on("left", [(0, 7), (1, 0)]), icon_on("left[1]", [(1, 0)])]
  expect refusal(glass)
    == `left[1] of the field "left" and left[1] of the field "left[1]" are both wired to word 1 bit 0`

  glass.icons[1] = icon_on("stand", [(1, 0)])
  expect refusal(glass) == "left[1] and stand are both wired to word 1 bit 0"

  glass.icons[1] = icon_on("left[1]", [(1, 1)])
  expect refusal(glass) == "accepted"
}

test "one update switches all of an icon's parts, and names the words that changed" {
  plan = segments.plan(arrows())
  var image = plan.blank_image()
  expect readings(plan, image) == [false, false, false]

  expect find(plan, "left").show(true, edit image).list() == [0, 2]
  expect image == [0x02, 0x00, 0x80] and readings(plan, image) == [true, false, false]
  expect find(plan, "left").show(true, edit image).is_empty()

  expect find(plan, "right").show(true, edit image).list() == [0, 1]
  expect image == [0x0e, 0x01, 0x80]
  expect find(plan, "stand").show(true, edit image).list() == [2]
  expect image == [0x0e, 0x01, 0x81]
  expect find(plan, "left").show(false, edit image).list() == [0, 2]
  expect image == [0x0c, 0x01, 0x01] and readings(plan, image) == [false, true, true]
}

test "turning an icon off darkens only its own parts" {
  plan = segments.plan(arrows())
  var image = [u32(0xff); 3]
  expect find(plan, "right").show(false, edit image).list() == [0, 1]
  expect image == [0xf3, 0xfe, 0xff] and readings(plan, image) == [true, false, true]
}

test "an icon's parts can share a word with a number" {
  gear = NumberMap { name: "gear", max: 9, digits: [straight(0)] }
  eco = icon_on("eco", [(0, 7), (1, 0)])
  plan = segments.plan(Glass { word_count: 2, word_bits: 8, numbers: [gear], icons: [eco] })
  var image = plan.blank_image()

  _ = plan.numbers[0].show(7, edit image)
  expect image == [0x07, 0x00]
  expect find(plan, "eco").show(true, edit image).list() == [0, 1] and image == [0x87, 0x01]
  expect plan.numbers[0].show(1, edit image).list() == [0] and image == [0x86, 0x01]
  expect plan.numbers[0].read(image) == :number(1) and readings(plan, image) == [true]
}

test "an icon can have a part in every word" {
  words = List.filled_by(64, word => word)
  border = icon_on("border", words.map(word => (word, 31)))
  plan = segments.plan(Glass { word_count: 64, word_bits: 32, icons: [border] })
  var image = plan.blank_image()

  expect find(plan, "border").show(true, edit image).list() == words
  expect image == List.filled(64, u32(0x8000_0000))
  expect find(plan, "border").show(false, edit image).list() == words
  expect image == plan.blank_image()
}

test "a partly lit icon is neither on nor off, and an update changes just the words that it must" {
  right = segments.plan(arrows()).icons[1]
  low = each(u32(0x00), 0x04, 0x08, 0x0c)
  high = each(u32(0), 1)
  var image = [low, high, 0]
  expected: Bool? = match (low, high) {
    (0x0c, 1) => true
    (0x00, 0) => false
    else => none
  }

  expect right.read(image) == expected

  is_on = each(true, false)
  changed = right.show(is_on, edit image)
  expect image == (if is_on { [0x0c, 1, 0] } else { [0, 0, 0] }) and right.read(image) == is_on
  expect changed.has(0) == (image[0] != low) and changed.has(1) == (image[1] != high)
}

test "only an icon of one part passes for off when a segment is dead" {
  expect segments.plan(arrows()).disguises().map(disguise => "{disguise}")
    == ["with stand dead, on reads as off"]
  expect segments.plan(arrows(left: each([(0, 1), (0, 0)], [(0, 1), (1, 1)]))).disguises().size == 1
  expect segments.plan(arrows(left: [(0, 1)])).disguises().map(disguise => "{disguise.dead}")
    == ["left", "stand"]
}
