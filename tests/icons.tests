import segments { Glass, IconMap, Plan }

fn indicators() -> Plan {
  left = IconMap { name: "left", word: 0, bit: 0 }
  right = IconMap { name: "right", word: 63, bit: 31 }
  segments.plan(Glass { word_count: 64, word_bits: 32, icons: [left, right] })
}

test "an icon changes its own bit, and names its word only if that changed" {
  plan = indicators()
  right = plan.icon("right") else panic("it's in the map")
  others = each(u32(0), 0x7fff_ffff)
  var image = List.filled(64, others)

  expect right.show(false, edit image).is_empty()
  expect right.show(true, edit image).list() == [63]
  expect image == List.filled(63, others) + [others | 0x8000_0000] and right.read(image) == true
  expect right.show(true, edit image).is_empty()
  expect right.show(false, edit image).list() == [63]
  expect image == List.filled(64, others) and right.read(image) == false
}

test "icons are found by name, and start dark" {
  plan = indicators()
  expect plan.icon("left")?.segment.bit == 0 and plan.icon("horn") is none
  expect plan.blank_image() == List.filled(64, u32(0))
}

test "a plan is refused if two icons share a bit" {
  icons: List<IconMap> = [
    IconMap { name: "left", word: 0, bit: 2 },
    IconMap { name: "right", word: 0, bit: 2 },
  ]

  expect segments.plan(Glass { word_count: 1, word_bits: 4, icons }) fails :shared_bit(_, _)
}
