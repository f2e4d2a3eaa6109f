import runtime
import segments { Glass, IconMap, Part }
import sim
import tasks
import ./helpers { field, number_of, straight }

// Returns the kind of panic that a call ends in. One of the kind "Requires" comes on the way in,
// before anything has been written.
fn panic_of(call: concurrent fn()) -> Text? {
  sim.allow_panics(9)
  tasks.isolated(() => call()) catch _ { return runtime.last_stop()?.kind }
  none
}

test "a number refuses an image that lacks one of its words, before it writes any" {
  number = number_of(field("n", 99, [straight(0), straight(4)]))
  size = each(0, 1, 4, 5)
  value = each(47, 100)
  expected: Text? = if size == 5 { none } else { "Requires" }
  expect number.min_image_size == 5
  expect panic_of(() => { _ = number.read(List.filled(size, u32(0))) }) == expected
  expect panic_of(() => {
    var image = List.filled(size, u32(0))
    _ = number.show(value, edit image)
  }) == expected
}

test "a legend's update does the same, whether or not the field lists it" {
  number = number_of(field("n", 99, [straight(0), straight(4)], legends: ["Lo", ""]))
  size = each(0, 1, 4, 5)
  text = each("Lo", "", "Hi")
  expected: Text? = if size == 5 { none } else { "Requires" }
  expect panic_of(() => {
    var image = List.filled(size, u32(0))
    _ = number.show_legend(text, edit image)
  }) == expected
}

test "an icon refuses an image that lacks its word" {
  lamp = IconMap { name: "lamp", word: 2, bit: 0 }
  plan = segments.plan(Glass { word_count: 4, word_bits: 8, icons: [lamp] })
  size = each(0, 2, 3)
  expected: Text? = if size == 3 { none } else { "Requires" }
  expect panic_of(() => { _ = plan.icons[0].read(List.filled(size, u32(0))) }) == expected
  expect panic_of(() => {
    var image = List.filled(size, u32(0))
    _ = plan.icons[0].show(true, edit image)
  }) == expected
}

test "an icon refuses an image that lacks any part's word, before it writes any" {
  (first, second, third) = each((2, 0, 1), (0, 2, 1), (0, 1, 2))
  further_parts: List<Part> = [Part(second, 0), Part(third, 0)]
  lamp = IconMap { name: "lamp", word: first, bit: 0, further_parts }
  icon = segments.plan(Glass { word_count: 4, word_bits: 8, icons: [lamp] }).icons[0]
  size = each(0, 1, 2, 3)
  expected: Text? = if size == 3 { none } else { "Requires" }
  expect icon.min_image_size == 3
  expect panic_of(() => { _ = icon.read(List.filled(size, u32(0))) }) == expected
  expect panic_of(() => {
    var image = List.filled(size, u32(0))
    _ = icon.show(true, edit image)
  }) == expected
}
