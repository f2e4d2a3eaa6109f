// Gives one icon every bit of the largest memory, in a constant plan. It has to switch them all,
// and miss any one that's dark.
import segments { Glass, IconMap, Part, Plan }

const bit_count = 64 * 32

// The parts go round the words, and past `bit_count` they repeat.
fn glass_with(part_count: Int) -> Glass {
  parts = List.filled_by(part_count, index => Part(index % 64, index / 64 % 32))
  backlight = IconMap { name: "backlight", word: 0, bit: 0, further_parts: copy parts[1..] }
  Glass { word_count: 64, word_bits: 32, icons: [backlight] }
}

const plan: Plan = segments.plan(glass_with(bit_count))

fn main() {
  icon = plan.icon("backlight") else panic("it's in the map")
  var image = plan.blank_image()
  if icon.show(true, edit image).count() != 64 or image != List.filled(64, u32.max_value()) {
    panic("it didn't light every bit")
  }

  for pin in 0..bit_count {
    image[pin / 32] &= ~(u32(1) << (pin % 32))
    if icon.read(image) is not none { panic("it reads as a value with bit {pin} dark") }
    if icon.show(true, edit image).list() != [pin / 32] or icon.read(image) != true {
      panic("bit {pin} wasn't lit again")
    }
  }

  if icon.show(false, edit image).count() != 64 or image != plan.blank_image() {
    panic("it didn't darken every bit")
  }

  if not plan.disguises().is_empty() { panic("it has a disguise") }

  var reason = "no refusal"
  _ = segments.plan(glass_with(1_000_000)) catch e { reason = "{e}" }
  if reason != "backlight[0] and backlight[2048] are both wired to word 0 bit 0" {
    panic("a million parts gave: {reason}")
  }

  Console.print("all {bit_count} parts are switched together")
}
