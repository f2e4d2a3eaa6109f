// Takes the same short ride behind two versions of the glass, and then kills a segment.
import segments { Changed, DigitMap, Disguise, Glass, IconMap, Number, Plan }
import ./glasses { mark_1, mark_2 }

const low_percent = 10

data Frame { kmh: Int, percent: Int, is_turning_left: Bool = false, is_blinking_off: Bool = false }

const ride = [
  Frame { kmh: 0, percent: 100 },
  Frame { kmh: 47, percent: 99, is_turning_left: true },
  Frame { kmh: 48, percent: 99, is_turning_left: true },
  Frame { kmh: 250, percent: 98 },
  Frame { kmh: 25, percent: 9 },
  Frame { kmh: 25, percent: 9, is_blinking_off: true },
]

fn take_ride(glass: Glass, plan: Plan) {
  speed = plan.number("speed") else panic("every glass has a speed")
  charge = plan.number("charge") else panic("every glass has a charge")
  left = plan.icon("left") else panic("every glass has a left indicator")

  var image = plan.blank_image()
  for frame in ride {
    changed = speed.show(frame.kmh, edit image)
      .union(show_charge(charge, frame, edit image))
      .union(left.show(frame.is_turning_left, edit image))

    // Firmware would send these words to the controller.
    writes = changed.map(word => "{word}={image[word].hex(glass.word_bits / 4)}")
    print_glass(glass, image, "{frame.kmh} km/h, {frame.percent}%: write {writes.join(" ")}")
  }
}

// A low battery blinks "Lo".
fn show_charge(charge: Number, frame: Frame, edit image: [u32]) -> Changed {
  if frame.percent >= low_percent { return charge.show(frame.percent, edit image) }
  charge.show_legend(if frame.is_blinking_off { "" } else { "Lo" }, edit image)
}

fn kill_a_segment(glass: Glass, plan: Plan) {
  speed = plan.number("speed") else panic("every glass has a speed")
  disguises = speed.disguises()
  Console.print("\nA dead segment can disguise the speed in {disguises.size} ways. The worst:")

  worst = disguises.max_by(each => {
    if each.shown is :number(shown) and each.seen is :number(seen) { shown - seen } else { 0 }
  }) else return

  print_disguise(glass, speed, worst)

  Console.print("\nIt can raise a false alarm too:")
  print_disguise(glass, speed, disguises.first_where(each => each.seen is :legend(_)) else return)
}

fn print_disguise(glass: Glass, speed: Number, disguise: Disguise) {
  :number(kmh) = disguise.shown else return

  var image = List.filled(glass.word_count, u32(0))
  _ = speed.show(kmh, edit image)
  image[disguise.dead.word] &= ~(u32(1) << disguise.dead.bit)
  print_glass(glass, image, "{disguise}")
}

// Draws what the rider would see, from the wiring and the image alone.
fn print_glass(glass: Glass, image: [u32], caption: Str) {
  var rows: List<Text> = ["", "", ""]
  for number in glass.numbers {
    for digit in number.digits {
      for row, letters in [" a ", "fgb", "edc"] {
        for column, letter in letters.char_list() {
          rows[row].add(
            if not is_lit(digit, letter, image) { " " } else if column == 1 { "_" } else { "|" }
          )
        }
      }
    }

    for edit row in rows { row.add("   ") }
  }

  lamps = glass.icons.filter(icon => is_all_lit(icon, image))
  rows[1].add(lamps.map(icon => "[{icon.name}]").join(" "))
  rows[2].add(caption)
  for row in rows { Console.print(row.trim_end()) }
}

fn is_lit(digit: DigitMap, letter: Char, image: [u32]) -> Bool {
  digit.wires.any(wire => wire.letter == letter and is_set(image, wire.word, wire.bit))
}

fn is_all_lit(icon: IconMap, image: [u32]) -> Bool {
  is_set(image, icon.word, icon.bit)
    and icon.further_parts.all(each => is_set(image, each.word, each.bit))
}

fn is_set(image: [u32], word: Int, bit: Int) -> Bool { (image[word] >> bit) & 1 == 1 }

fn main() {
  Console.print("Mark 1")
  take_ride(mark_1, segments.plan(mark_1))

  Console.print("\nMark 2")
  plan = segments.plan(mark_2)
  take_ride(mark_2, plan)
  kill_a_segment(mark_2, plan)
}
