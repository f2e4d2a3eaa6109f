import random
import segments { Reading }
import ./generators { noise, random_glass }
import ./model

fn differing_words(before: [u32], after: [u32]) -> List<Int> {
  List.filled_by(before.size, word => word).filter(word => before[word] != after[word])
}

fn random_value(edit rng: random.Rng, max: Int) -> Int {
  [0, max, max + 1, -1, rng.below(max + 1), rng.below(max + 1), rng.below(120)][rng.below(7)]
}

// The image starts as noise, so that a stray write shows whether it sets a bit or clears one.
test "updates match the plain version, and leave every other field reading the same" (seed: u64) {
  var rng = random.new(seed)
  glass = random_glass(edit rng, 12)
  plan = segments.plan(glass)
  var image = noise(edit rng, glass.word_count), expected = copy image
  var readings = plan.numbers.map(number => number.read(image))
  var lamps = glass.icons.map(icon => model.read_icon(icon, image))

  for _ in 0..40 {
    before = copy image
    i = rng.below(3)
    changed = if rng.below(4) == 0 {
      is_on = rng.below(2) == 0
      lamps[i] = is_on
      model.show_icon(glass.icons[i], is_on, edit expected)
      plan.icons[i].show(is_on, edit image)
    } else if rng.below(3) == 0 {
      legends = glass.numbers[i].legends
      index = rng.below(legends.size + 1)
      text = legends.get(index) else "1"
      readings[i] = if index < legends.size { :legend(index) } else { :overflow }
      model.show_legend(glass.numbers[i], text, edit expected)
      plan.numbers[i].show_legend(text, edit image)
    } else {
      value = random_value(edit rng, glass.numbers[i].max)
      readings[i] = if 0 <= value <= glass.numbers[i].max { :number(value) } else { :overflow }
      model.show(glass.numbers[i], value, edit expected)
      plan.numbers[i].show(value, edit image)
    }

    expect image == expected
    expect changed.list() == differing_words(before, image)
    expect plan.numbers.map(number => number.read(image)) == readings
    expect plan.icons.map(icon => icon.read(image)) == lamps
  }
}

test "a damaged image reads as the value that it looks like, or else as unreadable" (seed: u64) {
  var rng = random.new(seed)
  glass = random_glass(edit rng, 3)
  map = glass.numbers[0]
  number = segments.plan(glass).numbers[0]
  looks = model.valid_looks(map)

  var image = noise(edit rng, glass.word_count)
  for _ in 0..200 {
    model.show(map, random_value(edit rng, map.max), edit image)
    if rng.below(3) == 0 and rng.choice(map.legends) is some(text) {
      model.show_legend(map, text, edit image)
    }

    wires = map.digits[rng.below(map.digits.size)].wires
    is_wiped = rng.below(4) == 0
    for wire in wires {
      if is_wiped or rng.below(3) == 0 {
        model.set_bit(edit image, wire.word, wire.bit, not is_wiped and rng.below(2) == 0)
      }
    }

    expect number.read(image) == (looks.get(model.look(map, image)) else Reading.unreadable)
  }
}

test "moving any segment onto the bit of an icon gets the map refused" (seed: u64) {
  var rng = random.new(seed)
  var glass = random_glass(edit rng, 4)
  parts = model.parts(glass.icons[rng.below(3)])
  other = parts[rng.below(parts.size)]
  edit digits = glass.numbers[rng.below(3)].digits
  edit wires = digits[rng.below(digits.size)].wires
  edit wire = wires[rng.below(wires.size)]
  (wire.word, wire.bit) = (other.word, other.bit)
  expect segments.plan(glass) fails :shared_bit(_, _)
}
