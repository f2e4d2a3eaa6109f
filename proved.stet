// Laws about planning a map and then using the plan. This file is only here for its proofs, and the
// package's users can't import it.
import ./glass { Glass, NumberMap, are_distinct, halves_are_apart, is_wired, number_pins }
import ./segments

// Updating a number changes no segment of another number, and no icon.
pub fn show_number(map: Glass, index: Size, value: Int, edit image: [u32]) {
  require index < map.numbers.size

  claim every word in 0..image.size {
    every bit in 0..32 {
      if has_bit32(image[word], bit) != has_bit32((old image)[word], bit) {
        is_wired(map.numbers[index].digits, word, bit)
          and (every i, other in map.numbers {
            i == index or not is_wired(other.digits, word, bit)
          })
          and every icon in map.icons { icon.word != word or icon.bit != bit }
      }
    }
  }

  plan = segments.plan(map)
  proof fields_are_apart(map)
  _ = plan.numbers[index].show(value, edit image)
}

// Updating an icon changes no segment of a number, and no other icon.
pub fn show_icon(map: Glass, index: Size, is_on: Bool, edit image: [u32]) {
  require index < map.icons.size

  claim every word in 0..image.size {
    every bit in 0..32 {
      if has_bit32(image[word], bit) != has_bit32((old image)[word], bit) {
        (every i, icon in map.icons { (i == index) == (icon.word == word and icon.bit == bit) })
          and every number in map.numbers { not is_wired(number.digits, word, bit) }
      }
    }
  }

  plan = segments.plan(map)
  proof fields_are_apart(map)
  _ = plan.icons[index].show(is_on, edit image)
}

proof fn fields_are_apart(map: Glass) {
  require are_distinct(map.pins())

  claim every i, a in map.icons {
    every j, b in map.icons { i == j or a.word != b.word or a.bit != b.bit }
  }

  claim every icon in map.icons {
    every number in map.numbers { not is_wired(number.digits, icon.word, icon.bit) }
  }

  claim every i, a in map.numbers {
    every j, b in map.numbers {
      every word: Int {
        every bit: Int {
          i == j or not is_wired(a.digits, word, bit) or not is_wired(b.digits, word, bit)
        }
      }
    }
  }

  prove every j in 0..map.numbers.size {
    every i in 0..j { share_no_bit(map.numbers[i], map.numbers[j]) }
  } by {
    numbers_are_apart(map.numbers, j)
  }
}

spec fn share_no_bit(a: NumberMap, b: NumberMap) -> Bool {
  every digit in a.digits {
    every wire in digit.wires { not is_wired(b.digits, wire.word, wire.bit) }
  }
}

proof fn numbers_are_apart(numbers: [NumberMap], j: Int) {
  require 0 <= j < numbers.size, are_distinct(number_pins(numbers))

  claim every i in 0..j { share_no_bit(numbers[i], numbers[j]) }

  spec before = number_pins(numbers[..j])
  spec after = number_pins(numbers[j..])
  prove number_pins(numbers) == before + after
  halves_are_apart(before, after)
  prove every i in 0..j {
    every digit in numbers[i].digits {
      every wire in digit.wires { before.has((wire.word, wire.bit)) }
    }
  }

  prove every digit in numbers[j].digits {
    every wire in digit.wires { after.has((wire.word, wire.bit)) }
  }
}
