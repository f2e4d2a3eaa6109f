// Scatters digits and icons into a segment display's irregular wiring.

pub module

import ./changed
import ./disguise { report }
import ./glass
import ./icon { is_icon_reported, plan_icon }
import ./number { is_searched, plan_number }
import ./refusal

pub type Glass = glass.Glass
pub type NumberMap = glass.NumberMap
pub type DigitMap = glass.DigitMap
pub type Wire = glass.Wire
pub type IconMap = glass.IconMap
pub type Part = glass.Part
pub type Shapes = glass.Shapes
pub type Segment = glass.Segment
pub type Bar = glass.Bar
pub type Refusal = refusal.Refusal
pub type DigitFault = refusal.DigitFault
pub type LegendFault = refusal.LegendFault
pub type Number = number.Number
pub type Reading = number.Reading
pub type Disguise = disguise.Disguise
pub type Value = disguise.Value
pub type Icon = icon.Icon
pub type Changed = changed.Changed

pub const seven_segment: glass.Shapes = glass.seven_segment
pub const half_digit: glass.Shapes = glass.half_digit

// The fields of one glass, ready to draw. They draw on an image, which is the caller's own copy of
// the display's memory, with a u32 for each word.
pub type Plan {
  pub readonly word_count: Size,
  pub readonly numbers: List<Number>,
  pub readonly icons: List<Icon>,
}

// Checks a map, and plans its fields.
pub fn plan(map: Glass) -> Plan fails Refusal {
  claim never panics
  claim terminates
  claim succeeds == map.is_valid()
  claim if succeeds { result.is_plan_of(map) }
  claim if succeeds { glass.are_distinct(map.pins()) }
  claim if fails :shared_bit(_, _) { not glass.are_distinct(map.pins()) }

  map.check_wiring()
  proof glass.numbers_are_wired_apart(map)
  proof glass.icons_fit(map)
  numbers = map.numbers.map(each => plan_number(each, map.word_count))
  Plan { word_count: map.word_count, numbers, icons: map.icons.map(plan_icon) }
}

pub fn Plan.number(self, name: Str) -> read Number? {
  claim never allocates
  claim if result is some(found) {
    found.name == name and any each in @numbers { identical(each, found) }
  }

  claim (result is none) == every each in @numbers { each.name != name }

  @numbers.first_where(each => each.name == name)
}

pub fn Plan.icon(self, name: Str) -> read Icon? {
  claim never allocates
  claim if result is some(found) {
    found.segment.field == name and any each in @icons { identical(each, found) }
  }

  claim (result is none) == every each in @icons { each.segment.field != name }

  @icons.first_where(each => each.segment.field == name)
}

// Returns an image with every segment dark.
pub fn Plan.blank_image(self) -> List<u32> {
  claim never panics
  claim result.size == @word_count and every word in result { word == 0 }

  List.filled(@word_count, u32(0))
}

// Lists each value that one dead segment would make pass for another valid value, for every number
// and then every icon.
pub fn Plan.disguises(self) -> List<Disguise> {
  claim never panics

  var found = List<Disguise>()
  @each_disguise(each => found.push(each))
  found
}

// Visits what `disguises` lists without storing it. It stops if `visit` fails.
pub fn Plan.each_disguise<E>(self, visit: fn(Disguise) fails E) fails E {
  claim before report(found, _) {
    (any each in @numbers { found.is_real(each.map) })
      or any each in @icons { found.is_of_icon(each.map) }
  }

  claim if succeeds {
    (every each in @numbers { is_searched(each.map) })
      and every each in @icons { is_icon_reported(each.map) }
  }

  for at, each in @numbers {
    // The numbers before this one are done.
    invariant every done in @numbers[..at] { is_searched(done.map) }

    each.each_disguise(visit)
  }

  for each in @icons {
    if each.disguise() is some(found) { report(found, visit) }
  }
}

// It has a field for each of the map's, in the same order, and `word_count` words are enough for
// each.
pub spec fn Plan.is_plan_of(self, map: Glass) -> Bool {
  @word_count == map.word_count
    and @numbers.size == map.numbers.size
    and @icons.size == map.icons.size
    and (every i, each in @numbers {
      identical(each.map, map.numbers[i]) and each.min_image_size <= @word_count
    })
    and every i, each in @icons {
      each.is_plan_of(map.icons[i]) and each.min_image_size <= @word_count
    }
}
