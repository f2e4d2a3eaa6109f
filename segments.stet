// Scatters digits and icons into a segment display's irregular wiring.

pub module

import ./changed
import ./glass
import ./icon { plan_icon }
import ./refusal

pub type Glass = glass.Glass
pub type NumberMap = glass.NumberMap
pub type DigitMap = glass.DigitMap
pub type Wire = glass.Wire
pub type IconMap = glass.IconMap
pub type Shapes = glass.Shapes
pub type Segment = glass.Segment
pub type Bar = glass.Bar
pub type Refusal = refusal.Refusal
pub type Icon = icon.Icon
pub type Changed = changed.Changed

pub const seven_segment: glass.Shapes = glass.seven_segment
pub const half_digit: glass.Shapes = glass.half_digit

// The fields of one glass, ready to draw. They draw on an image, which is the caller's own copy of
// the display's memory, with a u32 for each word.
pub type Plan { pub readonly word_count: Int, pub readonly icons: List<Icon> }

// Checks a map, and plans its fields.
pub fn plan(map: Glass) -> Plan fails Refusal {
  map.check_wiring()
  Plan { word_count: map.word_count, icons: map.icons.map(plan_icon) }
}

pub fn Plan.icon(self, name: Str) -> read Icon? {
  @icons.first_where(each => each.segment.field == name)
}

// Returns an image with every segment dark.
pub fn Plan.blank_image(self) -> List<u32> { List.filled(@word_count, u32(0)) }
