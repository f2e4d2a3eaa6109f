// Scatters digits and icons into a segment display's irregular wiring.

pub module

import ./changed
import ./glass
import ./refusal

pub type Glass = glass.Glass
pub type NumberMap = glass.NumberMap
pub type DigitMap = glass.DigitMap
pub type Wire = glass.Wire
pub type IconMap = glass.IconMap
pub type Shapes = glass.Shapes
pub type Segment = glass.Segment
pub type Bar = glass.Bar
pub type Refusal = refusal.Refusal
pub type Changed = changed.Changed

pub const seven_segment: glass.Shapes = glass.seven_segment
pub const half_digit: glass.Shapes = glass.half_digit
