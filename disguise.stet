// What a dead segment can hide.
import ./glass { Segment }

// A valid value of a number or of an icon.
pub type Value = number(Int) | overflow | on | off

// If the segment `dead` stays dark, then a field that was told to show `shown` looks exactly like a
// healthy one that shows `seen`. The disguises of one segment share their `dead`.
pub data Disguise { dead: Frozen<Segment>, shown: Value, seen: Value }

Value is Shown {
  fn text(self) -> Text {
    match self {
      :number(value) => "{value}"
      :overflow => "overflow"
      :on => "on"
      :off => "off"
    }
  }
}

Disguise is Shown {
  fn text(self) -> Text { "with {@dead} dead, {@shown} reads as {@seen}" }
}
