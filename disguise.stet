// What a dead segment can hide.
import ./glass { NumberMap, Segment }

// A valid value of a number or of an icon. A legend's text is Frozen to keep a Value small, as an
// odometer's list has millions.
pub type Value = number(Int) | overflow | legend(Frozen<Text>) | on | off

// If the segment `dead` stays dark, then a field that was told to show `shown` looks like a healthy
// one that shows `seen`, apart from any stray leading zeros. The disguises of one segment share
// their `dead`.
pub data Disguise { dead: Frozen<Segment>, shown: Value, seen: Value }

Value is Shown {
  fn text(self) -> Text {
    match self {
      :number(value) => "{value}"
      :overflow => "overflow"
      :legend(text) => "\"{text}\""
      :on => "on"
      :off => "off"
    }
  }
}

Disguise is Shown {
  fn text(self) -> Text { "with {@dead} dead, {@shown} reads as {@seen}" }
}

// A number's value as NumberMap.is_disguised takes it, or -2 if it's no value of a number.
pub spec fn Value.as_int(self) -> Int {
  match self {
    :number(value) if value >= 0 => value
    :overflow => -1
    else => -2
  }
}

// It names a segment of the field, and the field really has this disguise.
pub spec fn Disguise.is_real(self, map: NumberMap) -> Bool {
  map.has_segment(@dead)
    and map.is_disguised(@dead.word, @dead.bit, @shown.as_int(), @seen.as_int())
}

pub spec fn Disguise.is_about(self, word: Int, bit: Int, shown: Int, seen: Int) -> Bool {
  @dead.word == word and @dead.bit == bit and @shown.as_int() == shown and @seen.as_int() == seen
}
