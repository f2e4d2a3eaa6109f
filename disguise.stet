// What a dead segment can hide.
import ./glass { IconMap, NumberMap, Segment, legend_index, overflow_code }

// A valid value of a number or of an icon. A legend's text is Frozen to keep a Value small, as an
// odometer's list has millions.
pub type Value = number(Int) | overflow | legend(Frozen<Text>) | on | off

// If the segment `dead` stays dark, then a field that was told to show `shown` looks like a healthy
// one that shows `seen`, apart from its count of leading zeros. The disguises of one segment share
// their `dead`.
pub data Disguise { dead: Frozen<Segment>, shown: Value, seen: Value }

Value is Shown {
  fn text(self) -> Text {
    match self {
      :number(value) => "{value}"
      :overflow => "overflow"
      :legend(text) => "\"{text}\""
      :on => "on"
      :off => "off"
    }
  }
}

Disguise is Shown {
  fn text(self) -> Text { "with {@dead} dead, {@shown} reads as {@seen}" }
}

// Claims can't name the calls of `visit`, so they name these. Don't call `visit` any other way.
internal inline fn report<E>(disguise: Disguise, visit: fn(Disguise) fails E) fails E {
  visit(disguise)
}

// It's the field's value that has this code.
pub spec fn Value.stands_for(self, map: NumberMap, code: Int) -> Bool {
  match self {
    :number(number) => number == code and code >= 0
    :overflow => code == overflow_code
    :legend(text) => map.is_legend(code) and text == map.legends[legend_index(code)]
    :on | :off => false
  }
}

// It names a segment of the field, and the field really has this disguise.
pub spec fn Disguise.is_real(self, map: NumberMap) -> Bool {
  map.has_segment(@dead) and any shown in map.lowest()..=map.max {
    @shown.stands_for(map, shown) and any seen in map.lowest()..=map.max {
      @seen.stands_for(map, seen) and map.is_disguised(@dead.word, @dead.bit, shown, seen)
    }
  }
}

// The icon has one part, and passes for off when that's dead.
pub spec fn Disguise.is_of_icon(self, map: IconMap) -> Bool {
  map.further_parts.size == 0 and @dead.is_part(map, 0) and @shown is :on and @seen is :off
}

pub spec fn Disguise.is_about(
  self,
  map: NumberMap,
  word: Int,
  bit: Int,
  shown: Int,
  seen: Int,
) -> Bool {
  @dead.word == word
    and @dead.bit == bit
    and @shown.stands_for(map, shown)
    and @seen.stands_for(map, seen)
}
