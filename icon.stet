// A field of one segment, which is on or off.
import ./changed { Changed, WordIndex }
import ./disguise { Disguise }
import ./glass { IconMap, Segment }

pub type Icon { pub readonly segment: Segment, word: WordIndex, mask: u32 }

// The map's wiring has to have been checked.
internal fn plan_icon(map: IconMap) -> Icon {
  Icon { segment: map.segment(), word: map.word, mask: u32(1) << map.bit }
}

// Turns the icon on or off, and returns its word if that changed.
pub fn Icon.show(self, is_on: Bool, edit image: [u32]) -> Changed {
  claim never allocates

  flips = (image[@word] ^ if is_on { @mask } else { 0 }) & @mask
  image[@word] ^= flips
  Changed { bits: u64(Int(flips != 0)) << @word }
}

// Returns whether the icon is on.
pub fn Icon.read(self, image: [u32]) -> Bool {
  claim never allocates

  image[@word] & @mask != 0
}

// A dead icon looks like one that's off.
internal fn Icon.disguise(self) -> Disguise {
  Disguise { dead: Frozen.of(@segment), shown: :on, seen: :off }
}
