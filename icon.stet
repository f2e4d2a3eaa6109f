// A field of one segment, which is on or off.
import ./changed { Changed, WordIndex }
import ./disguise { Disguise }
import ./glass { IconMap, Segment, is_lit, max_words }

pub type Icon { pub readonly segment: Segment, word: WordIndex, mask: u32 }
  claim @mask != 0
  claim @word == @segment.word and 0 <= @segment.bit < 32 and @mask == u32(1) << @segment.bit

internal fn plan_icon(map: IconMap) -> Icon {
  proved require 0 <= map.word < max_words and 0 <= map.bit < 32

  claim result.is_plan_of(map)
  claim every word: Int {
    every bit in 0..32 {
      result.owns(word, bit) == (word == map.word and bit == map.bit)
    }
  }

  Icon { segment: map.segments()[0], word: map.word, mask: u32(1) << map.bit }
}

// Turns the icon on or off, and returns its word if that changed.
pub fn Icon.show(self, is_on: Bool, edit image: [u32]) -> Changed {
  require image.size > @segment.word, "the image is too short for this icon"

  claim never allocates
  claim never panics
  claim @read(image) == is_on
  claim every word in 0..image.size {
    every bit in 0..32 {
      @owns(word, bit) or has_bit32(image[word], bit) == has_bit32((old image)[word], bit)
    }
  }

  claim every word: Int {
    result.has(word) == (0 <= word < image.size and image[word] != (old image)[word])
  }

  flips = (image[@word] ^ if is_on { @mask } else { 0 }) & @mask
  image[@word] ^= flips
  Changed { bits: u64(Int(flips != 0)) << @word }
}

// Returns whether the icon is on.
pub fn Icon.read(self, image: [u32]) -> Bool {
  require image.size > @segment.word, "the image is too short for this icon"

  claim never allocates
  claim never panics
  claim result == is_lit(image, @segment.word, @segment.bit)

  image[@word] & @mask != 0
}

// A dead icon looks like one that's off.
internal fn Icon.disguise(self) -> Disguise {
  claim result.dead == @segment and result.shown is :on and result.seen is :off

  Disguise { dead: Frozen.of(@segment), shown: :on, seen: :off }
}

// Whether an update may write this bit.
pub spec fn Icon.owns(self, word: Int, bit: Int) -> Bool {
  word == @word and 0 <= bit < 32 and has_bit32(@mask, bit)
}

pub spec fn Icon.is_plan_of(self, map: IconMap) -> Bool {
  @segment.field == map.name
    and @segment.bar is none
    and @segment.word == map.word
    and @segment.bit == map.bit
}
