// A field of one or more segments, its parts, which are on or off together.
import ./changed { Changed, WordIndex }
import ./disguise { Disguise, report }
import ./glass { IconMap, Part, Segment, has_part, max_words }

// Parts that are in one word.
type Group { word: WordIndex, mask: u32 }

// Most icons have one part, so part 0 is kept out of the list, where it would be slower to reach.
pub type Icon {
  pub readonly segment: Segment,         // Its part 0.
  pub readonly min_image_size: Size,     // One more than the last word that it's wired to.
  pub readonly map: ProofOnly<IconMap>,  // The map that it was planned from.
  first: Group,
  further: List<Group>,
}
  claim @segment.is_part(@map, 0)
  claim @map.fits(@min_image_size) and every group in @further { group.word < @min_image_size }
  claim @first.word == @map.word and 0 <= @map.bit < 32 and @first.mask == u32(1) << @map.bit
  claim are_grouped(@map.further_parts, @further)

internal fn plan_icon(map: IconMap) -> Icon {
  proved require map.fits(max_words)

  claim never panics
  claim result.is_plan_of(map)
  claim any bit in 0..32 { map.is_wired(result.min_image_size - 1, bit) }

  var last_word = map.word
  for each in map.further_parts { last_word = max(last_word, each.word) }

  Icon {
    segment: map.segments()[0],
    min_image_size: last_word + 1,
    map: proof_only(map),
    first: Group { word: map.word, mask: u32(1) << map.bit },
    further: group_by_word(map.further_parts),
  }
}

fn group_by_word(parts: [Part]) -> List<Group> {
  proved require every each in parts { 0 <= each.word < max_words and 0 <= each.bit < 32 }

  claim never panics
  claim are_grouped(parts, result)
  claim every group in result {
    any each in parts { each.word == group.word }
  }

  var masks = [u32(0); max_words]
  for at, each in parts {
    // The masks have the bits of the parts so far, and no bit that isn't a part's.
    invariant every done in parts[..at] { has_bit32(masks[done.word], done.bit) }
    invariant every word in 0..max_words {
      every bit in 0..32 {
        if has_bit32(masks[word], bit) { has_part(parts, word, bit) }
      }
    }

    masks[each.word] |= u32(1) << each.bit
  }

  var groups = List<Group>()
  for word, mask in masks {
    // The parts in the words before this one have their groups.
    invariant every each in parts { each.word >= word or covers(groups, each.word, each.bit) }

    if mask != 0 { groups.push(Group { word, mask }) }
  }

  groups
}

// Lights or darkens all of the icon's parts. Returns the words that changed.
pub fn Icon.show(self, is_on: Bool, edit image: [u32]) -> Changed {
  require image.size >= @min_image_size, "the image is too short for this icon"

  claim never allocates
  claim never panics
  claim terminates
  claim @map.shows(is_on, image) and @read(image) == is_on
  claim every word in 0..image.size {
    every bit in 0..32 {
      @owns(word, bit) or has_bit32(image[word], bit) == has_bit32((old image)[word], bit)
    }
  }

  claim result.names_changes(old image, image)

  fill = fill_for(is_on)
  var changed = @first.show(fill, edit image)
  for at, group in @further {
    // The parts so far are as was asked, and every other bit is as it was.
    invariant every word in 0..image.size {
      every bit in 0..32 {
        has_bit32(image[word], bit)
          == if (word == @map.word and bit == @map.bit) or covers(@further[..at], word, bit) {
            is_on
          } else {
            has_bit32((old image)[word], bit)
          }
      }
    }

    // Bits only change toward the fill, so a word that has changed can't change back.
    invariant every word in 0..image.size {
      (image[word] ^ (old image)[word]) & (image[word] ^ fill) == 0
    }

    invariant changed.names_changes(old image, image)

    changed = changed.union(group.show(fill, edit image))
  }

  changed
}

// Returns whether the icon is on, or none if only some of its parts are lit, as no update would
// leave it that way.
pub fn Icon.read(self, image: [u32]) -> Bool? {
  require image.size >= @min_image_size, "the image is too short for this icon"

  claim never allocates
  claim never panics
  claim terminates
  claim (result == true) == @map.shows(true, image)
  claim (result == false) == @map.shows(false, image)

  is_on = image[@first.word] & @first.mask != 0
  if @further.is_empty() { return is_on }
  fill = fill_for(is_on)
  if @further.all(group => group.flips(fill, image) == 0) { is_on } else { none }
}

// A word that's all lit or all dark. The loops take this and not a Bool, which they'd branch on.
fn fill_for(is_on: Bool) -> u32 {
  if is_on { u32.max_value() } else { 0 }
}

// Returns the group's bits that differ from the fill.
fn Group.flips(self, fill: u32, image: [u32]) -> u32 { (image[@word] ^ fill) & @mask }

fn Group.show(self, fill: u32, edit image: [u32]) -> Changed {
  flips = @flips(fill, image)
  image[@word] ^= flips
  Changed { bits: u64(Int(flips != 0)) << @word }
}

// A dead icon of one part looks like one that's off. With more parts, the others still light.
internal fn Icon.disguise(self) -> Disguise? {
  claim (result is none) == (@map.further_parts.size > 0)
  claim if result is some(found) {
    found.dead == @segment and found.shown is :on and found.seen is :off
  }

  if @segment.part is not none { return none }
  Disguise { dead: Frozen.of(@segment), shown: :on, seen: :off }
}

// The icon's disguise has been reported, if it has one.
pub spec fn is_icon_reported(map: IconMap) -> Bool {
  map.further_parts.size > 0 or any report(disguise, _) returned _ { disguise.is_of_icon(map) }
}

spec fn covers(groups: [Group], word: Int, bit: Int) -> Bool {
  any group in groups { group.word == word and has_bit32(group.mask, bit) }
}

// The groups have the bits of these parts, and no others.
spec fn are_grouped(parts: [Part], groups: [Group]) -> Bool {
  (every each in parts { covers(groups, each.word, each.bit) }) and every group in groups {
    every bit in 0..32 {
      if has_bit32(group.mask, bit) { has_part(parts, group.word, bit) }
    }
  }
}

// Whether an update may write this bit.
pub spec fn Icon.owns(self, word: Int, bit: Int) -> Bool { @map.is_wired(word, bit) }

pub spec fn Icon.is_plan_of(self, map: IconMap) -> Bool { identical(@map, map) }
