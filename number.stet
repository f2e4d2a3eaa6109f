// A field of digits, which shows a number, the overflow mark or a legend.
part legend_search
part fixed_looks
part padding
part planning
part search
part proofs/disguises
part proofs/fixed_looks
part proofs/number
part proofs/padding

import splitmix
import ./changed { Changed }
import ./digit {
  Digit, Place, glyph_fades, glyph_has_shape, glyphs_are_seen, masks_are_apart, plan_digit,
  suiting_is_valid, wires_have_own_slots, zero_is_seen,
}
import ./disguise { Disguise, Value, report }
import ./glass {
  DigitMap, NumberMap, Segment, Wire, are_wired_apart, has_letter, is_lit, is_wired, legend_code,
  legend_index, max_words, overflow_code, prefixes_keep_order,
}
import ./refusal { LegendFault, Refusal }
import ./shifts {
  Move, are_apart, covers, deposit, gather, matches, picture_bit, picture_bits, plan_moves, slot,
  slots_differ, span, span_has_only_slots,
}

// Neighboring digits that share one picture. Nine seven-segment digits fit, so most numbers have
// only one. Digits are kept from right to left, and so are a number's banks.
type Bank {
  digits: List<Digit>,
  moves: List<Move>,

  // It has the digits start..end of this map.
  map: ProofOnly<NumberMap>,
  start: ProofOnly<Int>,
  end: ProofOnly<Int>,
}
  claim are_apart(@moves) and are_wired_apart(@map.digits, max_words)
  claim 0 <= @start < @end <= @map.digits.size and @digits.size == @end - @start
  claim covers_digits(@moves, @map, @start, @end) and every move in @moves { move.mask != 0 }
  claim every at, digit in @digits { is_planned(digit, @map, @end - 1 - at, @moves) }

pub type Number {
  pub readonly name: Text,
  pub readonly max: Int,
  pub readonly legends: List<Text>,
  pub readonly min_image_size: Size,       // One more than the last word that it's wired to.
  pub readonly map: ProofOnly<NumberMap>,  // The map that it was planned from.
  digit_count: Size,
  banks: List<Bank>,
  mark: FixedLook,
  legend_looks: List<FixedLook>,
  legend_hashes: List<u64>,  // A hash of each one's pictures.
}
  claim @name == @map.name and @max == @map.max and @max >= 0
  claim 1 <= @map.min_digits <= @map.digits.size and @digit_count == @map.digits.size
  claim are_in_a_row(@banks, @map, 0) and @banks.size > 0
  claim every index in 0..@map.digits.size { @map.is_valid_digit(index) }
  claim @mark.code == overflow_code and @mark.is_for(@banks)
  claim @legends == @map.legends and @legend_looks.size == @map.legends.size
  claim are_legend_looks(@legend_looks, @banks) and are_hashes_of(@legend_hashes, @legend_looks)
  claim @min_image_size <= max_words and every bank in @banks {
    every move in bank.moves { move.word < @min_image_size }
  }

// A field is unreadable if no update would leave it that way, as in an image that's blank or
// damaged. A legend is given by its index in the field's `legends`.
pub type Reading = number(Int) | overflow | legend(Int) | unreadable

// Shows a value, or the overflow mark if it's outside 0 to `max`. Returns the words that changed.
pub fn Number.show(self, value: Int, edit image: [u32]) -> Changed {
  require image.size >= @min_image_size, "the image is too short for this number"

  claim never allocates
  claim never panics
  claim terminates
  claim @map.shows(@map.for_number(value), image)
  claim @keeps_other_bits(old image, image) and result.names_changes(old image, image)

  if not 0 <= value <= @max { return @draw_look(@mark, edit image) }

  var changed = Changed {}, prefix = u64(value)
  for at, bank in @banks {
    // The banks so far show the value, and `changed` names just the words that they changed.
    invariant @is_drawn_up_to(at, value, old image, image)
      and changed.names_changes(old image, image)
    invariant prefix == @map.prefix(edge(@banks, at, @map) - 1, value)

    var picture = u64(0)
    for done, digit in bank.digits {
      invariant bank.pictures_up_to(picture, value, done)
        and prefix == @map.prefix(bank.end - 1 - done, value)

      proof prefixes_keep_order(@map, bank.end - 1 - done, value, @max)
      proof bank.adding_a_glyph(picture, value, done)
      picture |= digit.glyph(prefix)
      prefix /= 10
    }

    spec before = image
    written = deposit(bank.moves, picture, edit image)
    proof bank.picture_is_seen(picture, value, image)
    proof @drawing_a_bank(at, value, old image, before, image)
    changed = changed.union(written)
  }

  changed
}

// Returns what the field shows in an image.
pub fn Number.read(self, image: [u32]) -> Reading {
  require image.size >= @min_image_size, "the image is too short for this number"

  claim never allocates
  claim never panics
  claim terminates
  claim every value: Int {
    (result == :number(value)) == (@map.fits(value) and @map.shows(value, image))
  }

  claim (result is :overflow) == (result is not :number(_) and @map.shows(overflow_code, image))
  claim if result is :legend(index) {
    0 <= index < @legends.size and @map.shows(legend_code(index), image)
  }

  claim if result is :unreadable {
    every value in @map.lowest()..=@max { not @map.shows(value, image) }
  }

  if @read_number(image) is some(value) { return :number(value) }
  if @shows_look(@mark, image) { return :overflow }
  if @read_legend(image) is some(legend) { :legend(legend) } else { :unreadable }
}

fn Number.read_number(self, image: [u32]) -> Int? {
  proved require image.size >= @min_image_size

  claim never panics
  claim every value: Int {
    (result == value) == (@map.fits(value) and @map.shows(value, image))
  }

  @read_from(0, image)
}

// Reads the digits from `first` on, as a number that needs none of those before them.
inline fn Number.read_from(self, first: Int, image: [u32]) -> Int? {
  proved require image.size >= @min_image_size and 0 <= first < @map.digits.size

  claim never panics
  claim every value: Int {
    (result == value) == (@map.fits(value) and shows_from(@map, first, value, image))
  }

  @read_prefix(first, @digit_count, image)
}

// Reads just the digits first..end in that way, and returns the prefix of the last of them.
inline fn Number.read_prefix(self, first: Int, end: Int, image: [u32]) -> Int? {
  proved require image.size >= @min_image_size and 0 <= first < end <= @digit_count

  claim never panics
  claim if result is some(prefix) { 0 <= prefix <= @map.prefix(end - 1, @max) }
  claim every value in 0..=@max {
    (result == @map.prefix(end - 1, value)) == shows_up_to(@map, first, end, value, image)
  }

  var prefix = 0, index = 0
  for at, bank in reverse @banks {
    invariant index == edge(@banks, at, @map) and index <= end

    // The digits so far look like just the values that have this prefix.
    invariant is_read_up_to(@map, first, index, prefix, image)

    picture = gather(bank.moves, image)
    for left, digit in reverse bank.digits {
      invariant index == bank.end - left and index <= end
      invariant is_read_up_to(@map, first, index, prefix, image)

      if index == end { return prefix }
      if index >= first {
        next = digit.read(picture, prefix)
        proof bank.reading_a_digit(first, left, picture, prefix, next, image)
        prefix = try next
      }

      index += 1
    }
  }

  prefix
}

// Whether an update may write this bit.
pub spec fn Number.owns(self, word: Int, bit: Int) -> Bool {
  any bank in @banks { covers(bank.moves, word, bit) }
}

// Two images differ only in bits that the field owns.
pub spec fn Number.keeps_other_bits(self, before: [u32], after: [u32]) -> Bool {
  before.size == after.size and every word in 0..after.size {
    every bit in 0..32 {
      @owns(word, bit) or has_bit32(after[word], bit) == has_bit32(before[word], bit)
    }
  }
}
