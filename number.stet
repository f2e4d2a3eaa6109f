// A field of digits, which shows a number, the overflow mark or a legend.
part drawing
part fixed_looks
part fixed_search
part padding
part planning
part reading
part search
part proofs/disguises
part proofs/fixed_looks
part proofs/number
part proofs/padding

import splitmix
import ./changed { Changed }
import ./digit {
  Digit, Place, glyph_fades, glyph_has_shape, glyphs_are_seen, masks_are_apart, plan_digit,
  suiting_is_valid, wires_have_own_slots, zero_is_seen,
}
import ./disguise { Disguise, Value, report }
import ./glass {
  DigitMap, NumberMap, Segment, are_wired_apart, has_letter, is_lit, is_wired, legend_code,
  legend_index, max_words, overflow_code, prefixes_keep_order,
}
import ./refusal { LegendFault, Refusal }
import ./shifts {
  Move, are_apart, covers, deposit, gather, matches, picture_bit, picture_bits, plan_moves, slot,
  span, span_has_only_slots,
}

// Neighboring digits that share one picture. Nine seven-segment digits fit, so most numbers have
// only one. Digits are kept from right to left, and so are a number's banks.
type Bank {
  digits: List<Digit>,
  moves: List<Move>,

  // It has the digits start..end of this map.
  map: ProofOnly<NumberMap>,
  start: ProofOnly<Int>,
  end: ProofOnly<Int>,
}
  claim are_apart(@moves) and are_wired_apart(@map.digits, max_words)
  claim 0 <= @start < @end <= @map.digits.size and @digits.size == @end - @start
  claim covers_digits(@moves, @map, @start, @end) and every move in @moves { move.mask != 0 }
  claim every at, digit in @digits { is_planned(digit, @map, @end - 1 - at, @moves) }

// What it takes to draw and read a field. Its digits are valid, but its overflow mark and its
// legends may still look like other values, as it's by drawing and reading that they're checked.
type Layout {
  map: ProofOnly<NumberMap>,
  min_image_size: Size,
  digit_count: Size,
  banks: List<Bank>,
  mark: FixedLook,
  legend_looks: List<FixedLook>,
  legend_hashes: List<u64>,  // A hash of each one's pictures.
}
  claim @map.max >= 0 and every index in 0..@map.digits.size { @map.is_valid_digit(index) }
  claim 1 <= @map.min_digits <= @map.digits.size and @digit_count == @map.digits.size
  claim are_in_a_row(@banks, @map, 0) and @banks.size > 0
  claim @mark.code == overflow_code and @mark.is_for(@banks)
  claim @legend_looks.size == @map.legends.size and are_legend_looks(@legend_looks, @banks)
  claim are_hashes_of(@legend_hashes, @legend_looks)
  claim @min_image_size <= max_words and every bank in @banks {
    every move in bank.moves { move.word < @min_image_size }
  }

// A field whose map has passed every check.
pub type Number {
  pub readonly name: Text,
  pub readonly max: Int,
  pub readonly legends: List<Text>,
  pub readonly min_image_size: Size,       // One more than the last word that it's wired to.
  pub readonly map: ProofOnly<NumberMap>,  // The map that it was planned from.
  layout: Layout,
}
  claim @map.is_valid()
  claim @name == @map.name and @max == @map.max and @legends == @map.legends
  claim identical(@layout.map, @map) and @min_image_size == @layout.min_image_size
