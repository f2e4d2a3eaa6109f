// A field of digits, which shows a number, the overflow mark or a legend.
part legend_search
part fixed_looks
part padding
part search
part proofs/disguises
part proofs/fixed_looks
part proofs/number
part proofs/padding

import splitmix
import ./changed { Changed }
import ./digit {
  Digit, Place, glyph_fades, glyph_has_shape, glyphs_are_seen, masks_are_apart, plan_digit,
  suiting_is_valid, wires_have_own_slots, zero_is_seen,
}
import ./disguise { Disguise, Value, report }
import ./glass {
  DigitMap, NumberMap, Segment, Wire, are_wired_apart, has_letter, is_lit, is_wired, legend_code,
  legend_index, max_words, overflow_code, prefixes_keep_order,
}
import ./refusal { LegendFault, Refusal }
import ./shifts {
  Move, are_apart, covers, deposit, gather, matches, picture_bit, picture_bits, plan_moves, slot,
  slots_differ, span, span_has_only_slots,
}

// Neighboring digits that share one picture. Nine seven-segment digits fit, so most numbers have
// only one. Digits are kept from right to left, and so are a number's banks.
type Bank {
  digits: List<Digit>,
  moves: List<Move>,

  // It has the digits start..end of this map.
  map: ProofOnly<NumberMap>,
  start: ProofOnly<Int>,
  end: ProofOnly<Int>,
}
  claim are_apart(@moves) and are_wired_apart(@map.digits, max_words)
  claim 0 <= @start < @end <= @map.digits.size and @digits.size == @end - @start
  claim covers_digits(@moves, @map, @start, @end) and every move in @moves { move.mask != 0 }
  claim every at, digit in @digits { is_planned(digit, @map, @end - 1 - at, @moves) }

pub type Number {
  pub readonly name: Text,
  pub readonly max: Int,
  pub readonly legends: List<Text>,
  pub readonly min_image_size: Size,       // One more than the last word that it's wired to.
  pub readonly map: ProofOnly<NumberMap>,  // The map that it was planned from.
  digit_count: Size,
  banks: List<Bank>,
  mark: FixedLook,
  legend_looks: List<FixedLook>,
  legend_hashes: List<u64>,  // A hash of each one's pictures.
}
  claim @name == @map.name and @max == @map.max and @max >= 0
  claim 1 <= @map.min_digits <= @map.digits.size and @digit_count == @map.digits.size
  claim are_in_a_row(@banks, @map, 0) and @banks.size > 0
  claim every index in 0..@map.digits.size { @map.is_valid_digit(index) }
  claim @mark.code == overflow_code and @mark.is_for(@banks)
  claim @legends == @map.legends and @legend_looks.size == @map.legends.size
  claim are_legend_looks(@legend_looks, @banks) and are_hashes_of(@legend_hashes, @legend_looks)
  claim @min_image_size <= max_words and every bank in @banks {
    every move in bank.moves { move.word < @min_image_size }
  }

// A field is unreadable if no update would leave it that way, as in an image that's blank or
// damaged. A legend is given by its index in the field's `legends`.
pub type Reading = number(Int) | overflow | legend(Int) | unreadable

internal fn plan_number(map: NumberMap, word_count: Int) -> Number fails Refusal {
  proved require word_count >= 0 and are_wired_apart(map.digits, word_count)

  claim never panics
  claim succeeds == map.is_valid()
  claim never (fails :shared_bit(_, _))
  claim if succeeds {
    identical(result.map, map) and result.min_image_size <= word_count
  }

  claim if succeeds {
    every word: Int {
      every bit: Int {
        if result.owns(word, bit) { is_wired(map.digits, word, bit) }
      }
    }
  }

  if map.max < 0 { fail :negative_max(map.name) }
  if not 1 <= map.min_digits <= map.digits.size { fail :bad_min_digits(map.name) }

  var banks = List<Bank>(), end = map.digits.size, max_prefix = map.max, weight = u64(1)
  while end > 0 {
    invariant end <= map.digits.size
      and are_in_a_row(banks, map, end)
      and max_prefix == map.prefix(end - 1, map.max)

    invariant every index in end..map.digits.size {
      map.digits[index].wires.size <= 64 and map.is_valid_digit(index)
    }

    invariant is_power_of_ten(weight) and weighs(weight, map, end - 1)

    start = bank_start(map, end)
    moves = plan_moves(wired_masks(map.digits[start..end], word_count))
    prove every index in start..end { map.digits[index] == map.digits[start..end][index - start] }
    prove covers_digits(moves, map, start, end)

    var digits = List<Digit>()
    for index in reverse start..end {
      invariant digits.size == end - index and max_prefix == map.prefix(index - 1, map.max)
      invariant every at, done in digits { is_planned(done, map, end - 1 - at, moves) }
      invariant every done in index..map.digits.size { map.is_valid_digit(done) }
      invariant is_power_of_ten(weight) and weighs(weight, map, index - 1)

      proof wires_have_own_slots(map.digits[index], moves, word_count)
      lights_leading_zero = index >= map.digits.size - map.min_digits
      place = Place { weight, max_prefix, is_leftmost: index == 0, lights_leading_zero }
      proof suiting_is_valid(place, map, index)
      digit = plan_digit(map.name, index, map.digits[index], place, moves) catch fault {
        fail :bad_digit(map.name, index, fault)
      }

      digits.push(digit)
      proof next_weight(weight, map, index)
      if max_prefix > 0 { weight *= 10 }
      max_prefix /= 10
    }

    banks.push(Bank {
      digits,
      moves,
      map: proof_only(map),
      start: proof_only(start),
      end: proof_only(end),
    })

    end = start
  }

  min_image_size = words_reached(map.digits)
  prove every bank in banks {
    every move in bank.moves { move.word < min_image_size }
  } by {
    bank.moves_a_wire(move)
  }

  mark = plan_mark(map, banks)
  legend_looks = plan_legends(map, banks)
  legend_hashes = legend_looks.map(look => hash_pictures(look.pictures))
  number = Number {
    name: map.name,
    max: map.max,
    legends: map.legends,
    min_image_size,
    map: proof_only(map),
    digit_count: map.digits.size,
    banks,
    mark,
    legend_looks,
    legend_hashes,
  }

  number.check_overflow_mark()
  number.check_legends()
  number
}

fn words_reached(digits: [DigitMap]) -> Size {
  proved require every digit in digits { digit.is_wired_apart(max_words) }

  claim never panics
  claim every digit in digits {
    every wire in digit.wires { wire.word < result }
  }

  claim result == 0 or any digit in digits {
    any wire in digit.wires { wire.word + 1 == result }
  }

  var count = 0
  for digit in digits {
    for wire in digit.wires { count = max(count, wire.word + 1) }
  }

  count
}

// Returns the bits of each word that these digits are wired to.
fn wired_masks(digits: [DigitMap], word_count: Int) -> List<u32> {
  proved require word_count >= 0 and every digit in digits { digit.is_wired_apart(word_count) }

  claim never panics
  claim result.size == word_count and result.sum(mask => mask.count_ones()) <= wire_count(digits)
  claim every word, mask in result {
    every bit in 0..32 {
      if has_bit32(mask, bit) { is_wired(digits, word, bit) }
    }
  }

  claim every digit in digits {
    every wire in digit.wires { is_lit(result, wire.word, wire.bit) }
  }

  var masks = List.filled(word_count, u32(0))
  for at, digit in digits {
    invariant masks.sum(mask => mask.count_ones()) <= wire_count(digits[..at])

    for done, wire in digit.wires {
      invariant masks.sum(mask => mask.count_ones()) <= wire_count(digits[..at]) + done

      masks[wire.word] |= u32(1) << wire.bit
    }
  }

  masks
}

// Returns where the longest run of digits starts that ends at `end` and fits in a picture.
fn bank_start(map: NumberMap, end: Int) -> Int fails Refusal {
  proved require 0 < end <= map.digits.size

  claim succeeds == (map.digits[end - 1].wires.size <= picture_bits)
  claim if succeeds {
    0 <= result < end and wire_count(map.digits[result..end]) <= picture_bits
  }

  claim if succeeds {
    every index in result..end { map.digits[index].wires.size <= picture_bits }
  }

  var start = end, room = picture_bits
  while start > 0 and map.digits[start - 1].wires.size <= room {
    invariant 0 <= start <= end
      and room >= 0
      and room == picture_bits - wire_count(map.digits[start..end])

    start -= 1
    room -= map.digits[start].wires.size
  }

  if start == end { fail :bad_digit(map.name, end - 1, :too_many_segments) }
  start
}

// Shows a value, or the overflow mark if it's outside 0 to `max`. Returns the words that changed.
pub fn Number.show(self, value: Int, edit image: [u32]) -> Changed {
  require image.size >= @min_image_size, "the image is too short for this number"

  claim never allocates
  claim never panics
  claim terminates
  claim @map.shows(@map.for_number(value), image)
  claim @keeps_other_bits(old image, image) and result.names_changes(old image, image)

  if not 0 <= value <= @max { return @draw_look(@mark, edit image) }

  var changed = Changed {}, prefix = u64(value)
  for at, bank in @banks {
    // The banks so far show the value, and `changed` names just the words that they changed.
    invariant @is_drawn_up_to(at, value, old image, image)
      and changed.names_changes(old image, image)
    invariant prefix == @map.prefix(edge(@banks, at, @map) - 1, value)

    var picture = u64(0)
    for done, digit in bank.digits {
      invariant bank.pictures_up_to(picture, value, done)
        and prefix == @map.prefix(bank.end - 1 - done, value)

      proof prefixes_keep_order(@map, bank.end - 1 - done, value, @max)
      proof bank.adding_a_glyph(picture, value, done)
      picture |= digit.glyph(prefix)
      prefix /= 10
    }

    spec before = image
    written = deposit(bank.moves, picture, edit image)
    proof bank.picture_is_seen(picture, value, image)
    proof @drawing_a_bank(at, value, old image, before, image)
    changed = changed.union(written)
  }

  changed
}

// Returns what the field shows in an image.
pub fn Number.read(self, image: [u32]) -> Reading {
  require image.size >= @min_image_size, "the image is too short for this number"

  claim never allocates
  claim never panics
  claim terminates
  claim every value: Int {
    (result == :number(value)) == (@map.fits(value) and @map.shows(value, image))
  }

  claim (result is :overflow) == (result is not :number(_) and @map.shows(overflow_code, image))
  claim if result is :legend(index) {
    0 <= index < @legends.size and @map.shows(legend_code(index), image)
  }

  claim if result is :unreadable {
    every value in @map.lowest()..=@max { not @map.shows(value, image) }
  }

  if @read_number(image) is some(value) { return :number(value) }
  if @shows_look(@mark, image) { return :overflow }
  if @read_legend(image) is some(legend) { :legend(legend) } else { :unreadable }
}

fn Number.read_number(self, image: [u32]) -> Int? {
  proved require image.size >= @min_image_size

  claim never panics
  claim every value: Int {
    (result == value) == (@map.fits(value) and @map.shows(value, image))
  }

  @read_from(0, image)
}

// Reads the digits from `first` on, as a number that needs none of those before them.
inline fn Number.read_from(self, first: Int, image: [u32]) -> Int? {
  proved require image.size >= @min_image_size and 0 <= first < @map.digits.size

  claim never panics
  claim every value: Int {
    (result == value) == (@map.fits(value) and shows_from(@map, first, value, image))
  }

  @read_prefix(first, @digit_count, image)
}

// Reads just the digits first..end in that way, and returns the prefix of the last of them.
inline fn Number.read_prefix(self, first: Int, end: Int, image: [u32]) -> Int? {
  proved require image.size >= @min_image_size and 0 <= first < end <= @digit_count

  claim never panics
  claim if result is some(prefix) { 0 <= prefix <= @map.prefix(end - 1, @max) }
  claim every value in 0..=@max {
    (result == @map.prefix(end - 1, value)) == shows_up_to(@map, first, end, value, image)
  }

  var prefix = 0, index = 0
  for at, bank in reverse @banks {
    invariant index == edge(@banks, at, @map) and index <= end

    // The digits so far look like just the values that have this prefix.
    invariant is_read_up_to(@map, first, index, prefix, image)

    picture = gather(bank.moves, image)
    for left, digit in reverse bank.digits {
      invariant index == bank.end - left and index <= end
      invariant is_read_up_to(@map, first, index, prefix, image)

      if index == end { return prefix }
      if index >= first {
        next = digit.read(picture, prefix)
        proof bank.reading_a_digit(first, left, picture, prefix, next, image)
        prefix = try next
      }

      index += 1
    }
  }

  prefix
}

// Whether an update may write this bit.
pub spec fn Number.owns(self, word: Int, bit: Int) -> Bool {
  any bank in @banks { covers(bank.moves, word, bit) }
}

// Two images differ only in bits that the field owns.
pub spec fn Number.keeps_other_bits(self, before: [u32], after: [u32]) -> Bool {
  before.size == after.size and every word in 0..after.size {
    every bit in 0..32 {
      @owns(word, bit) or has_bit32(after[word], bit) == has_bit32(before[word], bit)
    }
  }
}
