// Checks a number's map, and arranges its digits in banks.
part of number

internal fn plan_number(map: NumberMap, word_count: Int) -> Number fails Refusal {
  proved require word_count >= 0 and are_wired_apart(map.digits, word_count)

  claim never panics
  claim succeeds == map.is_valid()
  claim never (fails :shared_bit(_, _))
  claim if succeeds {
    identical(result.map, map) and result.min_image_size <= word_count
  }

  claim if succeeds {
    every word: Int {
      every bit: Int {
        if result.owns(word, bit) { is_wired(map.digits, word, bit) }
      }
    }
  }

  if map.max < 0 { fail :negative_max(map.name) }
  if not 1 <= map.min_digits <= map.digits.size { fail :bad_min_digits(map.name) }

  layout = plan_layout(map, word_count)
  layout.check_overflow_mark(map.name)
  layout.check_legends(map.name, map.legends)
  Number {
    name: map.name,
    max: map.max,
    legends: map.legends,
    min_image_size: layout.min_image_size,
    map: proof_only(map),
    layout,
  }
}

fn plan_layout(map: NumberMap, word_count: Int) -> Layout fails Refusal {
  proved require word_count >= 0, are_wired_apart(map.digits, word_count)
  proved require map.max >= 0, 1 <= map.min_digits <= map.digits.size

  claim never panics
  claim never (fails :shared_bit(_, _))
  claim succeeds == (are_valid_digits(map, 0) and every text in map.legends { map.can_spell(text) })
  claim if succeeds {
    identical(result.map, map) and result.min_image_size <= word_count
  }

  banks = plan_banks(map, word_count)
  mark = plan_mark(map, banks)
  legend_looks = plan_legends(map, banks)
  legend_hashes = legend_looks.map(look => hash_pictures(look.pictures))
  min_image_size = words_reached(map.digits)
  prove every bank in banks {
    every move in bank.moves { move.word < min_image_size }
  } by {
    bank.moves_a_wire(move)
  }

  Layout {
    map: proof_only(map),
    min_image_size,
    digit_count: map.digits.size,
    banks,
    mark,
    legend_looks,
    legend_hashes,
  }
}

// Plans the digits from right to left, so the rightmost one with a fault is the one that's refused.
fn plan_banks(map: NumberMap, word_count: Int) -> List<Bank> fails Refusal {
  proved require word_count >= 0, are_wired_apart(map.digits, word_count)
  proved require map.max >= 0, 1 <= map.min_digits <= map.digits.size

  claim never panics
  claim never (fails :shared_bit(_, _))
  claim succeeds == are_valid_digits(map, 0)
  claim if succeeds { are_in_a_row(result, map, 0) }

  var banks = List<Bank>(), end = map.digits.size
  var place = Place {
    weight: 1,
    max_prefix: map.max,
    is_leftmost: end == 1,
    lights_leading_zero: true,
  }

  while end > 0 {
    // The banks so far have the digits from `end` on.
    invariant 0 <= end <= map.digits.size and are_in_a_row(banks, map, end)

    start = bank_start(map, end)
    banks.push(plan_bank(map, start, end, word_count, edit place))
    end = start
  }

  banks
}

// Returns where the longest run of digits starts that ends at `end` and fits in a picture.
fn bank_start(map: NumberMap, end: Int) -> Int fails Refusal {
  proved require 0 < end <= map.digits.size

  claim succeeds == (map.digits[end - 1].wires.size <= picture_bits)
  claim if succeeds {
    0 <= result < end and wire_count(map.digits[result..end]) <= picture_bits
  }

  claim if succeeds {
    every index in result..end { map.digits[index].wires.size <= picture_bits }
  }

  var start = end, room = picture_bits
  while start > 0 and map.digits[start - 1].wires.size <= room {
    // `room` is what the digits start..end leave of the picture.
    invariant 0 <= start <= end
      and room >= 0
      and room == picture_bits - wire_count(map.digits[start..end])

    start -= 1
    room -= map.digits[start].wires.size
  }

  if start == end { fail :bad_digit(map.name, end - 1, :too_many_segments) }
  start
}

// `place` starts as that of the bank's rightmost digit, and is left as the next bank's.
fn plan_bank(map: NumberMap, start: Int, end: Int, word_count: Int, edit place: Place) -> Bank
    fails Refusal {
  proved require word_count >= 0, are_wired_apart(map.digits, word_count), map.max >= 0
  proved require 0 <= start < end <= map.digits.size, is_place_of(place, map, end - 1)
  proved require wire_count(map.digits[start..end]) <= picture_bits

  claim never panics
  claim never (fails :shared_bit(_, _))
  claim succeeds == every index in start..end { map.is_valid_digit(index) }
  claim if succeeds {
    identical(result.map, map) and result.start == start and result.end == end
  }

  claim if succeeds { is_place_of(place, map, start - 1) }

  moves = plan_moves(wired_masks(map.digits[start..end], word_count))
  prove covers_digits(moves, map, start, end)

  var digits = List<Digit>()
  for index in reverse start..end {
    // The digits to the right of this one are planned, and were valid.
    invariant digits.size == end - index and every done in index..end { map.is_valid_digit(done) }

    proof wires_have_own_slots(map.digits[index], moves, word_count)
    proof suiting_is_valid(place, map, index)
    digit = plan_digit(map.name, index, map.digits[index], place, moves) catch fault {
      fail :bad_digit(map.name, index, fault)
    }

    digits.push(digit)
    place = next_place(place, map, index)
  }

  Bank { digits, moves, map: proof_only(map), start: proof_only(start), end: proof_only(end) }
}

// Returns the place to the left of that of the digit at `index`.
fn next_place(place: Place, map: NumberMap, index: Int) -> Place {
  proved require 0 <= index < map.digits.size, map.max >= 0, is_place_of(place, map, index)

  claim never panics
  claim is_place_of(result, map, index - 1)

  Place {
    weight: if place.max_prefix > 0 { place.weight * 10 } else { place.weight },
    max_prefix: place.max_prefix / 10,
    is_leftmost: index == 1,
    lights_leading_zero: map.min_digits > map.digits.size - index,
  }
}

// Returns the bits of each word that these digits are wired to.
fn wired_masks(digits: [DigitMap], word_count: Int) -> List<u32> {
  proved require word_count >= 0 and every digit in digits { digit.is_wired_apart(word_count) }

  claim never panics
  claim result.size == word_count and result.sum(mask => mask.count_ones()) <= wire_count(digits)
  claim every word, mask in result {
    every bit in 0..32 {
      if has_bit32(mask, bit) { is_wired(digits, word, bit) }
    }
  }

  claim every digit in digits {
    every wire in digit.wires { is_lit(result, wire.word, wire.bit) }
  }

  var masks = List.filled(word_count, u32(0))
  for at, digit in digits {
    for done, wire in digit.wires {
      invariant masks.sum(mask => mask.count_ones()) <= wire_count(digits[..at]) + done

      masks[wire.word] |= u32(1) << wire.bit
    }
  }

  masks
}

fn words_reached(digits: [DigitMap]) -> Size {
  proved require every digit in digits { digit.is_wired_apart(max_words) }

  claim never panics
  claim every digit in digits {
    every wire in digit.wires { wire.word < result }
  }

  claim result == 0 or any digit in digits {
    any wire in digit.wires { wire.word + 1 == result }
  }

  var count = 0
  for digit in digits {
    for wire in digit.wires { count = max(count, wire.word + 1) }
  }

  count
}
