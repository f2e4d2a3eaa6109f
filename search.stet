// Finds the values of a number that a dead segment would disguise.
part of number

// Lists each value that one dead segment would make pass for another valid value. Segments come in
// the map's order, and each one's numbers in rising order, followed by any case with the overflow
// mark. Its cases with a legend come last, by the value shown: numbers rising, the overflow mark,
// and then legends in the map's order.
pub fn Number.disguises(self) -> List<Disguise> {
  claim never panics
  claim terminates

  var found = List<Disguise>()
  @each_disguise(disguise => found.push(disguise))
  found
}

// Visits what `disguises` lists without storing it, as an odometer has millions. It stops if
// `visit` fails.
pub fn Number.each_disguise<E>(self, visit: fn(Disguise) fails E) fails E {
  claim before report(disguise, _) { disguise.is_real(@map) }
  claim if succeeds { are_reported_up_to(@map, @map.digits.size) }

  var index = 0
  for at, bank in reverse @layout.banks {
    // The digits to the left of this bank are done.
    invariant index == edge(@layout.banks, at, @map) and are_reported_up_to(@map, index)

    for left, digit in reverse bank.digits {
      invariant index == bank.end - left and are_reported_up_to(@map, index)

      for done, dead in digit.segments {
        invariant every i, wire in @map.digits[index].wires {
          if i < done { are_reported(@map, wire.word, wire.bit) }
        }

        dead_in_picture = picture_bit(bank.moves, dead.word, dead.bit)
        vanishing = @vanishing_prefix(index, dead)
        proof bank.proposes_enough(left, done, dead_in_picture, vanishing)
        spec own = @map.digits[index].wires[done]
        prove dead.word == own.word and dead.bit == own.bit
        @each_disguise_by(Frozen.of(dead), digit, dead_in_picture, vanishing, visit)
      }

      index += 1
    }
  }
}

// Returns the prefix of this digit for which nothing so far is lit but the dead segment. What's
// left of that passes for dark leading zeros. It can be above 9, as a numeral may be dark.
fn Number.vanishing_prefix(self, index: Int, dead: Segment) -> Int? {
  proved require 0 <= index < @layout.digit_count
    and 0 <= dead.word < max_words
    and 0 <= dead.bit < 32

  claim never panics
  claim is_vanishing_prefix(result, @map, index, dead.word, dead.bit)

  var image = [u32(0); max_words]
  image[dead.word] = u32(1) << dead.bit
  proof seeing_one_segment(@map, index + 1, dead.word, dead.bit, image)
  @layout.read_number(image, dropped: @layout.digit_count - 1 - index)
}

// The digit only proposes values, which saves trying them all. Each is then drawn and damaged, to
// see what it passes for.
fn Number.each_disguise_by<E>(
  self,
  dead: Frozen<Segment>,
  digit: Digit,
  dead_in_picture: u64,
  vanishing: Int?,
  visit: fn(Disguise) fails E,
) fails E {
  proved require @map.has_segment(dead) and 0 <= dead.word < max_words and 0 <= dead.bit < 32
  proved require proposes(digit, dead_in_picture, vanishing, @map, dead.word, dead.bit)

  claim before report(disguise, _) { disguise.is_real(@map) }
  claim if succeeds { are_reported(@map, dead.word, dead.bit) }

  var image = [u32(0); max_words]

  weight = digit.place.weight
  var prefix = -1
  while digit.next_suspect_prefix(dead_in_picture, vanishing, prefix) is some(next) {
    invariant every value in 0..=@max {
      if value / weight <= prefix { is_reported(@map, dead.word, dead.bit, value) }
    }

    decreases digit.place.max_prefix - prefix

    proof values_with_prefix(next, weight, @max)
    first = u64(next) * weight
    last = min(first + weight - 1, u64(@max))
    @each_disguise_among(Int(first), Int(last), dead, edit image, visit)
    prefix = next
  }

  @each_overflow_disguise(dead, edit image, visit)
  @each_number_as_legend(dead, edit image, visit)
  @each_overflow_as_legend(dead, edit image, visit)
  @each_disguised_legend(dead, edit image, visit)
}

// Visits the numbers that first..=last would pass for. `image` is only scratch space.
fn Number.each_disguise_among<E>(
  self,
  first: Int,
  last: Int,
  dead: Frozen<Segment>,
  edit image: [u32; max_words],
  visit: fn(Disguise) fails E,
) fails E {
  proved require @map.has_segment(dead) and 0 <= dead.word < max_words and 0 <= dead.bit < 32
  proved require 0 <= first
    and last <= @max
    and every value in first..=last { @map.lights(value, dead.word, dead.bit) }

  claim before report(disguise, _) { disguise.is_real(@map) }
  claim if succeeds {
    every value in first..=last { is_reported(@map, dead.word, dead.bit, value) }
  }

  for value in first..=last {
    invariant every done in first..value { is_reported(@map, dead.word, dead.bit, done) }

    _ = @show(value, edit image)
    spec healthy = image
    image[dead.word] &= ~(u32(1) << dead.bit)
    proof darkening(@map, dead.word, dead.bit, value, healthy, image)

    // A number that has only lost a leading zero passes for itself.
    if @layout.passes_for_number(image) is some(seen) and seen != value {
      report(Disguise { dead, shown: :number(value), seen: :number(seen) }, visit)
    }
  }
}

// A segment has at most one disguise with the overflow mark, as `shown` if the mark lights it, and
// otherwise as `seen`.
fn Number.each_overflow_disguise<E>(
  self,
  dead: Frozen<Segment>,
  edit image: [u32; max_words],
  visit: fn(Disguise) fails E,
) fails E {
  proved require @map.has_segment(dead) and 0 <= dead.word < max_words and 0 <= dead.bit < 32

  claim before report(disguise, _) { disguise.is_real(@map) }
  claim if succeeds { is_mark_reported(@map, dead.word, dead.bit) }

  _ = @layout.draw_look(@layout.mark, edit image)
  spec healthy = image
  is_in_mark = flip(dead, edit image)
  proof flipping_a_segment(@map, dead, overflow_code, healthy, image)
  if is_in_mark {
    seen = @layout.passes_for_number(image) else return
    report(Disguise { dead, shown: :overflow, seen: :number(seen) }, visit)
  } else {
    // This is the image before the damage, so an update has to have drawn it.
    shown = @layout.read_number(image) else return
    prove @map.fits(shown) and @map.is_disguised(dead.word, dead.bit, shown, overflow_code)
    report(Disguise { dead, shown: :number(shown), seen: :overflow }, visit)
  }
}

pub spec fn was_reported(map: NumberMap, word: Int, bit: Int, shown: Int, seen: Int) -> Bool {
  any report(disguise, _) returned _ { disguise.is_about(map, word, bit, shown, seen) }
}

// Every disguise by the segment on this bit has been reported.
spec fn are_reported(map: NumberMap, word: Int, bit: Int) -> Bool {
  every shown in map.lowest()..=map.max {
    every seen in map.lowest()..=map.max {
      if map.is_disguised(word, bit, shown, seen) { was_reported(map, word, bit, shown, seen) }
    }
  }
}

// The same goes for each segment of the first `count` digits.
pub spec fn are_reported_up_to(map: NumberMap, count: Int) -> Bool {
  every index, digit in map.digits {
    if index < count {
      every wire in digit.wires { are_reported(map, wire.word, wire.bit) }
    }
  }
}
