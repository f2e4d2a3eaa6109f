// Finds the values of a number that a dead segment would disguise.
part of number

// The search for what one dead segment of a number disguises.
type Search { number: read Number, dead: Frozen<Segment> }
  claim @number.map.has_segment(@dead) and 0 <= @dead.word < max_words and 0 <= @dead.bit < 32

// An image to try looks on. What it held before doesn't matter.
type Scratch = [u32; max_words]

// Lists each value that one dead segment would make pass for another valid value. Segments come in
// the map's order, and each one's numbers in rising order, followed by any case with the overflow
// mark. Its cases with a legend come last, by the value shown: numbers rising, the overflow mark,
// and then legends in the map's order.
pub fn Number.disguises(self) -> List<Disguise> {
  claim never panics
  claim terminates

  var found = List<Disguise>()
  @each_disguise(disguise => found.push(disguise))
  found
}

// Visits what `disguises` lists without storing it, as an odometer has millions. It stops if
// `visit` fails.
pub fn Number.each_disguise<E>(self, visit: fn(Disguise) fails E) fails E {
  claim before report(disguise, _) { disguise.is_real(@map) }
  claim if succeeds { is_searched(@map) }

  var index = 0
  for at, bank in reverse @layout.banks {
    // The digits to the left of this bank are done.
    invariant index == edge(@layout.banks, at, @map) and is_searched_up_to(@map, index)

    for left, digit in reverse bank.digits {
      invariant index == bank.end - left and is_searched_up_to(@map, index)

      for done, dead in digit.segments {
        invariant every i, wire in @map.digits[index].wires {
          if i < done { is_segment_searched(@map, wire.word, wire.bit) }
        }

        spec own = @map.digits[index].wires[done]
        prove dead.word == own.word and dead.bit == own.bit
        search = Search { number: self, dead: Frozen.of(dead) }
        dead_in_picture = picture_bit(bank.moves, dead.word, dead.bit)
        vanishing = search.vanishing_prefix(index)
        proof bank.proposes_enough(left, done, dead_in_picture, vanishing)
        search.each_disguise(digit, dead_in_picture, vanishing, visit)
      }

      index += 1
    }
  }
}

// Returns the prefix of this digit for which nothing so far is lit but the dead segment. What's
// left of that passes for dark leading zeros. It can be above 9, as a numeral may be dark.
fn Search.vanishing_prefix(self, index: Int) -> Int? {
  proved require 0 <= index < @number.layout.digit_count

  claim never panics
  claim is_vanishing_prefix(result, @number.map, index, @dead.word, @dead.bit)

  var image = [u32(0); max_words]
  image[@dead.word] = u32(1) << @dead.bit
  proof seeing_one_segment(@number.map, index + 1, @dead.word, @dead.bit, image)
  @number.layout.read_number(image, dropped: @number.layout.digit_count - 1 - index)
}

// The digit only proposes values, which saves trying them all. Each is then drawn and damaged, to
// see what it passes for.
fn Search.each_disguise<E>(
  self,
  digit: Digit,
  dead_in_picture: u64,
  vanishing: Int?,
  visit: fn(Disguise) fails E,
) fails E {
  spec map = @number.map
  proved require proposes(digit, dead_in_picture, vanishing, map, @dead.word, @dead.bit)

  claim before report(disguise, _) { disguise.is_real(map) }
  claim if succeeds { is_segment_searched(map, @dead.word, @dead.bit) }

  var image = [u32(0); max_words]

  weight = digit.place.weight
  var prefix = -1
  while digit.next_suspect_prefix(dead_in_picture, vanishing, prefix) is some(next) {
    invariant every shown in 0..=map.max {
      if shown / weight <= prefix {
        every seen in 0..=map.max { is_reported(map, @dead.word, @dead.bit, shown, seen) }
      }
    }

    decreases digit.place.max_prefix - prefix

    proof values_with_prefix(next, weight, map.max)
    first = u64(next) * weight
    last = min(first + weight - 1, u64(@number.max))
    @each_disguise_among(Int(first), Int(last), edit image, visit)
    prefix = next
  }

  @each_fixed_disguise(edit image, visit)
}

// Visits the numbers that first..=last would pass for.
fn Search.each_disguise_among<E>(
  self,
  first: Int,
  last: Int,
  edit image: Scratch,
  visit: fn(Disguise) fails E,
) fails E {
  spec map = @number.map
  proved require 0 <= first and last <= map.max
  proved require every shown in first..=last { map.lights(shown, @dead.word, @dead.bit) }

  claim before report(disguise, _) { disguise.is_real(map) }
  claim if succeeds {
    every shown in first..=last {
      every seen in 0..=map.max { is_reported(map, @dead.word, @dead.bit, shown, seen) }
    }
  }

  for shown in first..=last {
    invariant every done in first..shown {
      every seen in 0..=map.max { is_reported(map, @dead.word, @dead.bit, done, seen) }
    }

    _ = @number.show(shown, edit image)
    spec healthy = image
    image[@dead.word] &= ~(u32(1) << @dead.bit)
    proof darkening(map, @dead.word, @dead.bit, shown, healthy, image)

    // A number that has only lost a leading zero passes for itself.
    if @number.layout.passes_for_number(image) is some(seen) and seen != shown {
      report(Disguise { dead: @dead, shown: :number(shown), seen: :number(seen) }, visit)
    }
  }
}

// If the segment on this bit disguises `shown` as `seen`, then that has been reported.
spec fn is_reported(map: NumberMap, word: Int, bit: Int, shown: Int, seen: Int) -> Bool {
  not map.is_disguised(word, bit, shown, seen)
    or any report(disguise, _) returned _ { disguise.is_about(map, word, bit, shown, seen) }
}

// That goes for any two of the field's values.
spec fn is_segment_searched(map: NumberMap, word: Int, bit: Int) -> Bool {
  every shown in map.lowest()..=map.max {
    every seen in map.lowest()..=map.max { is_reported(map, word, bit, shown, seen) }
  }
}

// And for each segment of the first `count` digits.
spec fn is_searched_up_to(map: NumberMap, count: Int) -> Bool {
  every index, digit in map.digits {
    if index < count {
      every wire in digit.wires { is_segment_searched(map, wire.word, wire.bit) }
    }
  }
}

pub spec fn is_searched(map: NumberMap) -> Bool { is_searched_up_to(map, map.digits.size) }
