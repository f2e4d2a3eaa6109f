// Finds a segment's disguises that have a legend as the value shown, or as the one seen. It starts
// from the legends, so a larger max costs nothing. `image` is only scratch space.
part of number

// A legend that leaves the dead segment dark is what's left of the look that lights it as well.
fn Number.each_number_as_legend<E>(
  self,
  dead: Frozen<Segment>,
  edit image: [u32; max_words],
  visit: fn(Disguise) fails E,
) fails E {
  proved require @map.has_segment(dead) and 0 <= dead.word < max_words and 0 <= dead.bit < 32

  claim before report(disguise, _) { disguise.is_real(@map) }
  claim if succeeds { are_numbers_as_legends_reported(@map, dead.word, dead.bit) }

  var found = List<(Int, Int)>()
  for legend in 0..@legends.size {
    invariant every pair in found {
      pair.0 >= 0
        and 0 <= pair.1 < @legends.size
        and @map.is_disguised(dead.word, dead.bit, pair.0, legend_code(pair.1))
    }

    invariant every shown in 0..=@max {
      every seen in legend_code(legend) + 1..overflow_code {
        if @map.is_disguised(dead.word, dead.bit, shown, seen) {
          found.has((shown, legend_index(seen)))
        }
      }
    }

    _ = @layout.draw_look(@layout.legend_looks[legend], edit image)
    spec healthy = image
    was_lit = flip(dead, edit image)
    proof flipping_a_segment(@map, dead, legend_code(legend), healthy, image)
    if not was_lit and @layout.read_number(image) is some(shown) {
      prove @map.fits(shown) and @map.shows(shown, image)
      found.push((shown, legend))
    }
  }

  found.sort()
  for at, (shown, legend) in found {
    invariant every done in 0..at {
      was_reported(@map, dead.word, dead.bit, found[done].0, legend_code(found[done].1))
    }

    report(Disguise { dead, shown: :number(shown), seen: @legend_value(legend) }, visit)
  }
}

fn Number.each_overflow_as_legend<E>(
  self,
  dead: Frozen<Segment>,
  edit image: [u32; max_words],
  visit: fn(Disguise) fails E,
) fails E {
  proved require @map.has_segment(dead) and 0 <= dead.word < max_words and 0 <= dead.bit < 32

  claim before report(disguise, _) { disguise.is_real(@map) }
  claim if succeeds {
    every seen in @map.lowest()..overflow_code {
      if @map.is_disguised(dead.word, dead.bit, overflow_code, seen) {
        was_reported(@map, dead.word, dead.bit, overflow_code, seen)
      }
    }
  }

  _ = @layout.draw_look(@layout.mark, edit image)
  spec healthy = image
  was_lit = flip(dead, edit image)
  proof flipping_a_segment(@map, dead, overflow_code, healthy, image)
  proof one_value_is_seen(@map, image)
  if was_lit and @layout.read_legend(image) is some(legend) {
    report(Disguise { dead, shown: :overflow, seen: @legend_value(legend) }, visit)
  }
}

fn Number.each_disguised_legend<E>(
  self,
  dead: Frozen<Segment>,
  edit image: [u32; max_words],
  visit: fn(Disguise) fails E,
) fails E {
  proved require @map.has_segment(dead) and 0 <= dead.word < max_words and 0 <= dead.bit < 32

  claim before report(disguise, _) { disguise.is_real(@map) }
  claim if succeeds {
    every shown in @map.lowest()..overflow_code {
      is_wholly_reported(@map, dead.word, dead.bit, shown)
    }
  }

  for legend in 0..@legends.size {
    invariant every shown in legend_code(legend) + 1..overflow_code {
      is_wholly_reported(@map, dead.word, dead.bit, shown)
    }

    _ = @layout.draw_look(@layout.legend_looks[legend], edit image)
    spec healthy = image
    was_lit = flip(dead, edit image)
    proof flipping_a_segment(@map, dead, legend_code(legend), healthy, image)
    if was_lit and @passes_for(image) is some(seen) {
      report(Disguise { dead, shown: @legend_value(legend), seen }, visit)
    }
  }
}

// Returns the value of any kind that the field passes for.
fn Number.passes_for(self, image: [u32]) -> Value? {
  proved require image.size >= @min_image_size

  claim never panics
  claim if result is some(seen) {
    any value in @map.lowest()..=@max {
      seen.stands_for(@map, value) and @map.passes_for(value, image)
    }
  }

  claim every value in @map.lowest()..=@max {
    if @map.passes_for(value, image) { result is some(seen) and seen.stands_for(@map, value) }
  }

  proof one_value_is_seen(@map, image)
  if @layout.passes_for_number(image) is some(value) { return :number(value) }
  if @layout.shows_look(@layout.mark, image) { return :overflow }
  @legend_value(try @layout.read_legend(image))
}

fn Number.legend_value(self, legend: Int) -> Value {
  proved require 0 <= legend < @legends.size

  claim result.stands_for(@map, legend_code(legend))

  :legend(Frozen.of(@legends[legend]))
}

// Darkens a lit segment, or lights a dark one. Returns whether it was lit.
fn flip(segment: Segment, edit image: [u32; max_words]) -> Bool {
  proved require 0 <= segment.word < max_words and 0 <= segment.bit < 32

  claim result == is_lit(old image, segment.word, segment.bit)
  claim result != is_lit(image, segment.word, segment.bit)
  claim differs_only_at(old image, image, segment.word, segment.bit)

  bit = u32(1) << segment.bit
  image[segment.word] ^= bit
  image[segment.word] & bit == 0
}
