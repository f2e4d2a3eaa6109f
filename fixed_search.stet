// Finds a segment's disguises that have the overflow mark or a legend as the value shown, or as the
// one seen. It starts from their looks, so a larger max costs nothing.
part of number

fn Search.each_fixed_disguise<E>(self, edit image: Scratch, visit: fn(Disguise) fails E) fails E {
  spec map = @number.map
  claim before report(disguise, _) { disguise.is_real(map) }
  claim if succeeds {
    every shown in map.lowest()..=map.max {
      every seen in map.lowest()..=map.max {
        if shown < 0 or seen < 0 { is_reported(map, @dead.word, @dead.bit, shown, seen) }
      }
    }
  }

  // If the mark passes for a legend, that comes after the numbers that do.
  with_mark = @disguise_with_mark(edit image)
  if with_mark is some(found) and found.seen is not :legend(_) { report(found, visit) }
  @each_number_as_legend(edit image, visit)
  if with_mark is some(found) and found.seen is :legend(_) { report(found, visit) }
  @each_disguised_legend(edit image, visit)
}

// Draws a look with the dead segment flipped, and returns whether the look lights it. If so, the
// image is what's left of the look. If not, the look is what's left of the image.
fn Search.draw_flipped(self, look: FixedLook, edit image: Scratch) -> Bool {
  spec map = @number.map
  proved require look.is_for(@number.layout.banks) and map.lowest() <= look.code < 0

  claim every seen in map.lowest()..=map.max {
    map.is_disguised(@dead.word, @dead.bit, look.code, seen)
      == (result and map.passes_for(seen, image))
  }

  claim every shown in map.lowest()..=map.max {
    map.is_disguised(@dead.word, @dead.bit, shown, look.code)
      == (not result and map.shows(shown, image))
  }

  _ = @number.layout.draw_look(look, edit image)
  spec healthy = image
  bit = u32(1) << @dead.bit
  is_in_look = image[@dead.word] & bit != 0
  image[@dead.word] ^= bit
  proof flipping_a_segment(map, @dead, look.code, healthy, image)
  is_in_look
}

// Returns what the overflow mark passes for, or else the number that passes for the mark. A segment
// has at most one of those.
fn Search.disguise_with_mark(self, edit image: Scratch) -> Disguise? {
  spec map = @number.map
  claim if result is some(found) { found.is_real(map) }
  claim every seen in map.lowest()..=map.max {
    if map.is_disguised(@dead.word, @dead.bit, overflow_code, seen) {
      result is some(found) and found.is_about(map, @dead.word, @dead.bit, overflow_code, seen)
    }
  }

  claim every shown in 0..=map.max {
    if map.is_disguised(@dead.word, @dead.bit, shown, overflow_code) {
      result is some(found) and found.is_about(map, @dead.word, @dead.bit, shown, overflow_code)
    }
  }

  if @draw_flipped(@number.layout.mark, edit image) {
    seen = try @number.passes_for(image)
    return Disguise { dead: @dead, shown: :overflow, seen }
  }

  // This is the image before the damage, so an update has to have drawn it.
  shown = try @number.layout.read_number(image)
  prove map.fits(shown) and map.is_disguised(@dead.word, @dead.bit, shown, overflow_code)
  Disguise { dead: @dead, shown: :number(shown), seen: :overflow }
}

fn Search.each_number_as_legend<E>(self, edit image: Scratch, visit: fn(Disguise) fails E) fails E {
  spec map = @number.map
  claim before report(disguise, _) { disguise.is_real(map) }
  claim if succeeds {
    every shown in 0..=map.max {
      every seen in map.lowest()..overflow_code {
        is_reported(map, @dead.word, @dead.bit, shown, seen)
      }
    }
  }

  // Each is a number and a legend's index.
  var found = List<(Int, Int)>()
  for legend, look in @number.layout.legend_looks {
    invariant every pair in found {
      pair.0 >= 0
        and 0 <= pair.1 < map.legends.size
        and map.is_disguised(@dead.word, @dead.bit, pair.0, legend_code(pair.1))
    }

    invariant every shown in 0..=map.max {
      every seen in legend_code(legend) + 1..overflow_code {
        if map.is_disguised(@dead.word, @dead.bit, shown, seen) {
          found.has((shown, legend_index(seen)))
        }
      }
    }

    is_in_look = @draw_flipped(look, edit image)
    if not is_in_look and @number.layout.read_number(image) is some(shown) {
      prove map.fits(shown) and map.shows(shown, image)
      found.push((shown, legend))
    }
  }

  found.sort()
  for at, (shown, legend) in found {
    invariant every done in 0..at {
      is_reported(map, @dead.word, @dead.bit, found[done].0, legend_code(found[done].1))
    }

    seen = @number.legend_value(legend)
    report(Disguise { dead: @dead, shown: :number(shown), seen }, visit)
  }
}

fn Search.each_disguised_legend<E>(self, edit image: Scratch, visit: fn(Disguise) fails E) fails E {
  spec map = @number.map
  claim before report(disguise, _) { disguise.is_real(map) }
  claim if succeeds {
    every shown in map.lowest()..overflow_code {
      every seen in map.lowest()..=map.max { is_reported(map, @dead.word, @dead.bit, shown, seen) }
    }
  }

  for legend, look in @number.layout.legend_looks {
    invariant every shown in legend_code(legend) + 1..overflow_code {
      every seen in map.lowest()..=map.max { is_reported(map, @dead.word, @dead.bit, shown, seen) }
    }

    is_in_look = @draw_flipped(look, edit image)
    if is_in_look and @number.passes_for(image) is some(seen) {
      report(Disguise { dead: @dead, shown: @number.legend_value(legend), seen }, visit)
    }
  }
}
