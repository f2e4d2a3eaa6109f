// Finds a segment's disguises that have a legend as the value shown, or as the one seen. It starts
// from the legends, so a larger max costs nothing. `image` is only scratch space.
part of number

// A legend that leaves the dead segment dark is what's left of the look that lights it as well.
fn Number.each_number_as_legend<E>(
  self,
  dead: Frozen<Segment>,
  edit image: [u32; max_words],
  visit: fn(Disguise) fails E,
) fails E {
  var found = List<(Int, Int)>()
  for legend in 0..@legends.size {
    _ = @draw_legend(legend, edit image)
    was_lit = flip(dead, edit image)
    if not was_lit and @read_number(image) is some(shown) { found.push((shown, legend)) }
  }

  found.sort()
  for (shown, legend) in found {
    report(Disguise { dead, shown: :number(shown), seen: @legend_value(legend) }, visit)
  }
}

fn Number.each_overflow_as_legend<E>(
  self,
  dead: Frozen<Segment>,
  edit image: [u32; max_words],
  visit: fn(Disguise) fails E,
) fails E {
  _ = @show_overflow(edit image)
  was_lit = flip(dead, edit image)
  if was_lit and @read_legend(image) is some(legend) {
    report(Disguise { dead, shown: :overflow, seen: @legend_value(legend) }, visit)
  }
}

fn Number.each_disguised_legend<E>(
  self,
  dead: Frozen<Segment>,
  edit image: [u32; max_words],
  visit: fn(Disguise) fails E,
) fails E {
  for legend in 0..@legends.size {
    _ = @draw_legend(legend, edit image)
    was_lit = flip(dead, edit image)
    if was_lit and @taken_for(image) is some(seen) {
      report(Disguise { dead, shown: @legend_value(legend), seen }, visit)
    }
  }
}

// Returns the value of any kind that the field passes for.
fn Number.taken_for(self, image: [u32]) -> Value? {
  if @passes_for(image) is some(value) { return :number(value) }
  if @shows_overflow(image) { return :overflow }
  @legend_value(try @read_legend(image))
}

fn Number.legend_value(self, legend: Int) -> Value { :legend(Frozen.of(@legends[legend])) }

// Darkens a lit segment, or lights a dark one. Returns whether it was lit.
fn flip(segment: Segment, edit image: [u32; max_words]) -> Bool {
  bit = u32(1) << segment.bit
  image[segment.word] ^= bit
  image[segment.word] & bit == 0
}
