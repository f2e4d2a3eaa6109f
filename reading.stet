// Reads a field strictly: it shows a value only if an update could have drawn it so.
part of number

// A field is unreadable if no update would leave it that way, as in an image that's blank or
// damaged. A legend is given by its index in the field's `legends`.
pub type Reading = number(Int) | overflow | legend(Int) | unreadable

// Returns what the field shows in an image.
pub fn Number.read(self, image: [u32]) -> Reading {
  require image.size >= @min_image_size, "the image is too short for this number"

  claim never allocates
  claim never panics
  claim terminates
  claim every value: Int {
    (result == :number(value)) == (@map.fits(value) and @map.shows(value, image))
  }

  claim (result is :overflow) == (result is not :number(_) and @map.shows(overflow_code, image))
  claim if result is :legend(index) {
    0 <= index < @legends.size and @map.shows(legend_code(index), image)
  }

  claim if result is :unreadable {
    every value in @map.lowest()..=@max { not @map.shows(value, image) }
  }

  if @layout.read_number(image) is some(value) { return :number(value) }
  if @layout.shows_look(@layout.mark, image) { return :overflow }
  if @layout.read_legend(image) is some(legend) { :legend(legend) } else { :unreadable }
}

// Returns the number that the field shows. With `first`, it's one that needs no digit before that,
// and those aren't looked at. Nor are the last `dropped` digits, which leaves the number's prefix.
inline fn Layout.read_number(self, image: [u32], first: Int = 0, dropped: Int = 0) -> Int? {
  proved require image.size >= @min_image_size
    and 0 <= dropped
    and 0 <= first < @digit_count - dropped

  spec last = @digit_count - 1 - dropped
  claim never panics
  claim if result is some(prefix) { 0 <= prefix <= @map.prefix(last, @map.max) }
  claim every value in 0..=@map.max {
    (result == @map.prefix(last, value)) == shows_up_to(@map, first, last + 1, value, image)
  }

  claim if first == 0 and dropped == 0 {
    every value: Int {
      (result == value) == (@map.fits(value) and @map.shows(value, image))
    }
  }

  end = @digit_count - dropped
  var prefix = 0, index = 0
  for at, bank in reverse @banks {
    invariant index == edge(@banks, at, @map) and index <= end

    // The digits so far look like just the values that have this prefix.
    invariant is_read_up_to(@map, first, index, prefix, image)

    picture = gather(bank.moves, image)
    for left, digit in reverse bank.digits {
      invariant index == bank.end - left and index <= end
      invariant is_read_up_to(@map, first, index, prefix, image)

      if index == end { return prefix }
      if index >= first {
        next = digit.read(picture, prefix)
        proof bank.reading_a_digit(first, left, picture, prefix, next, image)
        prefix = try next
      }

      index += 1
    }
  }

  prefix
}

fn Layout.shows_look(self, look: FixedLook, image: [u32]) -> Bool {
  proved require image.size >= @min_image_size and look.is_for(@banks)

  claim never panics
  claim result == @map.shows(look.code, image)

  proof @banks_show(look.code, image)
  for at, bank in @banks {
    picture = gather(bank.moves, image)
    proof bank.comparing_pictures(look.pictures[at], picture, look.code, image)
    if picture != look.pictures[at] { return false }
  }

  true
}

// Returns the index of the first legend that the field looks just like.
fn Layout.read_legend(self, image: [u32]) -> Int? {
  proved require image.size >= @min_image_size

  claim never panics
  claim if result is some(found) {
    0 <= found < @map.legends.size and @map.shows(legend_code(found), image)
  }

  claim every value in @map.lowest()..overflow_code {
    if @map.shows(value, image) { result is some(found) and legend_code(found) >= value }
  }

  // Thousands of legends may share any one picture, so it takes a hash of all to skip them.
  hash = @hash_image(image)
  for legend, own in @legend_hashes {
    // The field looks like none of the earlier legends.
    invariant every done in legend_code(legend) + 1..overflow_code { not @map.shows(done, image) }

    if own == hash and @shows_look(@legend_looks[legend], image) { return legend }
  }

  none
}

// Returns the hash of the field's pictures in an image, without a list of them.
fn Layout.hash_image(self, image: [u32]) -> u64 {
  proved require image.size >= @min_image_size

  claim never panics
  claim every legend, own in @legend_hashes {
    if @map.shows(legend_code(legend), image) { result == own }
  }

  var hash = u64(0)
  for at, bank in @banks {
    invariant every legend, look in @legend_looks {
      if @map.shows(legend_code(legend), image) { hash == hash_up_to(look.pictures, at) }
    }

    picture = gather(bank.moves, image)
    prove every legend, look in @legend_looks {
      if @map.shows(legend_code(legend), image) { picture == look.pictures[at] }
    } by {
      bank.comparing_pictures(look.pictures[at], picture, legend_code(legend), image)
    }

    hash = next_hash(hash, picture)
  }

  hash
}
