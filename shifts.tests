import random

// Picks `count` different bits of an image.
fn random_masks(edit rng: random.Rng, word_count: Int, count: Int) -> List<u32> {
  var pins = List.filled_by(word_count * 32, pin => pin), masks = List.filled(word_count, u32(0))
  rng.shuffle(edit pins)
  for pin in pins.first_items(count) { masks[pin / 32] |= u32(1) << (pin % 32) }
  masks
}

fn noise(edit rng: random.Rng, word_count: Int) -> List<u32> {
  List.filled_by(word_count, _ => u32(rng.below(1 << 32)))
}

test "a picture carries exactly the masked bits from one image to another" (seed: u64) {
  var rng = random.new(seed)
  word_count = each(1, 2, 5, 64)
  masks = random_masks(edit rng, word_count, each(0, 1, 21, 63, 64))
  moves = plan_moves(masks)
  source = noise(edit rng, word_count)
  before = noise(edit rng, word_count)

  var image = copy before
  changed = deposit(moves, gather(moves, source), edit image)
  for word, mask in masks {
    expect image[word] == (source[word] & mask) | (before[word] & ~mask)
    expect changed.has(word) == (image[word] != before[word])
  }

  expect changed.all(word => word < word_count)
}

// A group of k bits can collide with u placed ones at no more than k * u of the 64 turns, and with
// 15 segments that's at most 56.
test "up to 15 segments take one move for each word, however they're wired" (seed: u64) {
  var rng = random.new(seed)
  masks = random_masks(edit rng, each(1, 2, 4, 16), 15)
  expect plan_moves(masks).size == masks.count(mask => mask != 0)
}

test "a group that fits nowhere is split" {
  // The first word leaves every other bit of the picture's low half free, and all of its high half.
  // The second takes the high half.
  moves = plan_moves([0x5555_5555, 0xffff_ffff, 0b11])
  expect moves.map(move => move.word) == [0, 1, 2, 2]
}
