// Plans and runs the masked shifts between a picture and the words of an image.
//
// A picture is a u64 with one bit for each segment. Nobody outside sees which bit, so the planner
// is free to choose. It keeps the segments of each word as far apart as they are in that word, and
// rotates the group until it fits between the groups that are already there. So one move usually
// fills a whole word, however scrambled the wiring is.
import ./changed { Changed, WordIndex }
import ./glass { max_words }

pub const picture_bits = 64

type Turn = Int where 0 <= it < picture_bits

// The bits `mask` of the word are kept in the picture, rotated left by `turn`.
pub type Move { pub readonly word: WordIndex, pub readonly mask: u32, turn: Turn }

// Returns moves that give each bit of `masks`, which has a mask for each word, its own bit of a
// picture.
pub fn plan_moves(masks: [u32]) -> List<Move> {
  require masks.size <= max_words, masks.sum(mask => mask.count_ones()) <= picture_bits

  claim stays_within(result, masks)

  var moves = List<Move>(), free = u64.max_value()
  for word, mask in masks {
    // In a crowded picture a group may fit nowhere, and then it's placed in several pieces.
    var unplaced = mask
    while unplaced != 0 {
      invariant stays_within(moves, masks) and unplaced & ~mask == 0

      move = largest_move(word, unplaced, free)
      if move.mask == 0 { panic("the picture has a free bit for each segment") }
      moves.push(move)
      free &= ~move.lift(move.mask)
      unplaced &= ~move.mask
    }
  }

  moves
}

// Returns the move that puts as many bits of `mask` as it can on free bits of the picture.
fn largest_move(word: WordIndex, mask: u32, free: u64) -> Move {
  claim result.word == word and result.mask & ~mask == 0

  var best = Move { word, mask: 0, turn: 0 }
  for turn in 0..picture_bits {
    fitting = mask & u32.wrap(free.rotate_right(turn))
    if fitting.count_ones() > best.mask.count_ones() { best = Move { word, mask: fitting, turn } }
  }

  best
}

// Returns the part of a picture that this move finds in its word.
fn Move.lift(self, bits: u32) -> u64 { u64(bits & @mask).rotate_left(@turn) }

// Returns the bit of the picture that stands for a bit of the image.
pub fn picture_bit(moves: [Move], word: Int, bit: Int) -> u64 {
  mask = u32(1) << bit
  move = moves.first_where(each => each.word == word and each.mask & mask != 0) else {
    panic("the moves were planned for this bit")
  }

  move.lift(mask)
}

// Writes a picture into the image.
pub inline fn deposit(moves: [Move], picture: u64, edit image: [u32]) -> Changed {
  claim every word in 0..image.size {
    every bit in 0..32 {
      covers(moves, word, bit) or has_bit32(image[word], bit) == has_bit32((old image)[word], bit)
    }
  }

  claim every word in 0..image.size { result.has(word) or image[word] == (old image)[word] }

  // Moves never share a bit, so a later one can't undo a change that an earlier one reported.
  var changed = u64(0)
  for move in moves {
    flips = (image[move.word] ^ u32.wrap(picture.rotate_right(move.turn))) & move.mask
    image[move.word] ^= flips
    changed |= u64(Int(flips != 0)) << move.word
  }

  Changed { bits: changed }
}

// Reads a picture from the image.
pub fn gather(moves: [Move], image: [u32]) -> u64 {
  var picture = u64(0)
  for move in moves { picture |= move.lift(image[move.word]) }
  picture
}

pub spec fn covers(moves: [Move], word: Int, bit: Int) -> Bool {
  0 <= bit < 32 and any move in moves { move.word == word and has_bit32(move.mask, bit) }
}

pub spec fn stays_within(moves: [Move], masks: [u32]) -> Bool {
  every move in moves {
    move.word < masks.size and move.mask & ~masks[move.word] == 0
  }
}
