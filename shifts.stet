// Plans and runs the masked shifts between a picture and the words of an image.
//
// A picture is a u64 with one bit for each segment. Nobody outside sees which bit, so the planner
// is free to choose. It keeps the segments of each word as far apart as they are in that word, and
// rotates the group until it fits between the groups that are already there. So one move usually
// fills a whole word, however scrambled the wiring is.
part proofs/shifts

import ./changed { Changed, WordIndex }
import ./glass { is_lit, max_words }

pub const picture_bits = 64

type Turn = Int where 0 <= it < picture_bits

// The bits `mask` of the word are kept in the picture, rotated left by `turn`.
pub type Move { pub readonly word: WordIndex, pub readonly mask: u32, turn: Turn }

// Returns moves that give each bit of `masks`, which has a mask for each word, its own bit of a
// picture.
pub fn plan_moves(masks: [u32]) -> List<Move> {
  require masks.size <= max_words, masks.sum(mask => mask.count_ones()) <= picture_bits

  claim never panics
  claim terminates
  claim stays_within(result, masks)
    and are_apart(result)
    and every move in result { move.mask != 0 }
  claim every word, mask in masks {
    every bit in 0..32 { covers(result, word, bit) == has_bit32(mask, bit) }
  }

  var moves = List<Move>(), free = u64.max_value()
  for word, mask in masks {
    invariant are_apart(moves)
      and every move in moves { move.word < word and move.span() & free == 0 }
    invariant every done in 0..word {
      every bit in 0..32 {
        if has_bit32(masks[done], bit) { covers(moves, done, bit) }
      }
    }

    invariant free.count_ones() >= masks[word..].sum(each => each.count_ones())

    // In a crowded picture a group may fit nowhere, and then it's placed in several pieces.
    var unplaced = mask
    while unplaced != 0 {
      invariant stays_within(moves, masks) and unplaced & ~mask == 0
      invariant are_apart(moves)
        and every move in moves { move.word <= word and move.span() & free == 0 }
      invariant every move in moves { move.word < word or move.mask & unplaced == 0 }
      invariant every done in 0..word {
        every bit in 0..32 {
          if has_bit32(masks[done], bit) { covers(moves, done, bit) }
        }
      }

      invariant every bit in 0..32 {
        if has_bit32(mask, bit) { has_bit32(unplaced, bit) or covers(moves, word, bit) }
      }

      invariant free.count_ones()
        >= unplaced.count_ones() + masks[word + 1..].sum(each => each.count_ones())
      decreases unplaced.count_ones()

      move = largest_move(word, unplaced, free)
      if move.mask == 0 { panic("the picture has a free bit for each segment") }
      proof one_more_move(moves, move, free, unplaced)
      prove move.lift(move.mask) == move.span()
      proof placing_counts(move, free, unplaced)
      moves.push(move)
      free &= ~move.lift(move.mask)
      unplaced &= ~move.mask
    }
  }

  moves
}

// Returns the move that puts as many bits of `mask` as it can on free bits of the picture.
fn largest_move(word: WordIndex, mask: u32, free: u64) -> Move {
  claim result.word == word and result.mask & ~mask == 0 and result.span() & ~free == 0
  claim if mask != 0 and free != 0 { result.mask != 0 }

  var best = Move { word, mask: 0, turn: 0 }
  for turn in 0..picture_bits {
    invariant best.mask != 0 or every tried in 0..turn { not fits(mask, free, tried) }

    fitting = mask & u32.wrap(free.rotate_right(turn))
    if fitting.count_ones() > best.mask.count_ones() { best = Move { word, mask: fitting, turn } }
  }

  prove if best.mask == 0 { mask == 0 or free == 0 } by { some_turn_fits(mask, free) }
  best
}

// Returns the part of a picture that this move finds in its word.
fn Move.lift(self, bits: u32) -> u64 { u64(bits & @mask).rotate_left(@turn) }

// Returns the bit of the picture that stands for a bit of the image.
pub fn picture_bit(moves: [Move], word: Int, bit: Int) -> u64 {
  proved require covers(moves, word, bit)

  claim never panics
  claim 0 <= slot(moves, word, bit) < picture_bits and result == u64(1) << slot(moves, word, bit)

  mask = u32(1) << bit
  move = moves.first_where(each => each.word == word and each.mask & mask != 0) else {
    panic("the moves were planned for this bit")
  }

  move.lift(mask)
}

// Writes a picture into the image.
pub inline fn deposit(moves: [Move], picture: u64, edit image: [u32]) -> Changed {
  proved require are_apart(moves)

  claim matches(moves, picture, image)
  claim every word in 0..image.size {
    every bit in 0..32 {
      covers(moves, word, bit) or has_bit32(image[word], bit) == has_bit32((old image)[word], bit)
    }
  }

  claim every word: Int {
    result.has(word) == (0 <= word < image.size and image[word] != (old image)[word])
  }

  // Moves never share a bit, so a later one can't undo a change that an earlier one reported.
  var changed = u64(0)
  for at, move in moves {
    invariant every done in moves[..at] {
      done.word < image.size and done.matches(picture, image[done.word])
    }

    invariant every later in moves[at..] {
      later.word >= image.size or (image[later.word] ^ (old image)[later.word]) & later.mask == 0
    }

    invariant every word in 0..max_words {
      has_bit(changed, word) == (word < image.size and image[word] != (old image)[word])
    }

    flips = (image[move.word] ^ u32.wrap(picture.rotate_right(move.turn))) & move.mask
    spec before = image[move.word]
    image[move.word] ^= flips
    prove move.matches(picture, image[move.word]) and (image[move.word] ^ before) & ~move.mask == 0

    // The earlier moves' bits are as they were.
    prove every done in moves[..at] {
      if done.word == move.word { done.matches(picture, image[move.word]) }
    } by {
      other_bits_stay(done, move.mask, picture, before, image[move.word])
    }

    changed |= u64(Int(flips != 0)) << move.word
  }

  proof moves_match(moves, picture, image)
  Changed { bits: changed }
}

// Reads a picture from the image.
pub fn gather(moves: [Move], image: [u32]) -> u64 {
  proved require are_apart(moves)

  claim matches(moves, result, image) and result & ~span(moves) == 0

  var picture = u64(0)
  for at, move in moves {
    invariant every done in moves[..at] {
      done.word < image.size and done.matches(picture, image[done.word])
    }

    invariant every later in moves[at..] { picture & later.span() == 0 }
    invariant picture & ~span(moves[..at]) == 0

    bits = image[move.word]
    proof lifting_matches(move, bits)
    proof ignores_others(move, move.lift(bits), picture, bits)
    prove every done in moves[..at] { done.span() & move.span() == 0 }
    prove every done in moves[..at] {
      done.matches(picture | move.lift(bits), image[done.word])
    } by {
      ignores_others(done, picture, move.lift(bits), image[done.word])
    }

    prove every later in moves[at + 1..] { move.span() & later.span() == 0 }
    prove every later in moves[at + 1..] { (picture | move.lift(bits)) & later.span() == 0 }
    prove span(moves[..at + 1]) == span(moves[..at]) | move.span()
    picture |= move.lift(bits)
  }

  proof moves_match(moves, picture, image)
  picture
}

pub spec fn covers(moves: [Move], word: Int, bit: Int) -> Bool {
  0 <= bit < 32 and any move in moves { move.word == word and has_bit32(move.mask, bit) }
}

pub spec fn stays_within(moves: [Move], masks: [u32]) -> Bool {
  every move in moves {
    move.word < masks.size and move.mask & ~masks[move.word] == 0
  }
}

// No two moves share a bit of the image, or a bit of the picture.
pub spec fn are_apart(moves: [Move]) -> Bool {
  every j, b in moves {
    every i, a in moves { i == j or a.is_apart_from(b) }
  }
}

spec fn Move.is_apart_from(self, other: Move) -> Bool {
  (@word != other.word or @mask & other.mask == 0) and @span() & other.span() == 0
}

spec fn Move.span(self) -> u64 {
  opaque
  u64(@mask).rotate_left(@turn)
}

spec fn Move.slot(self, bit: Int) -> Int { (bit + @turn) % picture_bits }

// The bits of the picture that the moves use.
pub spec fn span(moves: [Move]) -> u64 {
  last = moves.last() else return 0
  span(moves[..moves.size - 1]) | last.span()
}

// Which bit of the picture stands for a bit that the moves cover.
pub spec fn slot(moves: [Move], word: Int, bit: Int) -> Int {
  at = moves.find_where(move => move.word == word and has_bit32(move.mask, bit)) else return -1
  moves[at].slot(bit)
}

// The picture and the image agree on each bit that the moves cover.
pub spec fn matches(moves: [Move], picture: u64, image: [u32]) -> Bool {
  every word in 0..max_words {
    every bit in 0..32 {
      if covers(moves, word, bit) {
        is_lit(image, word, bit) == has_bit(picture, slot(moves, word, bit))
      }
    }
  }
}
