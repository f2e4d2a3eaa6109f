// Lemmas that take the shifts of whole words down to single bits.
part of shifts

spec fn Move.matches(self, picture: u64, bits: u32) -> Bool {
  u32.wrap(picture.rotate_right(@turn)) & @mask == bits & @mask
}

proof fn turning_moves_bits(picture: u64, turn: Int, bit: Int) {
  require 0 <= turn < 64, 0 <= bit < 64

  claim has_bit(picture.rotate_right(turn), bit) == has_bit(picture, (bit + turn) % 64)
}

proof fn turning_keeps_masks(a: u64, b: u64, turn: Int) {
  require 0 <= turn < 64

  claim (a | b).rotate_right(turn) == a.rotate_right(turn) | b.rotate_right(turn)
  claim (a & b).rotate_right(turn) == a.rotate_right(turn) & b.rotate_right(turn)
  claim a.rotate_left(turn).rotate_right(turn) == a and u64(0).rotate_right(turn) == 0
}

proof fn masked_bits_match(turned: u64, mask: u32, bits: u32, bit: Int) {
  require u32.wrap(turned) & mask == bits & mask, has_bit32(mask, bit)

  claim has_bit32(bits, bit) == has_bit(turned, bit)
}

proof fn move_matches(move: Move, picture: u64, bits: u32, bit: Int) {
  require move.matches(picture, bits), has_bit32(move.mask, bit)

  claim has_bit32(bits, bit) == has_bit(picture, move.slot(bit))

  masked_bits_match(picture.rotate_right(move.turn), move.mask, bits, bit)
}

proof fn moves_match(moves: [Move], picture: u64, image: [u32]) {
  require every move in moves {
    move.word < image.size and move.matches(picture, image[move.word])
  }

  claim matches(moves, picture, image)

  prove every move in moves {
    every bit in 0..32 {
      if has_bit32(move.mask, bit) {
        has_bit32(image[move.word], bit) == has_bit(picture, move.slot(bit))
      }
    }
  } by {
    move_matches(move, picture, image[move.word], bit)
  }
}

proof fn other_bits_stay(move: Move, written: u32, picture: u64, before: u32, after: u32) {
  require move.matches(picture, before), move.mask & written == 0, (after ^ before) & ~written == 0

  claim move.matches(picture, after)

  // This leaves the rotation out of it, which makes the proof quick.
  prove after & move.mask == before & move.mask
}

// Bits outside a move's span make no difference to it.
proof fn ignores_others(move: Move, picture: u64, others: u64, bits: u32) {
  require move.matches(picture, bits), others & move.span() == 0

  claim move.matches(picture | others, bits)

  turning_keeps_masks(picture, others, move.turn)
  turning_keeps_masks(others, move.span(), move.turn)
  turning_keeps_masks(u64(move.mask), 0, move.turn)
  masking_hides(picture.rotate_right(move.turn), others.rotate_right(move.turn), move.mask)
}

proof fn masking_hides(turned: u64, others: u64, mask: u32) {
  require others & u64(mask) == 0

  claim u32.wrap(turned | others) & mask == u32.wrap(turned) & mask
}

proof fn lifting_matches(move: Move, bits: u32) {
  claim move.lift(bits) & ~move.span() == 0 by bits
  claim move.matches(move.lift(bits), bits)

  turning_keeps_masks(u64(bits & move.mask), 0, move.turn)
}

proof fn slot_is_in_span(move: Move, bit: Int) {
  require has_bit32(move.mask, bit)

  claim has_bit(move.span(), move.slot(bit)) by bits
}

// Each bit that the moves cover has a bit of the picture to itself.
pub proof fn slots_differ(moves: [Move], word: Int, bit: Int, other_word: Int, other_bit: Int) {
  require are_apart(moves), covers(moves, word, bit), covers(moves, other_word, other_bit)
  require word != other_word or bit != other_bit

  claim slot(moves, word, bit) != slot(moves, other_word, other_bit)

  i = moves.find_where(move => move.word == word and has_bit32(move.mask, bit)) else return
  j = moves.find_where(move => move.word == other_word and has_bit32(move.mask, other_bit))
    else return

  // Each slot is in its own move's span, and the spans of two moves are apart.
  slot_is_in_span(moves[i], bit)
  slot_is_in_span(moves[j], other_bit)
}

proof fn one_more_move(moves: [Move], move: Move, free: u64, unplaced: u32) {
  require are_apart(moves), move.span() & ~free == 0, move.mask & ~unplaced == 0
  require every done in moves {
    done.span() & free == 0 and (done.word != move.word or done.mask & unplaced == 0)
  }

  claim are_apart(moves + [move])
  claim every done in moves + [move] { done.span() & (free & ~move.span()) == 0 }

  prove every done in moves { done.is_apart_from(move) and move.is_apart_from(done) }
}

pub proof fn span_has_only_slots(moves: [Move], k: Int) {
  require are_apart(moves), has_bit(span(moves), k)

  claim any word in 0..max_words {
    any bit in 0..32 { covers(moves, word, bit) and slot(moves, word, bit) == k }
  }

  span_is_union(moves, k)
  move = moves.first_where(each => has_bit(each.span(), k)) else return
  bit = (k + 64 - move.turn) % 64
  turning_moves_bits(move.span(), move.turn, bit)
  turning_keeps_masks(u64(move.mask), 0, move.turn)
  prove has_bit32(move.mask, bit)
  prove covers(moves, move.word, bit) and slot(moves, move.word, bit) == k
}

proof fn span_is_union(moves: [Move], k: Int) {
  claim has_bit(span(moves), k) == any move in moves { has_bit(move.span(), k) }
}

// Any one bit can be turned onto any free one.
proof fn some_turn_fits(mask: u32, free: u64) {
  require every turn in 0..picture_bits { not fits(mask, free, turn) }

  claim mask == 0 or free == 0

  if mask != 0 and free != 0 {
    bit = mask.trailing_zeros()
    turn = (free.trailing_zeros() + 64 - bit) % 64
    turning_moves_bits(free, turn, bit)
    prove fits(mask, free, turn)
  }
}

spec fn fits(mask: u32, free: u64, turn: Int) -> Bool {
  opaque

  mask & u32.wrap(free.rotate_right(turn)) != 0
}

proof fn placing_counts(move: Move, free: u64, unplaced: u32) {
  require move.span() & ~free == 0, move.mask & ~unplaced == 0

  claim (free & ~move.span()).count_ones() == free.count_ones() - move.mask.count_ones()
  claim (unplaced & ~move.mask).count_ones() == unplaced.count_ones() - move.mask.count_ones()

  turning_keeps_count(move.mask, move.turn)
}

proof fn turning_keeps_count(mask: u32, turn: Int) {
  require 0 <= turn < 64

  claim u64(mask).rotate_left(turn).count_ones() == mask.count_ones()
}
