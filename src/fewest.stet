// Why par is the fewest moves that sort a disk. Nothing here is compiled.
//
// A sorted disk has a par of 0, no move lowers par by more than 1, and a best move does so by 1.
import ./cycles { cycles_agree, follow, in_cycle, is_shuffle, stays_in_range }
import ./par { cycle_count, is_all_from, misplaced, opens_cycle, par_of }

// The piece has traded places with the free space.
pub spec fn moved(links: [u32], piece: Int) -> List<u32> {
  last = links.size - 1
  if not (0 <= piece < last) { return copy links }
  links.with_item_at(piece, links[last]).with_item_at(last, links[piece])
}

pub spec fn after_moves(links: [u32], pieces: [Int]) -> List<u32> {
  piece = pieces.last() else return copy links
  moved(after_moves(links, pieces[..pieces.size - 1]), piece)
}

pub spec fn is_sorted(links: [u32]) -> Bool {
  every piece in 0..links.size - 1 { links[piece] == piece }
}

// Brings home the piece that belongs in the free block, or if none does, parks a misplaced one.
pub spec fn is_best(links: [u32], piece: Int) -> Bool {
  last = links.size - 1
  0 <= piece < last
    and if links[last] == last { links[piece] != piece } else { piece == links[last] }
}

// No moves at all sort a disk in fewer than par.
pub proof fn nothing_beats_par(links: [u32], pieces: [Int]) {
  require is_shuffle(links), is_sorted(after_moves(links, pieces))
  claim pieces.size >= par_of(links)

  moves_gain_one_each(links, pieces)

  // Par has to come all the way down to 0.
  sorted_is_zero(after_moves(links, pieces))
}

proof fn moves_gain_one_each(links: [u32], pieces: [Int]) {
  require is_shuffle(links)
  claim is_shuffle(after_moves(links, pieces))
  claim par_of(after_moves(links, pieces)) >= par_of(links) - pieces.size

  if pieces.last() is some(piece) {
    moves_gain_one_each(links, pieces[..pieces.size - 1])
    move_gains_at_most_one(after_moves(links, pieces[..pieces.size - 1]), piece)
  }
}

pub proof fn sorted_is_zero(links: [u32]) {
  claim par_of(links) >= 0 and (par_of(links) == 0) == is_sorted(links)
}

pub proof fn move_gains_at_most_one(links: [u32], piece: Int) {
  require is_shuffle(links)
  claim is_shuffle(moved(links, piece)) and par_of(moved(links, piece)) >= par_of(links) - 1

  last = links.size - 1
  if 0 <= piece < last {
    only_the_piece_moves(links, piece)
    if links[last] == piece {
      prove follow(links, last, 1) == piece
      keeps_every_cycle(links, piece)
    } else {
      ends_one_cycle_at_most(links, piece, last)
    }
  }
}

pub proof fn best_move_gains_one(links: [u32], piece: Int) {
  require is_shuffle(links), is_best(links, piece)
  claim is_shuffle(moved(links, piece)) and par_of(moved(links, piece)) == par_of(links) - 1

  move_gains_at_most_one(links, piece)
  only_the_piece_moves(links, piece)

  // Taking the move back would end no cycle, so the move has made none.
  last = links.size - 1
  after = moved(links, piece)
  prove moved(after, piece) == links
  if links[last] == last {
    prove follow(after, piece, 1) == last
    cycles_agree(after, piece, last)
    parking_ends_a_cycle(links, piece, piece)
    prove every ended in 0..last {
      if opens_cycle(links, ended) and not opens_cycle(after, ended) {
        cycle_count(after) < cycle_count(links)
      }
    } by {
      fewer_cycles(after, links, ended, last)
    }
  } else {
    keeps_every_cycle(after, piece)
  }
}

proof fn only_the_piece_moves(links: [u32], piece: Int) {
  require is_shuffle(links), 0 <= piece < links.size - 1
  claim is_shuffle(moved(links, piece))
  claim misplaced(moved(links, piece)) - Int(links[links.size - 1] != piece)
    == misplaced(links) - Int(links[piece] != piece)

  after = moved(links, piece)
  count_differs_at(
    range_list(0, links.size - 1),
    piece,
    other => after[other] != other,
    other => links[other] != other,
  )
}

proof fn keeps_other_cycle(links: [u32], piece: Int, lowest: Int) {
  require is_shuffle(links), opens_cycle(links, lowest), not in_cycle(links, lowest, piece)
  claim opens_cycle(moved(links, piece), lowest)

  prove follow(links, lowest, 0) == lowest
  prove every steps in 0..links.size {
    follow(moved(links, piece), lowest, steps) == follow(links, lowest, steps)
  }
}

// A piece that's home, or in the free block's cycle, isn't in any cycle that counts.
proof fn keeps_every_cycle(links: [u32], piece: Int) {
  require is_shuffle(links), 0 <= piece < links.size - 1
  require links[piece] == piece or in_cycle(links, links.size - 1, piece)
  claim every lowest in 0..links.size - 1 {
    if opens_cycle(links, lowest) { opens_cycle(moved(links, piece), lowest) }
  }

  claim cycle_count(moved(links, piece)) >= cycle_count(links)

  prove every lowest in 0..links.size - 1 {
    if opens_cycle(links, lowest) { opens_cycle(moved(links, piece), lowest) }
  } by {
    // This can't be: the cycle would be just the piece that's home, or would have the free block.
    if in_cycle(links, lowest, piece) {
      cycles_agree(links, lowest, piece)
      if links[piece] == piece {
        prove every steps in 0..links.size { follow(links, piece, steps) == piece }
      }
    }

    keeps_other_cycle(links, piece, lowest)
  }
}

spec fn cycles_below(links: [u32], end: Int) -> Int {
  range_list(0, end).count(piece => opens_cycle(links, piece))
}

// `more` has all the cycles of `fewer`, and perhaps the one that `extra` opens.
proof fn fewer_cycles(fewer: [u32], more: [u32], extra: Int, end: Int) {
  require every lowest in 0..end {
    if opens_cycle(fewer, lowest) { opens_cycle(more, lowest) }
  }

  claim cycles_below(fewer, end)
      + Int(0 <= extra < end and opens_cycle(more, extra) and not opens_cycle(fewer, extra))
    <= cycles_below(more, end)
  decreases end

  if end > 0 { fewer_cycles(fewer, more, extra, end - 1) }
}

proof fn ends_one_cycle_at_most(links: [u32], piece: Int, end: Int) {
  require is_shuffle(links), 0 <= piece < links.size - 1
  claim cycles_below(moved(links, piece), end) + Int(any lowest in 0..end {
    opens_cycle(links, lowest) and in_cycle(links, lowest, piece)
  }) >= cycles_below(links, end)

  decreases end

  if end > 0 {
    top = end - 1
    ends_one_cycle_at_most(links, piece, top)
    if opens_cycle(links, top) and in_cycle(links, top, piece) {
      cycles_agree(links, top, piece)
      prove every lowest in 0..top { not in_cycle(links, lowest, piece) }
    } else if opens_cycle(links, top) {
      keeps_other_cycle(links, piece, top)
    }
  }
}

// Looks down from `member` for the lowest of the parked piece's cycle.
proof fn parking_ends_a_cycle(links: [u32], piece: Int, member: Int) {
  require is_shuffle(links), is_best(links, piece), links[links.size - 1] == links.size - 1
  require in_cycle(links, piece, member)
  claim any lowest in 0..links.size - 1 {
    opens_cycle(links, lowest) and not opens_cycle(moved(links, piece), lowest)
  }

  decreases member

  last = links.size - 1
  after = moved(links, piece)
  if range_list(0, member).first_where(lower => in_cycle(links, piece, lower)) is some(lower) {
    parking_ends_a_cycle(links, piece, lower)
  } else {
    prove opens_cycle(links, member)

    // A cycle that still counted would miss the piece, and so would have before the move too.
    if opens_cycle(after, member) {
      prove follow(after, piece, 1) == last
      if in_cycle(after, member, piece) { cycles_agree(after, member, piece) }
      prove not in_cycle(after, member, piece)
      prove every steps in 0..links.size {
        follow(links, member, steps) == follow(after, member, steps)
      }
    }
  }
}
