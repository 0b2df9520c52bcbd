// Par as the spec defines it. Nothing here is compiled.
//
// `links` has the block of each piece, and then the free block, as a Layout does.
import ./cycles { cycles_agree, follow, in_cycle, is_shuffle }

// One move for each misplaced piece, and one for each cycle that doesn't include the free block.
pub spec fn par_of(links: [u32]) -> Int { misplaced(links) + cycle_count(links) }

pub spec fn misplaced(links: [u32]) -> Int {
  range_list(0, links.size - 1).count(piece => links[piece] != piece)
}

pub spec fn cycle_count(links: [u32]) -> Int {
  range_list(0, links.size - 1).count(piece => opens_cycle(links, piece))
}

// A cycle is counted at its lowest piece. A piece that's home isn't a cycle.
pub spec fn opens_cycle(links: [u32], piece: Int) -> Bool {
  0 <= piece < links.size and links[piece] != piece and is_all_from(links, piece, piece)
}

// The cycle through `member` has nothing below `lowest`, and doesn't include the free block.
pub spec fn is_all_from(links: [u32], member: Int, lowest: Int) -> Bool {
  every other in 0..links.size {
    if in_cycle(links, member, other) { lowest <= other < links.size - 1 }
  }
}

pub proof fn free_cycle_is_behind(links: [u32]) {
  require is_shuffle(links), links.size >= 1
  claim every other in 0..links.size {
    is_all_from(links, other, 0) == not in_cycle(links, links.size - 1, other)
  }

  last = links.size - 1
  prove every other in 0..links.size {
    in_cycle(links, last, other) == in_cycle(links, other, last)
  } by {
    if in_cycle(links, last, other) { cycles_agree(links, last, other) }
  }
}

// Going past a piece leaves behind its own cycle, and no other.
pub proof fn passing(links: [u32], piece: Int) {
  require is_shuffle(links), 0 <= piece < links.size
  claim every other in 0..links.size {
    is_all_from(links, other, piece + 1)
      == (is_all_from(links, other, piece)
        and not (is_all_from(links, piece, piece) and in_cycle(links, piece, other)))
  }

  prove every other in 0..links.size {
    is_all_from(links, other, piece + 1)
      == (is_all_from(links, other, piece)
        and not (is_all_from(links, piece, piece) and in_cycle(links, piece, other)))
  } by {
    if in_cycle(links, piece, other) { cycles_agree(links, piece, other) }
  }
}
