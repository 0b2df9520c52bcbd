// How far a disk is from a goal that may be any layout. Nothing here is compiled.
//
// `links` has the block of each piece, and then the free block, and `goal` has where each belongs.
import ./par { par_of }

// The fewest moves that lead to the goal.
pub spec fn distance(links: [u32], goal: [u32]) -> Int { par_of(renamed(links, goal)) }

// Each block is numbered after the piece that belongs in it, so reaching the goal becomes sorting.
pub spec fn renamed(links: [u32], goal: [u32]) -> List<u32> {
  links.map(block => u32.of(goal.find_where(home => home == block) else 0) else 0)
}

// Brings home the piece that belongs in the free block, or if none does, parks a misplaced one.
pub spec fn is_best_for(links: [u32], goal: [u32], piece: Int) -> Bool {
  last = links.size - 1
  goal.size == links.size
    and 0 <= piece < last
    and if links[last] == goal[last] {
      links[piece] != goal[piece]
    } else {
      goal[piece] == links[last]
    }
}
