// How far a disk is from a goal that may be any layout. Nothing here is compiled.
//
// `links` has the block of each piece, and then the free block, and `goal` has where each belongs.
import ./cycles { is_shuffle }
import ./fewest { after_moves, is_sorted, moved }
import ./par { par_of }

// The fewest moves that lead to the goal.
pub spec fn distance(links: [u32], goal: [u32]) -> Int { par_of(renamed(links, goal)) }

// Each block is numbered after the piece that belongs in it, so reaching the goal becomes sorting.
pub spec fn renamed(links: [u32], goal: [u32]) -> List<u32> {
  links.map(block => u32.of(goal.find_where(home => home == block) else 0) else 0)
}

// Brings home the piece that belongs in the free block, or if none does, parks a misplaced one.
pub spec fn is_best_for(links: [u32], goal: [u32], piece: Int) -> Bool {
  last = links.size - 1
  goal.size == links.size
    and 0 <= piece < last
    and if links[last] == goal[last] {
      links[piece] != goal[piece]
    } else {
      goal[piece] == links[last]
    }
}

pub spec fn are_layouts(links: [u32], goal: [u32]) -> Bool {
  1 <= links.size < (1 << 32) and goal.size == links.size and is_shuffle(links) and is_shuffle(goal)
}

pub proof fn renaming_finds_homes(links: [u32], goal: [u32]) {
  require are_layouts(links, goal)
  claim renamed(links, goal).size == links.size
  claim every piece, owner in renamed(links, goal) {
    owner < goal.size and goal[owner] == links[piece]
  }

  claim is_shuffle(renamed(links, goal))

  pigeonhole_in_range(goal, home => Int(home), 0, goal.size)
}

pub proof fn sorted_is_par_away(links: [u32], goal: [u32]) {
  require are_layouts(links, goal), is_sorted(goal)
  claim distance(links, goal) == par_of(links)

  renaming_finds_homes(links, goal)
  last = goal.size - 1
  prove goal[goal[last]] == goal[last]
}

pub proof fn only_the_goal_is_zero(links: [u32], goal: [u32]) {
  require are_layouts(links, goal)
  claim distance(links, goal) >= 0 and (distance(links, goal) == 0) == (links == goal)

  renaming_finds_homes(links, goal)
}

// No move brings any goal more than one move nearer, and a best move does so by one.
pub proof fn move_gains(links: [u32], goal: [u32], piece: Int) {
  require are_layouts(links, goal)
  claim are_layouts(moved(links, piece), goal)
  claim distance(moved(links, piece), goal) >= distance(links, goal) - 1
  claim if is_best_for(links, goal, piece) {
    distance(moved(links, piece), goal) == distance(links, goal) - 1
  }

  renaming_finds_homes(links, goal)
  prove renamed(moved(links, piece), goal) == moved(renamed(links, goal), piece)
  fewest.move_gains_at_most_one(links, piece)
  if is_best_for(links, goal, piece) { fewest.best_move_gains_one(renamed(links, goal), piece) }
}

pub proof fn moves_gain_one_each(links: [u32], goal: [u32], pieces: [Int]) {
  require are_layouts(links, goal)
  claim are_layouts(after_moves(links, pieces), goal)
  claim distance(after_moves(links, pieces), goal) >= distance(links, goal) - pieces.size

  if pieces.last() is some(piece) {
    moves_gain_one_each(links, goal, pieces[..pieces.size - 1])
    move_gains(after_moves(links, pieces[..pieces.size - 1]), goal, piece)
  }
}
