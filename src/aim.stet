// Which layouts count as sorted.
import ./cycles { is_shuffle }
import ./fewest { after_moves, is_sorted, moved }
import ./files { Files }
import ./goals { are_layouts, distance, is_best_for }
import ./layout { Layout }
import ./nearest
import ./packing { is_packed }
import ./par { par_of }

pub type Aim = alphabetical | any_order(Files)

pub spec fn Aim.accepts(self, links: [u32]) -> Bool {
  is_shuffle(links) and match self {
    :alphabetical => is_sorted(links)
    :any_order(files) => is_packed(files, links)
  }
}

// The goal counts as sorted, and no other layout that does is fewer moves away.
pub spec fn Aim.is_nearest(self, links: [u32], goal: [u32]) -> Bool {
  goal.size == links.size and @accepts(goal) and every other: List<u32> {
    if other.size == links.size and @accepts(other) {
      distance(links, goal) <= distance(links, other)
    }
  }
}

pub fn Aim.nearest(self, layout: Layout) -> Layout {
  claim @is_nearest(layout.links, result.links)

  prove every goal: List<u32> {
    if are_layouts(layout.links, goal) and is_sorted(goal) {
      distance(layout.links, goal) == par_of(layout.links)
    }
  } by {
    goals.sorted_is_par_away(layout.links, goal)
  }

  match self {
    :alphabetical => Layout.sorted(layout.block_count())
    :any_order(files) => nearest.packed(files, layout)
  }
}

// No moves at all reach the aim in fewer than the nearest layout takes.
pub proof fn Aim.nothing_beats_nearest(self, links: [u32], goal: [u32], pieces: [Int]) {
  require are_layouts(links, goal), @is_nearest(links, goal)
  claim if @accepts(after_moves(links, pieces)) { pieces.size >= distance(links, goal) }

  end = after_moves(links, pieces)
  goals.moves_gain_one_each(links, goal, pieces)
  goals.moves_gain_one_each(links, end, pieces)
  goals.only_the_goal_is_zero(end, end)
}

pub proof fn Aim.is_met_at_nearest(self, links: [u32], goal: [u32]) {
  require are_layouts(links, goal), @is_nearest(links, goal)
  claim @accepts(links) == (links == goal) and @accepts(links) == (distance(links, goal) <= 0)

  goals.only_the_goal_is_zero(links, goal)
}

pub proof fn Aim.stays_nearest(self, links: [u32], goal: [u32], piece: Int) {
  require are_layouts(links, goal), @is_nearest(links, goal)
  claim if is_best_for(links, goal, piece) { @is_nearest(moved(links, piece), goal) }

  goals.move_gains(links, goal, piece)
  prove every other: List<u32> {
    if are_layouts(links, other) {
      distance(moved(links, piece), other) >= distance(links, other) - 1
    }
  } by {
    goals.move_gains(links, other, piece)
  }
}
