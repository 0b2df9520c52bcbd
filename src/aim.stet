// Which layouts count as sorted.
import ./cycles { is_shuffle }
import ./fewest { is_sorted }
import ./files { Files }
import ./goals { distance }
import ./layout { Layout }
import ./nearest
import ./packing { is_packed }

pub type Aim = alphabetical | any_order(Files)

pub spec fn Aim.accepts(self, links: [u32]) -> Bool {
  is_shuffle(links) and match self {
    :alphabetical => is_sorted(links)
    :any_order(files) => is_packed(files, links)
  }
}

// The goal counts as sorted, and no other layout that does is fewer moves away.
pub spec fn Aim.is_nearest(self, links: [u32], goal: [u32]) -> Bool {
  goal.size == links.size and @accepts(goal) and every other: List<u32> {
    if other.size == links.size and @accepts(other) {
      distance(links, goal) <= distance(links, other)
    }
  }
}

pub fn Aim.nearest(self, layout: Layout) -> Layout {
  claim @is_nearest(layout.links, result.links)

  match self {
    :alphabetical => Layout.sorted(layout.block_count())
    :any_order(files) => nearest.packed(files, layout)
  }
}
