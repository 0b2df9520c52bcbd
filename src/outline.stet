// Sorts a survey's walks into cycles, and finds the cycles that it missed.
//
// Little is proved of this, and nothing relies on more: a ring checks each part that it's given.
import ./census { Census }
import ./legs { Leg, Stretch }
import ./survey { Survey, Tangled, Walk }

// The walks of a cycle are `start..end` in a list, with the one that has `root` at `opening`.
pub data Cycle { root: u32, start: Size, opening: Size, end: Size }

// The last block's cycle is first, and the others are in the order of their roots. A stray is a
// cycle that has no landmark, and `strays` has the root of each, in order.
pub data Outline { walks: List<Walk>, cycles: List<Cycle>, strays: List<u32> }

// Uses up the survey's walks.
pub fn Outline.of(owners: [u32], edit survey: Survey) -> Outline {
  proved require every walk in survey.walks { walk.is_on(owners) }
  claim terminates
  claim if succeeds {
    every walk in result.walks { walk.is_on(owners) }
  }

  (walks, cycles) = join_cycles(owners, survey.walks.take())
  strays = find_few_strays(owners, survey.missed) else find_strays(owners, walks)
  Outline { walks, cycles, strays }
}

fn join_cycles(owners: [u32], take walks: List<Walk>) -> (List<Walk>, List<Cycle>) {
  proved require every walk in walks { walk.is_on(owners) }
  claim if succeeds {
    every walk in result.0 { walk.is_on(owners) }
  }

  var in_order = List<Walk>(), cycles = List<Cycle>()
  in_order.reserve_exact(walks.size)
  for first in 0..walks.size {
    invariant (every walk in walks { walk.is_on(owners) })
      and every walk in in_order { walk.is_on(owners) }

    if walks[first].size == 0 { continue }
    start = in_order.size
    var cycle = Cycle { root: u32(owners.size - 1), start, opening: start, end: start }, at = first
    loop {
      decreases walks.count(walk => walk.size > 0)

      walk = walks[at]
      if walk.size == 0 { fail Tangled {} }
      if first > 0 and walk.lowest < cycle.root {
        (cycle.root, cycle.opening) = (walk.lowest, in_order.size)
      }

      in_order.push(walk)
      walks[at].size = 0
      at = walk.next
      if at == first { break }
    }

    cycles.push(Cycle { ..cycle, end: in_order.size })
  }

  cycles[1..].sort_by_int(cycle => cycle.root)
  (in_order, cycles)
}

// Returns none if the strays have too many blocks for the census to tell apart.
fn find_few_strays(owners: [u32], census: Census) -> List<u32>? {
  var missed = census, left = census.size(), strays = List<u32>()
  while left > 0 {
    first = try missed.any_block()
    var block = first, lowest = first
    loop {
      if left == 0 { fail Tangled {} }
      missed.remove(block)
      left -= 1
      block = owners[block]
      lowest = min(lowest, block)
      if block == first { break }
    }

    strays.push(lowest)
  }

  strays.sorted()
}

// Enough walks that their waits for memory overlap, and few enough that their blocks stay in the
// cache. It's a guess, and any other number would find the same strays.
const walks_at_once = 256

// Finds any number of strays, by marking every block. It leaves out the pieces that are home.
fn find_strays(owners: [u32], surveyed: [Walk]) -> List<u32> {
  var marks = List.filled(owners.size.ceil_div(64), u64(0)), left = owners.size
  var stretch = Stretch()
  var strays = List<u32>()
  for walks in surveyed.chunks(walks_at_once) {
    size = stretch.walk(walks.map(walk => Leg { last: walk.first, size: walk.size }), owners, 0)
    for block in stretch.blocks[..size] { _ = mark(edit marks, block) }
  }

  for lowest in 0..owners.size {
    if not mark(edit marks, u32(lowest)) { continue }
    var block = owners[lowest]
    if block != lowest { strays.push(u32(lowest)) }
    while block != lowest {
      if left == 0 or not mark(edit marks, block) { fail Tangled {} }
      left -= 1
      block = owners[block]
    }
  }

  strays
}

// Returns false if the block was marked already.
inline fn mark(edit marks: [u64], block: u32) -> Bool {
  bit = u64(1) << (block % 64)
  was = marks[block / 64]
  marks[block / 64] = was | bit
  was & bit == 0
}
