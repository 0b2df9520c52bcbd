// The shortest solution, as the route of the free space: the blocks that are free in turn.
//
// Each move brings home the piece that belongs in the free block. When the last block is free, the
// lowest misplaced piece is parked there, which opens its cycle. So the route goes backward around
// the free block's cycle, and then around each other one in the order of their lowest blocks, with
// a stop at the last block after each. Those are the moves that `solver.best_move` chooses.
import ./census { Census }
import ./legs { Leg, Stretch }
import ./survey { Survey, Tangled, Walk, longest_walk }

// `untouched` counts the pieces that are home from the start.
pub type Route {
  legs: List<Leg> = [],
  pub readonly moves: Size = 0,
  pub readonly untouched: Size = 0,
}

// The walks of a cycle are `start..end` in a list, with the one that has `lowest` at `opening`.
type Cycle { lowest: u32, start: Size, opening: Size, end: Size }

// Fails if a piece is in two blocks, since then some block isn't in any cycle.
pub fn Route.of(owners: [u32]) -> Route {
  Survey { walks, missed } = Survey.of(owners)
  (in_order, cycles) = join_cycles(walks, u32(owners.size - 1))
  strays = find_few_strays(owners, missed) else find_strays(owners, in_order)
  var route = Route { untouched: owners.size }, done = 1
  route.legs.reserve_exact(in_order.size + 2 * (cycles.size + strays.size) + 256)
  route.add_cycle(owners, in_order, cycles[0])
  for lowest in strays {
    while done < cycles.size and cycles[done].lowest < lowest {
      route.add_cycle(owners, in_order, cycles[done])
      done += 1
    }

    route.add_stray(owners, lowest)
  }

  for cycle in cycles[done..] { route.add_cycle(owners, in_order, cycle) }
  route.moves = route.legs.sum(leg => Int(leg.size)) - 1
  route
}

// A stray is a cycle that has no landmark. This returns the lowest block of each, in order, or none
// if they have too many blocks for the census to tell apart.
fn find_few_strays(owners: [u32], census: Census) -> List<u32>? {
  var missed = census, left = census.size(), strays = List<u32>()
  while left > 0 {
    first = try missed.any_block()
    var block = first, lowest = first
    loop {
      if left == 0 { fail Tangled {} }
      missed.remove(block)
      left -= 1
      block = owners[block]
      lowest = min(lowest, block)
      if block == first { break }
    }

    strays.push(lowest)
  }

  strays.sorted()
}

// Finds any number of strays, by marking every block. It leaves out the pieces that are home.
fn find_strays(owners: [u32], surveyed: [Leg]) -> List<u32> {
  var marks = List.filled(owners.size.ceil_div(64), u64(0))
  var stretch = Stretch()
  var strays = List<u32>()
  for legs in surveyed.chunks(256) {
    size = stretch.walk(legs, owners, 0)
    for block in stretch.blocks[..size] { _ = mark(edit marks, block) }
  }

  for lowest in 0..owners.size {
    if not mark(edit marks, u32(lowest)) { continue }
    var block = owners[lowest]
    if block != lowest { strays.push(u32(lowest)) }
    while block != lowest {
      if not mark(edit marks, block) { fail Tangled {} }
      block = owners[block]
    }
  }

  strays
}

// Returns false if the block was marked already.
inline fn mark(edit marks: [u64], block: u32) -> Bool {
  bit = u64(1) << (block % 64)
  was = marks[block / 64]
  marks[block / 64] = was | bit
  was & bit == 0
}

// Lists the walks cycle by cycle. The last block's cycle is first, and that block opens it.
fn join_cycles(take walks: List<Walk>, last: u32) -> (List<Leg>, List<Cycle>) {
  var in_order = List<Leg>(), cycles = List<Cycle>()
  in_order.reserve_exact(walks.size)
  for first in 0..walks.size {
    if walks[first].size == 0 { continue }
    start = in_order.size
    var cycle = Cycle { lowest: last, start, opening: start, end: start }, at = first
    loop {
      edit walk = walks[at]
      if walk.size == 0 { fail Tangled {} }
      if first > 0 and walk.lowest < cycle.lowest {
        (cycle.lowest, cycle.opening) = (walk.lowest, in_order.size)
      }

      in_order.push(Leg { last: walk.first, size: replace(edit walk.size, 0) })
      at = walk.next
      if at == first { break }
    }

    cycles.push(Cycle { ..cycle, end: in_order.size })
  }

  cycles[1..].sort_by_int(cycle => cycle.lowest)
  (in_order, cycles)
}

fn Route.add_cycle(edit self, owners: [u32], in_order: [Leg], cycle: Cycle) {
  // The cycle has to end at its lowest block, so the leg that has that block is cut in two.
  opening = in_order[cycle.opening]
  var block = opening.last, before: u32 = 0
  while block != cycle.lowest { (block, before) = (owners[block], before + 1) }

  start = @legs.size
  @legs.push(Leg { last: cycle.lowest, size: opening.size - before })
  @legs.extend(in_order[cycle.opening + 1..cycle.end])
  @legs.extend(in_order[cycle.start..cycle.opening])
  if before > 0 { @legs.push(Leg { last: opening.last, size: before }) }
  @close_cycle(owners, start)
}

fn Route.add_stray(edit self, owners: [u32], lowest: u32) {
  start = @legs.size
  var block = owners[lowest], leg = Leg { last: lowest, size: 1 }
  while block != lowest {
    if leg.size < longest_walk {
      leg.size += 1
    } else {
      @legs.push(replace(edit leg, Leg { last: block, size: 1 }))
    }

    block = owners[block]
  }

  @legs.push(leg)
  @close_cycle(owners, start)
}

// The legs from `start` on go around a cycle as it was walked, which is backward.
inline fn Route.close_cycle(edit self, owners: [u32], start: Size) {
  size = @legs[start..].sum(leg => Int(leg.size))
  if start > 0 and size == 1 { return @legs.truncate(start) }
  @legs[start..].reverse()
  @untouched -= size
  if start > 0 { @legs.push(Leg { last: u32(owners.size - 1), size: 1 }) }
}

// One of a route's stops. The default is the first.
pub data Stop { leg: Size = 0, offset: Size = 0 }

pub fn Route.after(self, from: Stop, moves: Size) -> Stop {
  var leg = from.leg, offset = from.offset + moves
  while offset >= @legs[leg].size {
    offset -= @legs[leg].size
    leg += 1
  }

  Stop { leg, offset }
}

// Lists the stops of the legs of `from` and `to` and those between, so `from` is at its offset.
// Each has the piece that's in it when the free space comes there.
pub fn Route.stretch(self, owners: [u32], from: Stop, to: Stop, spare: Size) -> Stretch {
  var stretch = Stretch()
  size = stretch.walk(@legs[from.leg..=to.leg], owners, spare)
  note_parked(stretch.blocks[..size], u32(owners.size - 1), edit stretch.pieces[..size])
  stretch
}

// By each stop there, the last block has the piece whose home is the stop before.
simd fn note_parked(blocks: [u32], last: u32, edit pieces: [u32]) {
  require pieces.size == blocks.size

  for at in 1..blocks.size {
    (home, piece) = (blocks[at - 1], pieces[at])
    pieces[at] = if blocks[at] == last { home } else { piece }
  }
}
