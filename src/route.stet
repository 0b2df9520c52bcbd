// The shortest solution, as the route of the free space: the blocks that are free in turn.
//
// Each move brings home the piece that belongs in the free block. When the last block is free, the
// lowest misplaced piece is parked there, which opens its cycle. So the route goes backward around
// the free block's cycle, and then around each other one in the order of their lowest blocks, with
// a stop at the last block after each. Those are the moves that `solver.best_move` chooses.
import ./survey { Survey, Tangled, Walk, longest_walk }

// A run of stops that ends at the block `last`. Each of the others is the home of the next's piece.
type Leg { last: u32, size: u32 }

// `untouched` counts the pieces that are home from the start.
pub type Route {
  legs: List<Leg> = [],
  pub readonly moves: Size = 0,
  pub readonly untouched: Size = 0,
}

// The walks of a cycle are `start..end` in a list, with the one that has `lowest` at `opening`.
type Cycle { lowest: u32, start: Size, opening: Size, end: Size }

// Fails if a piece is in two blocks, since then some block isn't in any cycle.
pub fn Route.of(owners: [u32]) -> Route {
  Survey { walks, visited } = Survey.of(owners)
  (in_order, cycles) = join_cycles(walks, u32(owners.size - 1))
  var route = Route {}, is_visited = visited, done = 1
  route.legs.reserve(in_order.size + 2 * cycles.size + 256)
  route.add_cycle(owners, in_order, cycles[0])

  // The cycles that have no landmark are found in order, and the others are fitted in among them.
  for word in 0..is_visited.size {
    while is_visited[word] != u64.max_value() {
      lowest = 64 * word + (~is_visited[word]).trailing_zeros()
      if lowest >= owners.size { break }
      while done < cycles.size and cycles[done].lowest < lowest {
        route.add_cycle(owners, in_order, cycles[done])
        done += 1
      }

      route.walk_cycle(owners, u32(lowest), edit is_visited)
    }
  }

  for cycle in cycles[done..] { route.add_cycle(owners, in_order, cycle) }
  route.moves = route.legs.sum(leg => Int(leg.size)) - 1
  route
}

// Lists the walks cycle by cycle. The last block's cycle is first, and that block opens it.
fn join_cycles(take walks: List<Walk>, last: u32) -> (List<Leg>, List<Cycle>) {
  var in_order = List<Leg>(), cycles = List<Cycle>()
  in_order.reserve_exact(walks.size)
  for first in 0..walks.size {
    if walks[first].size == 0 { continue }
    start = in_order.size
    var cycle = Cycle { lowest: last, start, opening: start, end: start }, at = first
    loop {
      edit walk = walks[at]
      if walk.size == 0 { fail Tangled {} }
      if first > 0 and walk.lowest < cycle.lowest {
        (cycle.lowest, cycle.opening) = (walk.lowest, in_order.size)
      }

      in_order.push(Leg { last: walk.first, size: replace(edit walk.size, 0) })
      at = walk.next
      if at == first { break }
    }

    cycles.push(Cycle { ..cycle, end: in_order.size })
  }

  cycles[1..].sort_by_int(cycle => cycle.lowest)
  (in_order, cycles)
}

fn Route.add_cycle(edit self, owners: [u32], in_order: [Leg], cycle: Cycle) {
  // The cycle has to end at its lowest block, so the leg that has that block is cut in two.
  opening = in_order[cycle.opening]
  var block = opening.last, before: u32 = 0
  while block != cycle.lowest { (block, before) = (owners[block], before + 1) }

  start = @legs.size
  @legs.push(Leg { last: cycle.lowest, size: opening.size - before })
  @legs.extend(in_order[cycle.opening + 1..cycle.end])
  @legs.extend(in_order[cycle.start..cycle.opening])
  if before > 0 { @legs.push(Leg { last: opening.last, size: before }) }
  @close_cycle(owners, start)
}

fn Route.walk_cycle(edit self, owners: [u32], lowest: u32, edit is_visited: [u64]) {
  start = @legs.size
  var block = lowest, leg = Leg { last: lowest, size: 0 }
  loop {
    bit = u64(1) << (block % 64)
    if is_visited[block / 64] & bit != 0 { fail Tangled {} }
    is_visited[block / 64] |= bit
    if leg.size == longest_walk { @legs.push(replace(edit leg, Leg { last: block, size: 0 })) }
    leg.size += 1
    block = owners[block]
    if block == lowest { break }
  }

  @legs.push(leg)
  @close_cycle(owners, start)
}

// The legs from `start` on go around a cycle as it was walked, which is backward.
inline fn Route.close_cycle(edit self, owners: [u32], start: Size) {
  @legs[start..].reverse()
  if start == 0 { return }
  if @legs.size == start + 1 and @legs[start].size == 1 {
    @legs.truncate(start)
    @untouched += 1
  } else {
    @legs.push(Leg { last: u32(owners.size - 1), size: 1 })
  }
}

// One of a route's stops. The default is the first.
pub data Stop { leg: Size = 0, offset: Size = 0 }

pub fn Route.after(self, from: Stop, moves: Size) -> Stop {
  var leg = from.leg, offset = from.offset + moves
  while offset >= @legs[leg].size {
    offset -= @legs[leg].size
    leg += 1
  }

  Stop { leg, offset }
}

// A leg that's being filled in, backward from the position `end`.
type Lane { block: u32, end: u32, size: u32 }

// The blocks of some stops, and the pieces that were in them at the start.
pub type Stretch { pub blocks: List<u32> = [], pub pieces: List<u32> = [], lanes: List<Lane> = [] }

pub fn Stretch.new() -> Stretch { Stretch {} }

// Lists the stops of the legs of `from` and `to` and those between, so `from` is at its offset.
// The lists are at least `spare` longer than that.
pub fn Stretch.fill(edit self, route: Route, owners: [u32], from: Stop, to: Stop, spare: Size) {
  var size = 0
  @lanes.clear()
  for leg in route.legs[from.leg..=to.leg] {
    owners.prefetch(leg.last)
    size += leg.size
    @lanes.push(Lane { block: leg.last, end: u32(size), size: leg.size })
  }

  @blocks.grow_to(size + spare, 0)
  @pieces.grow_to(size + spare, 0)
  walk_legs(owners, edit @lanes, edit @blocks[..size])

  // Inside a leg, the walk found each block from the piece in the next one. Once the first cycle is
  // done, the last block has the piece that was parked there.
  @pieces[1..size].copy_from(@blocks[..size - 1])
  var start = 0
  for leg in route.legs[from.leg..=to.leg] {
    is_parking = leg.size == 1 and leg.last == owners.size - 1
    if not is_parking { @pieces[start] = owners[@blocks[start]] }
    start += leg.size
  }
}

// Takes a step of each leg in turn, so that the waits for memory overlap.
fn walk_legs(owners: [u32], edit lanes: [Lane], edit blocks: [u32]) {
  var active = lanes.size, step: u32 = 0
  while active > 0 {
    step += 1
    for at in reverse 0..active {
      lane = lanes[at]
      piece = owners[lane.block]
      owners.prefetch(piece)
      blocks[lane.end -% step] = lane.block
      lanes[at].block = piece
      if lane.size == step {
        active -= 1
        lanes[at] = lanes[active]
      }
    }
  }
}
