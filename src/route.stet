// The shortest solution, as the route of the free space: the blocks that are free in turn.
//
// Each move brings home the piece that belongs in the free block. When the last block is free, the
// lowest misplaced piece is parked there, which opens its cycle. So the route goes backward around
// the free block's cycle, and then around each other one in the order of their lowest blocks, with
// a stop at the last block after each. Those are the moves that `solver.best_move` chooses.
part proofs/route

import parallel
import ./cycles { follow, in_cycle, is_shuffle }
import ./layout { max_blocks }
import ./legs { Leg, Stretch, backward, stops_join, stops_of }
import ./outline { Cycle, Outline }
import ./par { is_all_from, misplaced, par_of }
import ./ring { Ring, is_arc }
import ./solution { is_solution, links_of, piece_of }
import ./survey { Survey, Tangled, Walk }
import ./tour { homecomings, is_step, is_tour }

// `owners` is the disk that it solves, and `untouched` counts the pieces that are home in that.
pub type Route {
  pub readonly owners: ProofOnly<List<u32>>,
  legs: List<Leg>,
  pub readonly moves: Size,
  pub readonly par: Size,
  pub readonly untouched: Size,
  pub readonly parked: ProofOnly<List<u32>>,
}
  claim 1 <= @owners.size <= max_blocks and is_shuffle(@owners)
  claim is_solution(@owners, stops_of(@owners, @legs))
  claim @moves == stops_of(@owners, @legs).size - 1
  claim @par == par_of(links_of(@owners))
  claim @untouched == @owners.size - 1 - misplaced(@owners)
  claim is_tour(@owners, stops_of(@owners, @legs), @parked)
  claim homecomings(@owners, stops_of(@owners, @legs), @moves) == misplaced(@owners)

pub spec fn Route.stops(self) -> List<u32> { stops_of(@owners, @legs) }

// Fails if a piece is in two blocks, since then some block isn't in any cycle.
pub fn Route.of(owners: [u32]) -> Route {
  require 1 <= owners.size <= max_blocks
  claim if succeeds { result.owners == owners and is_shuffle(owners) }

  var survey = Survey.of(owners)
  (outline, out_of_place) =
    parallel.both_complete(() => Outline.of(owners, edit survey), () => count_misplaced(owners))
  follow_outline(owners, outline, out_of_place)
}

// A route has a leg for each walk, and usually two more for each cycle. A cycle without a landmark
// takes more if it's longer than a walk, and this is a guess at how many. The list grows if need
// be.
const spare_legs = 256

fn follow_outline(owners: [u32], outline: Outline, out_of_place: Size) -> Route {
  require 1 <= owners.size <= max_blocks
  proved require out_of_place == misplaced(owners)
    and every walk in outline.walks { walk.is_on(owners) }
  claim if succeeds { result.owners == owners }
  claim terminates

  Outline { walks, cycles, strays } = outline
  var ring = Ring(owners), done = 1
  go_around(edit ring, walks, cycles[0])
  var draft = Draft(owners, ring, walks.size + 2 * (cycles.size + strays.size) + spare_legs)
  for root in strays {
    while done < cycles.size and cycles[done].root < root {
      go_around(edit ring, walks, cycles[done])
      draft.add(ring)
      done += 1
    }

    ring.restart(root)
    ring.walk_to(root)
    draft.add(ring)
  }

  for cycle in cycles[done..] {
    go_around(edit ring, walks, cycle)
    draft.add(ring)
  }

  draft.finish(out_of_place)
}

// Takes one step at a time, and needs no outline. So a disk that makes sense always has a route,
// even if a fault in the outline makes `Route.of` give up.
pub fn Route.plainly(owners: [u32]) -> Route {
  require 1 <= owners.size <= max_blocks
  proved require is_shuffle(owners)
  claim succeeds and result.owners == owners
  claim terminates

  last = u32(owners.size - 1)
  var ring = Ring(owners), is_visited = List.filled(owners.size, false)
  layout.visit_cycle(owners, last, edit is_visited)
  ring.restart(last)
  ring.walk_to(last)
  var draft = Draft(owners, ring, 0)
  proof has_whole_cycle(owners, last, ring.size)
  for root in 0..last {
    invariant ring.owners == owners and draft.owners == owners and draft.floor <= root
    invariant every block in 0..owners.size {
      is_visited[block] == not is_all_from(owners, block, root)
    }

    invariant every block in 0..last {
      if is_visited[block] and owners[block] != block { draft.stops().has(block) }
    }

    proof par.passing(owners, root)
    if not is_visited[root] {
      layout.visit_cycle(owners, root, edit is_visited)
      ring.restart(root)
      ring.walk_to(root)
      proof has_whole_cycle(owners, root, ring.size)
      draft.add(ring)
    }
  }

  prove every block in 0..last { is_visited[block] } by { prove follow(owners, block, 0) == block }
  proof counts_agree(owners, draft.stops(), draft.parked, last)
  draft.finish(misplaced_among(owners, 0, last))
}

// The ring has to start at the cycle's root, so the walk that has that block is cut in two.
fn go_around(edit ring: Ring, walks: [Walk], cycle: Cycle) {
  proved require every walk in walks { walk.is_on(ring.owners) }
  claim ring.owners == old ring.owners
  claim if succeeds { ring.is_closed() }

  ring.restart(cycle.root)
  ring.walk_to(walks[cycle.opening].end)
  for walk in walks[cycle.opening + 1..cycle.end] { ring.add(walk) }
  for walk in walks[cycle.start..cycle.opening] { ring.add(walk) }

  if ring.next != ring.root { ring.walk_to(ring.root) }
}

// A route around some of the cycles. `opened` counts those that had a piece parked, and a later
// one's root has to be at least `floor`.
type Draft {
  owners: [u32],
  legs: List<Leg>,
  moves: Size,
  opened: Size = 0,
  floor: Size = 0,
  parked: ProofOnly<List<u32>>,
}
  claim 1 <= @owners.size <= max_blocks and @moves == stops_of(@owners, @legs).size - 1
  claim is_tour(@owners, stops_of(@owners, @legs), @parked)
  claim homecomings(@owners, stops_of(@owners, @legs), @moves) == @moves - @opened
  claim every stop in stops_of(@owners, @legs) { is_behind(@owners, stop, @floor) }

spec fn Draft.stops(self) -> List<u32> { stops_of(@owners, @legs) }

// Starts with the free block's cycle, and makes room for this many legs.
fn Draft.new(owners: [u32], ring: Ring, room: Size) -> Draft {
  from owners

  require 1 <= owners.size <= max_blocks
  proved require ring.is_closed() and ring.owners == owners
  claim if succeeds { result.owners == owners }
  claim succeeds == (ring.root == owners.size - 1)
  claim if succeeds {
    result.floor == 0 and result.stops() == backward(owners, ring.root, ring.size)
  }

  if ring.root != owners.size - 1 { fail Tangled {} }
  var legs = List<Leg>()
  legs.reserve_exact(room)
  add_backward(edit legs, ring.legs)
  proof first_cycle(owners, ring.root, ring.size)
  spec parked = repeated(owners[ring.root], ring.size)
  Draft { owners, legs, moves: ring.size - 1, parked: proof_only(parked) }
}

inline fn Draft.add(edit self, ring: Ring) {
  proved require ring.is_closed() and ring.owners == @owners
  claim @owners == old @owners
  claim if old @floor <= ring.root < @owners.size - 1 {
    succeeds
      and @floor <= ring.root + 1
      and @stops()
        == if ring.size == 1 {
          old @stops()
        } else {
          old @stops() + backward(@owners, ring.root, ring.size) + [u32(@owners.size - 1)]
        }
  }

  if ring.size == 1 { return }
  last = u32(@owners.size - 1)
  if not (@floor <= ring.root < last) { fail Tangled {} }

  parking = Leg { last, size: 1 }
  proof next_cycle(@owners, stops_of(@owners, @legs), @parked, @floor, ring.root, ring.size)
  proof stops_join(@owners, @legs, ring.legs.reversed())
  proof stops_join(@owners, @legs + ring.legs.reversed(), [parking])
  prove stops_of(@owners, [parking]) == [last]
  add_backward(edit @legs, ring.legs)
  @legs.push(parking)
  @parked = proof_only(@parked + repeated(ring.root, ring.size + 1))
  (@moves, @opened, @floor) = (@moves + ring.size + 1, @opened + 1, Int(ring.root) + 1)
}

inline fn add_backward(edit legs: List<Leg>, walked: [Leg]) {
  claim legs == old legs + walked.reversed()

  for leg in reverse walked {
    // A leg may have just been stored a field at a time, and reading it whole would then stall.
    legs.push(Leg { last: leg.last, size: leg.size })
  }
}

// Par is counted from the disk, as the spec says, and not from the route's length.
fn Draft.finish(take self, out_of_place: Size) -> Route {
  proved require out_of_place == misplaced(@owners)
  claim if succeeds { result.owners == old @owners }

  if @moves - @opened != out_of_place { fail Tangled {} }
  proof tour.tour_solves(@owners, stops_of(@owners, @legs), @parked)
  Route {
    owners: proof_only(copy @owners),
    legs: take @legs,
    parked: @parked,
    moves: @moves,
    par: out_of_place + @opened,
    untouched: @owners.size - 1 - out_of_place,
  }
}

const share = 1 << 17

fn count_misplaced(owners: [u32]) -> Size {
  require 1 <= owners.size <= max_blocks
  claim result == misplaced(owners)

  pieces = owners.size - 1
  counts = parallel.filled_by(pieces.ceil_div(share), number => {
    misplaced_among(owners, number * share, min((number + 1) * share, pieces))
  })

  var total = 0
  for number, count in counts {
    invariant total == misplaced_in(owners, 0, min(number * share, pieces))

    total += count
  }

  total
}

simd fn misplaced_among(owners: [u32], start: Size, end: Size) -> Size {
  require start <= end <= owners.size <= max_blocks
  claim result == misplaced_in(owners, start, end)

  var count: u32 = 0
  for block in start..end { count = count +% u32(owners[block] != u32(block)) }

  count
}

// One of a route's stops, which comes after `moves` moves. The default is the first.
pub data Stop { moves: Size = 0, leg: Size = 0, offset: Size = 0 }

pub spec fn Route.has(self, stop: Stop) -> Bool {
  stop.leg < @legs.size
    and stop.offset < @legs[stop.leg].size
    and stop.moves == stops_of(@owners, @legs[..stop.leg]).size + stop.offset
    and stop.moves <= @moves
}

pub fn Route.first_stop(self) -> Stop {
  claim @has(result) and result.moves == 0

  Stop {}
}

pub fn Route.after(self, from: Stop, moves: Size) -> Stop {
  proved require @has(from)
  claim @has(result) and result.moves == from.moves + moves
  claim terminates

  var leg = from.leg, offset = from.offset + moves
  while offset >= @legs[leg].size {
    // The leg and the offset always name the same stop.
    invariant stops_of(@owners, @legs[..leg]).size + offset == from.moves + moves

    offset -= @legs[leg].size
    leg += 1
  }

  proof legs.is_part(@owners, @legs, leg, leg + 1)
  Stop { moves: from.moves + moves, leg, offset }
}

// Lists the stops of the legs of `from` and `to` and those between, so `from` is at its offset.
// Each has the piece that's in it when the free space comes there.
pub fn Route.stretch(self, owners: [u32], from: Stop, to: Stop, spare: Size) -> Stretch {
  proved require owners == @owners and @has(from) and @has(to) and from.moves <= to.moves
  spec count = to.moves - from.moves
  claim from.offset + count + spare < min(result.blocks.size, result.pieces.size)
  claim every k in 0..count + 1 { result.blocks[from.offset + k] == @stops()[from.moves + k] }
  claim every k in 0..count {
    result.pieces[from.offset + k + 1] == piece_of(owners, @stops(), from.moves + k)
  }

  claim terminates

  var stretch = Stretch()
  some_legs = @legs[from.leg..=to.leg]
  proof legs.is_part(@owners, @legs, to.leg, to.leg + 1)
  size = stretch.walk(some_legs, owners, spare)
  note_parked(stretch.blocks[..size], u32(owners.size - 1), edit stretch.pieces[..size])
  stretch
}

// By each stop there, the last block has the piece whose home is the stop before.
simd fn note_parked(blocks: [u32], last: u32, edit pieces: [u32]) {
  require pieces.size == blocks.size
  claim every at in 1..blocks.size {
    pieces[at] == if blocks[at] == last { blocks[at - 1] } else { (old pieces)[at] }
  }

  for at in 1..blocks.size {
    (home, piece) = (blocks[at - 1], pieces[at])
    pieces[at] = if blocks[at] == last { home } else { piece }
  }
}
