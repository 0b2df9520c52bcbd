// A run of a route's stops, kept in a few bytes, and how the blocks of many are listed at once.
import ./cycles { follow }

pub type LegSize = u32 where it >= 1

// A run of stops that ends at the block `last`. Each of the others is the home of the next's piece.
pub data Leg { last: u32, size: LegSize }

pub spec fn stops_of(owners: [u32], legs: [Leg]) -> List<u32> {
  legs.flat_map(leg => backward(owners, leg.last, leg.size))
}

// The first blocks that following the disk from this one comes to, with the latest first.
pub spec fn backward(owners: [u32], from: u32, count: Int) -> List<u32> {
  claim result.size == max(count, 0)
  claim every k in 0..count { result[k] == follow(owners, from, count - 1 - k) }

  prove every steps in 0..count { 0 <= follow(owners, from, steps) <= u32.max_value() }

  range_list(0, count).map(k => u32.of(follow(owners, from, count - 1 - k)) else 0)
}

// A leg that's being filled in, backward from the position `end`.
type Lane { block: u32, end: u32, size: LegSize }

// The blocks of some stops, and the piece that was read from each.
pub type Stretch { pub blocks: List<u32> = [], pub pieces: List<u32> = [], lanes: List<Lane> = [] }

pub fn Stretch.new() -> Stretch { Stretch {} }

// Lists the stops of these legs, and returns how many there are. The lists are at least `spare`
// longer than that.
pub fn Stretch.walk(edit self, legs: [Leg], owners: [u32], spare: Size) -> Size {
  spec stops = stops_of(owners, legs)
  claim result == stops.size and result + spare <= min(@blocks.size, @pieces.size)
  claim every at in 0..result { is_listed(owners, stops, @blocks, @pieces, at) }
  claim terminates

  var size = 0
  @lanes.clear()
  @lanes.reserve(legs.size)
  for done, leg in legs {
    invariant size == stops_of(owners, legs[..done]).size

    proof is_part(owners, legs, done, done + 1)
    owners.prefetch(leg.last)
    size += leg.size
    @lanes.push(Lane { block: leg.last, end: u32(size), size: leg.size })
  }

  @blocks.grow_to(size + spare, 0)
  @pieces.grow_to(size + spare, 0)
  walk_legs(owners, edit @lanes, edit @blocks[..size], edit @pieces[..size], proof_only(stops))
  size
}

// Takes a step of each leg in turn, so that the waits for memory overlap.
fn walk_legs(
  owners: [u32],
  edit lanes: [Lane],
  edit blocks: [u32],
  edit pieces: [u32],
  stops: ProofOnly<List<u32>>,
) {
  require pieces.size == blocks.size
  proved require stops.size == blocks.size
  proved require every lane in lanes { lane.is_in(owners, stops, 0) }
  proved require every at in 0..stops.size {
    any lane in lanes { lane.is_short_of(at, 0) }
  }

  claim every at in 0..stops.size { is_listed(owners, stops, blocks, pieces, at) }
  claim terminates

  var active = lanes.size, step: u32 = 0
  while active > 0 {
    invariant active <= lanes.size and every k in 0..active { lanes[k].is_in(owners, stops, step) }

    // Each stop is listed already, or an active lane has yet to reach it.
    invariant every at in 0..stops.size {
      is_listed(owners, stops, blocks, pieces, at)
        or any k in 0..active { lanes[k].is_short_of(at, step) }
    }

    decreases u32.max_value() - step

    step += 1
    for turn in reverse 0..active {
      invariant turn <= active <= lanes.size
      invariant every at in 0..stops.size {
        is_listed(owners, stops, blocks, pieces, at)
          or any k in 0..active { lanes[k].is_short_of(at, step - Int(k < turn)) }
      }

      lane = lanes[turn]
      piece = owners[lane.block]
      owners.prefetch(piece)
      blocks[Int(lane.end) - step] = lane.block
      pieces[Int(lane.end) - step] = piece
      if lane.size == step {
        active -= 1
        lanes[turn] = lanes[active]
      } else {
        lanes[turn].block = piece
      }
    }
  }
}

pub spec fn is_listed(owners: [u32], stops: [u32], blocks: [u32], pieces: [u32], at: Int) -> Bool {
  0 <= at < min(stops.size, min(blocks.size, pieces.size))
    and blocks[at] == stops[at]
    and stops[at] < owners.size
    and pieces[at] == owners[stops[at]]
}

// The lane has listed `steps` of its stops, and is at the next.
spec fn Lane.is_in(self, owners: [u32], stops: [u32], steps: Int) -> Bool {
  0 <= steps < @size <= @end <= stops.size
    and @block == stops[@end - 1 - steps]
    and every at in @end - @size + 1..@end {
      if stops[at] < owners.size { stops[at - 1] == owners[stops[at]] }
    }
}

spec fn Lane.is_short_of(self, at: Int, steps: Int) -> Bool { @end - @size <= at < @end - steps }

// Some legs' stops come straight after those of the legs before them.
pub proof fn is_part(owners: [u32], legs: [Leg], start: Int, end: Int) {
  require 0 <= start <= end <= legs.size

  spec before = stops_of(owners, legs[..start])
  spec part = stops_of(owners, legs[start..end])
  claim stops_of(owners, legs[..end]) == before + part
  claim stops_of(owners, legs) == before + part + stops_of(owners, legs[end..])
  claim if end == start + 1 { part == backward(owners, legs[start].last, legs[start].size) }
}

pub proof fn stops_join(owners: [u32], first: [Leg], second: [Leg]) {
  claim stops_of(owners, first + second) == stops_of(owners, first) + stops_of(owners, second)
}
