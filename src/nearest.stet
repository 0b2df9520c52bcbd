// Finds the packed layout that takes the fewest moves.
//
// It lays out the files from the left, trying the orders in dictionary order. A file's place alone
// makes some moves certain, so it drops an order as soon as those add up to the best so far.
part proofs/nearest

import ./cycles { follow, is_shuffle }
import ./files { Files }
import ./goals { are_layouts, distance, renamed }
import ./layout { Layout }
import ./packing { is_packed }
import ./par { opens_cycle }

// Of the orders that tie, this is the first in dictionary order, with the dot after Z.
pub fn packed(files: Files, layout: Layout) -> Layout {
  require files.piece_count() == layout.piece_count()
  claim result.links.size == layout.links.size and is_packed(files, result.links)
  claim every other: List<u32> {
    if other.size == layout.links.size and is_shuffle(other) and is_packed(files, other) {
      distance(layout.links, result.links) <= distance(layout.links, other)
    }
  }

  parts = parts_of(files, layout)
  goal = Layout.sorted(layout.block_count())
  var best = Best { moves: layout.distance_to(goal), goal }
  var places: List<Size?> = List.filled(parts.size, none)
  prove every other: List<u32> {
    if are_layouts(layout.links, other) {
      is_packed(files, other) == is_candidate(layout.links, other, parts)
    }
  } by {
    packed_is_whole(files, parts, other)
  }

  lay_out(layout, parts, edit places, 0, parts.sum(part => part.least_moves), edit best)
  best.goal
}

// A file, or the free block, which has the pieces from `first` up to `end`. `moves` says, for
// each block, how many moves they're sure to take if it begins there.
data Part { first: Size, end: Size, moves: List<Int>, least_moves: Int }

data Best { goal: Layout, moves: Int }

// They're in alphabetical order, with the free block last.
fn parts_of(files: Files, layout: Layout) -> List<Part> {
  claim are_parts(result, layout.links) and are_files(result, files)

  var parts = List<Part>(), first = 0
  for end in 1..layout.block_count() + 1 {
    invariant first < end and (end <= layout.links.size or first == layout.links.size)
    invariant divide(parts, first) and are_files(parts, files)
    invariant first == 0 or first == layout.links.size or files.is_first(first)
    invariant every piece in first + 1..end { not files.is_first(piece) }

    if end == layout.block_count() or files.is_first(end) {
      parts.push(Part(layout, first, end))
      first = end
    }
  }

  parts
}

fn Part.new(layout: Layout, first: Size, end: Size) -> Part {
  claim result.first == first and result.end == end and result.is_of(layout.links)

  // The free block takes no moves.
  pieces_end = min(end, layout.piece_count())
  moves = List.filled_by(
    layout.block_count(),
    place => sure_moves(layout.links, first, pieces_end, place - first),
  )
  Part { first, end, least_moves: moves.min() else panic("a disk has a block"), moves }
}

// One for each of the pieces that would be misplaced, and one for each cycle of just those pieces,
// if each belonged in the block that's `shift` past its number.
fn sure_moves(links: [u32], first: Size, end: Size, shift: Int) -> Int {
  claim result <= sure_share(links, first, end, end, shift)

  var moves = 0
  for piece in first..end {
    invariant moves <= sure_share(links, first, piece, end, shift)

    if links[piece] != piece + shift { moves += 1 + Int(opens_own_cycle(links, piece, end, shift)) }
  }

  moves
}

// Whether the piece's cycle stays between it and `end`.
fn opens_own_cycle(links: [u32], piece: Size, end: Size, shift: Int) -> Bool {
  require end <= links.size
  claim if result { has_own_lap(links, piece, end, shift) }

  var at: Int = piece
  for steps in 0..end - piece {
    invariant at == walk(links, piece, shift, steps)
    invariant piece >= end
      or every fewer in 0..steps + 1 { piece <= walk(links, piece, shift, fewer) < end }

    at = Int(links[at]) - shift
    prove if at == piece { is_own_lap(links, piece, end, shift, steps + 1) }
    if not (piece < at < end) { return at == piece }
  }

  false
}

// Tries each way to go on from `block`. `places` has the first block of each part that lies before
// it, and however the rest are laid out, the order takes `at_least` moves.
fn lay_out(
  layout: Layout,
  parts: [Part],
  edit places: [Size?],
  block: Size,
  at_least: Int,
  edit best: Best,
) {
  proved require are_parts(parts, layout.links) and places.size == parts.size
  proved require at_least == bound(parts, places, parts.size) and best.is_of(layout.links, parts)
  claim places == old places and best.is_of(layout.links, parts) and best.moves <= old best.moves
  claim none_beats(best.moves, layout.links, parts, old places, block)

  proof none_beats_the_bound(layout.links, parts, places, block)
  if at_least >= best.moves { return }
  if block == layout.block_count() {
    goal = goal_of(parts, places)
    proof none_beats_a_whole_order(layout.links, goal.links, parts, places)
    moves = layout.distance_to(goal)
    if moves < best.moves { best = Best { goal, moves } }
    return
  }

  for k, part in parts {
    invariant none_tried_beats(best.moves, layout.links, parts, old places, block, k)

    if places[k] is not none { continue }
    proof placing_raises_bound(parts, places, k, block, parts.size)
    places[k] = block
    extra = part.moves[block] - part.least_moves
    lay_out(layout, parts, edit places, block + part.end - part.first, at_least + extra, edit best)
    places[k] = none
  }

  proof all_were_tried(best.moves, layout.links, parts, places, block)
}

fn goal_of(parts: [Part], places: [Size?]) -> Layout {
  proved require divide(parts, pieces_in(parts, parts.size))
  claim result.links.size == pieces_in(parts, parts.size)
  claim has_places(result.links, parts, places, parts.size)

  var links = List.filled(parts[parts.size - 1].end, u32(0))
  for k, part in parts {
    place = places[k] else panic("it takes every part to fill the disk")
    for piece in part.first..part.end { links[piece] = u32(place + piece - part.first) }
  }

  Layout.of(links) else panic("the parts don't overlap")
}
