// Finds the packed layout that takes the fewest moves.
//
// It lays out the files from the left, trying the orders in dictionary order. A file's place alone
// makes some moves certain, so it drops an order as soon as those add up to the best so far.
import ./cycles { is_shuffle }
import ./files { Files }
import ./goals { distance }
import ./layout { Layout }
import ./packing { is_packed }

// Of the orders that tie, this is the first in dictionary order, with the dot after Z.
pub fn packed(files: Files, layout: Layout) -> Layout {
  require files.piece_count() == layout.piece_count()
  claim result.links.size == layout.links.size and is_packed(files, result.links)
  claim every other: List<u32> {
    if other.size == layout.links.size and is_shuffle(other) and is_packed(files, other) {
      distance(layout.links, result.links) <= distance(layout.links, other)
    }
  }

  parts = parts_of(files, layout)
  goal = Layout.sorted(layout.block_count())
  var best = Best { moves: layout.distance_to(goal), goal }
  var places: List<Size?> = List.filled(parts.size, none)
  lay_out(layout, parts, edit places, 0, parts.sum(part => part.least_moves), edit best)
  best.goal
}

// A file, or the free block, which has the pieces from `first` up to `end`. `moves` says, for
// each block, how many moves they're sure to take if it begins there.
data Part { first: Size, end: Size, moves: List<Int>, least_moves: Int }

data Best { goal: Layout, moves: Int }

// They're in alphabetical order, with the free block last.
fn parts_of(files: Files, layout: Layout) -> List<Part> {
  var parts = List<Part>(), first = 0
  for end in 1..layout.block_count() + 1 {
    if end == layout.block_count() or files.is_first(end) {
      parts.push(Part(layout, first, end))
      first = end
    }
  }

  parts
}

fn Part.new(layout: Layout, first: Size, end: Size) -> Part {
  moves = List.filled_by(layout.block_count(), place => sure_moves(layout.links, first, end, place))
  Part { first, end, least_moves: moves.min() else panic("a disk has a block"), moves }
}

// One for each of the pieces that would be misplaced, and one for each cycle of just those pieces.
fn sure_moves(links: [u32], first: Size, end: Size, place: Size) -> Int {
  shift = place - first
  var moves = 0
  for piece in first..end {
    if piece < links.size - 1 and links[piece] != piece + shift {
      moves += 1 + Int(opens_own_cycle(links, piece, end, shift))
    }
  }

  moves
}

// Whether the piece's cycle stays between it and `end`, if each piece there belongs in the block
// that's `shift` past its number.
fn opens_own_cycle(links: [u32], piece: Size, end: Size, shift: Int) -> Bool {
  var at: Int = piece
  for _ in piece..end {
    at = Int(links[at]) - shift
    if not (piece < at < end) { return at == piece }
  }

  false
}

// Tries each way to go on from `block`. `places` has the first block of each part that lies before
// it, and however the rest are laid out, the order takes `at_least` moves.
fn lay_out(
  layout: Layout,
  parts: [Part],
  edit places: [Size?],
  block: Size,
  at_least: Int,
  edit best: Best,
) {
  if at_least >= best.moves { return }
  if block == layout.block_count() {
    goal = goal_of(parts, places)
    moves = layout.distance_to(goal)
    if moves < best.moves { best = Best { goal, moves } }
    return
  }

  for k, part in parts {
    if places[k] is not none { continue }
    places[k] = block
    extra = part.moves[block] - part.least_moves
    lay_out(layout, parts, edit places, block + part.end - part.first, at_least + extra, edit best)
    places[k] = none
  }
}

fn goal_of(parts: [Part], places: [Size?]) -> Layout {
  var links = List.filled(parts[parts.size - 1].end, u32(0))
  for k, part in parts {
    place = places[k] else panic("it takes every part to fill the disk")
    for piece in part.first..part.end { links[piece] = u32(place + piece - part.first) }
  }

  Layout.of(links) else panic("the parts don't overlap")
}
