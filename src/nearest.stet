// Finds the packed layout that takes the fewest moves.
//
// It lays out the files from the left, trying the orders in dictionary order. Every misplaced piece
// takes a move, so it drops an order as soon as too many are sure to be misplaced.
import ./cycles { is_shuffle }
import ./files { Files }
import ./goals { distance }
import ./layout { Layout }
import ./packing { is_packed }

// Of the orders that tie, this is the first in dictionary order, with the dot after Z.
pub fn packed(files: Files, layout: Layout) -> Layout {
  require files.piece_count() == layout.piece_count()
  claim result.links.size == layout.links.size and is_packed(files, result.links)
  claim every other: List<u32> {
    if other.size == layout.links.size and is_shuffle(other) and is_packed(files, other) {
      distance(layout.links, result.links) <= distance(layout.links, other)
    }
  }

  parts = parts_of(files, layout)
  goal = Layout.sorted(layout.block_count())
  var best = Best { moves: layout.distance_to(goal), goal }
  var places: List<Size?> = List.filled(parts.size, none)
  lay_out(layout, parts, edit places, 0, parts.sum(part => part.least_misplaced), edit best)
  best.goal
}

// A file, or the free block, which has the pieces from `first` up to `end`. `misplaced` says, for
// each block, how many of them would have to move if it began there.
data Part { first: Size, end: Size, misplaced: List<Size>, least_misplaced: Size }

data Best { goal: Layout, moves: Int }

// They're in alphabetical order, with the free block last.
fn parts_of(files: Files, layout: Layout) -> List<Part> {
  var parts = List<Part>(), first = 0
  for end in 1..layout.block_count() + 1 {
    if end == layout.block_count() or files.is_first(end) {
      parts.push(Part(layout, first, end))
      first = end
    }
  }

  parts
}

fn Part.new(layout: Layout, first: Size, end: Size) -> Part {
  misplaced =
    List.filled_by(layout.block_count(), place => { count_misplaced(layout, first, end, place) })

  Part { first, end, least_misplaced: misplaced.min() else panic("a disk has a block"), misplaced }
}

fn count_misplaced(layout: Layout, first: Size, end: Size, place: Size) -> Size {
  var count = 0
  for piece in first..end {
    if piece < layout.piece_count() and layout.links[piece] != place + piece - first { count += 1 }
  }

  count
}

// Tries each way to go on from `block`. `places` has the first block of each part that lies before
// it, and however the rest are laid out, at least `misplaced` pieces will have to move.
fn lay_out(
  layout: Layout,
  parts: [Part],
  edit places: [Size?],
  block: Size,
  misplaced: Int,
  edit best: Best,
) {
  if misplaced >= best.moves { return }
  if block == layout.block_count() {
    goal = goal_of(parts, places)
    moves = layout.distance_to(goal)
    if moves < best.moves { best = Best { goal, moves } }
    return
  }

  for k, part in parts {
    if places[k] is not none { continue }
    places[k] = block
    extra = part.misplaced[block] - part.least_misplaced
    lay_out(layout, parts, edit places, block + part.end - part.first, misplaced + extra, edit best)
    places[k] = none
  }
}

fn goal_of(parts: [Part], places: [Size?]) -> Layout {
  var links = List.filled(parts[parts.size - 1].end, u32(0))
  for k, part in parts {
    place = places[k] else panic("it takes every part to fill the disk")
    for piece in part.first..part.end { links[piece] = u32(place + piece - part.first) }
  }

  Layout.of(links) else panic("the parts don't overlap")
}
