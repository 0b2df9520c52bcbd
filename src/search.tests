// A slow model of the puzzle, written from the spec's words. It knows nothing about cycles, and
// calls none of the program's code.

// Returns the fewest moves for every disk of this size, by a breadth-first search outward from the
// sorted one. A move can always be undone by another, so the distance is the same both ways.
//
// A disk is the block of each piece, followed by the free block.
pub fn fewest_moves(block_count: Size) -> Map<List<u32>, Int> {
  sorted = List.filled_by(block_count, block => u32(block))
  var distances = Map.of_pairs([(sorted, 0)]), waiting = Deque<(List<u32>, Int)>()
  waiting.push_back((sorted, 0))
  while waiting.pop_front() is some((links, distance)) {
    free = block_count - 1
    for piece in 0..free {
      var next = copy links
      next[piece] = links[free]
      next[free] = links[piece]
      if not distances.has(next) {
        distances[next] = distance + 1
        waiting.push_back((next, distance + 1))
      }
    }
  }

  distances
}

expect fewest_moves(5).size == 120
