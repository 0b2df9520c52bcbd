// A slow model of the puzzle, written from the spec's words. It knows nothing about cycles, and
// calls none of the program's code.

// Returns the fewest moves that sort each disk of this size.
//
// A disk is the block of each piece, followed by the free block.
pub fn fewest_moves(block_count: Size) -> Map<List<u32>, Int> {
  fewest_moves_to([List.filled_by(block_count, block => u32(block))])
}

// Returns the fewest moves from each disk to any of the goals, by a breadth-first search outward
// from them. A move can always be undone by another, so the distance is the same both ways.
pub fn fewest_moves_to(goals: [List<u32>]) -> Map<List<u32>, Int> {
  var distances = Map<List<u32>, Int>(), waiting = Deque<(List<u32>, Int)>()
  for goal in goals {
    distances[goal] = 0
    waiting.push_back((goal, 0))
  }

  while waiting.pop_front() is some((links, distance)) {
    free = links.size - 1
    for piece in 0..free {
      var next = copy links
      next[piece] = links[free]
      next[free] = links[piece]
      if not distances.has(next) {
        distances[next] = distance + 1
        waiting.push_back((next, distance + 1))
      }
    }
  }

  distances
}

expect fewest_moves(5).size == 120
