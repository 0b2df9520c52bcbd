// Why each cycle that's added to a draft leaves it a tour.
part of route

// Following the disk from this block leads to the last block, or to one below `floor`.
spec fn is_behind(owners: [u32], block: Int, floor: Int) -> Bool {
  any steps in 0..owners.size + 1 {
    follow(owners, block, steps) < floor or follow(owners, block, steps) == owners.size - 1
  }
}

spec fn repeated(piece: u32, count: Int) -> List<u32> {
  claim result.size == max(count, 0) and every k in 0..count { result[k] == piece }

  range_list(0, count).map(_ => piece)
}

spec fn is_ring(owners: [u32], root: u32, size: Int) -> Bool {
  root < owners.size
    and 1 <= size <= owners.size
    and follow(owners, root, size) == root
    and is_arc(owners, root, size)
}

// A ring's stops are all different, each leads to the one before it, and each leads to the root.
proof fn ring_stops(owners: [u32], root: u32, size: Int) {
  require is_ring(owners, root, size)

  spec lap = backward(owners, root, size)
  claim lap[size - 1] == root and every k in 0..size - 1 { lap[k] < owners.size - 1 }
  claim owners[lap[0]] == root and every k in 1..size { owners[lap[k]] == lap[k - 1] }
  claim every k in 0..size { follow(owners, lap[k], k + 1) == root }
  claim every k in 0..size {
    every j in 0..k { lap[j] != lap[k] }
  }

  prove every k in 0..size { follow(owners, lap[k], k + 1) == root } by {
    cycles.steps_add_up(owners, root, size - 1 - k, k + 1)
  }
}

proof fn first_cycle(owners: [u32], last: u32, size: Int) {
  require last == owners.size - 1, is_ring(owners, last, size)

  spec lap = backward(owners, last, size)
  claim is_tour(owners, lap, repeated(owners[last], size))
  claim homecomings(owners, lap, size - 1) == size - 1
  claim every stop in lap { is_behind(owners, stop, 0) }

  ring_stops(owners, last, size)
}

proof fn never_leaves(owners: [u32], root: u32, size: Int, steps: Int) {
  require root < owners.size - 1, is_ring(owners, root, size), steps >= 0
  claim root <= follow(owners, root, steps) < owners.size - 1
  decreases steps

  if steps >= size {
    cycles.steps_add_up(owners, root, size, steps - size)
    never_leaves(owners, root, size, steps - size)
  }
}

proof fn next_cycle(owners: [u32], stops: [u32], parked: [u32], floor: Int, root: u32, size: Int) {
  require owners.size <= max_blocks, is_tour(owners, stops, parked)
  require every stop in stops { is_behind(owners, stop, floor) }
  require floor <= root < owners.size - 1, size >= 2, is_ring(owners, root, size)

  spec longer = stops + backward(owners, root, size) + [u32(owners.size - 1)]
  claim is_tour(owners, longer, parked + repeated(root, size + 1))
  claim homecomings(owners, longer, longer.size - 1)
    == homecomings(owners, stops, stops.size - 1) + size
  claim every stop in longer { is_behind(owners, stop, root + 1) }

  lap = backward(owners, root, size)
  last = u32(owners.size - 1)
  ring_stops(owners, root, size)

  // The new stops lead only to each other, and the old ones all lead elsewhere.
  prove every k in 0..size { not is_behind(owners, lap[k], floor) } by {
    prove every steps in 0..owners.size + 1 { root <= follow(owners, lap[k], steps) < last } by {
      cycles.steps_add_up(owners, root, size - 1 - k, steps)
      never_leaves(owners, root, size, size - 1 - k + steps)
    }
  }

  prove longer[..longer.size - 1] == stops[..stops.size - 1] + [last] + lap
}

spec fn misplaced_in(owners: [u32], start: Int, end: Int) -> Int {
  require 0 <= start, end <= owners.size

  range_list(start, end).count(block => owners[block] != block)
}

proof fn has_whole_cycle(owners: [u32], root: u32, size: Int) {
  require is_shuffle(owners), is_ring(owners, root, size)
  claim every block in 0..owners.size {
    if in_cycle(owners, root, block) {
      any stop in backward(owners, root, size) { stop == block }
    }
  }

  cycles.lap_is_cycle(owners, root)
}

// A tour that stops at every misplaced block brings home as many pieces as are misplaced.
proof fn counts_agree(owners: [u32], stops: [u32], parked: [u32], end: Int) {
  require 0 <= end < owners.size <= max_blocks, is_tour(owners, stops, parked)
  require every block in 0..u32(owners.size - 1) { owners[block] == block or stops.has(block) }
  claim stops.count(stop => stop < end) == misplaced_in(owners, 0, end)
  claim if end == owners.size - 1 {
    homecomings(owners, stops, stops.size - 1) == misplaced(owners)
  }

  decreases end

  if end > 0 {
    block = u32(end - 1)
    counts_agree(owners, stops, parked, block)
    at_most_once(stops, block)
    prove stops.has(block) == (owners[block] != block)
  }

  if end == owners.size - 1 {
    count_same(stops, stop => stop < end, stop => stop != owners.size - 1)
  }
}

proof fn at_most_once(stops: [u32], block: u32) {
  require every k in 0..stops.size {
    every j in 0..k { stops[k] != block or stops[j] != block }
  }

  claim stops.count(stop => stop < block + 1)
    == stops.count(stop => stop < block) + Int(stops.has(block))

  if stops.size > 0 { at_most_once(stops[..stops.size - 1], block) }
}
