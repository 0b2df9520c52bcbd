// Why going backward around each cycle in turn solves a disk. Nothing here is compiled.
import ./cycles { is_shuffle }
import ./fewest { is_best, moved }
import ./layout { max_blocks }
import ./par { misplaced, par_of }
import ./solution { block_of, disk_after, is_legal, is_solution, links_of, piece_of }

// The stops begin at the free block and end at the last. They have no other block twice, and none
// whose piece is home. `parked` has the latest piece to have been in the last block at each stop.
pub spec fn is_tour(owners: [u32], stops: [u32], parked: [u32]) -> Bool {
  last = owners.size - 1
  stops.size >= 1
    and parked.size == stops.size
    and (every k in 0..stops.size { stops[k] <= last })
    and owners[stops[0]] == last
    and parked[0] == owners[last]
    and stops[stops.size - 1] == last
    and (every move in 0..stops.size - 1 { is_step(owners, stops, parked, move) })
    and (every k in 0..stops.size { stops[k] == last or owners[stops[k]] != stops[k] })
    and every k in 0..stops.size {
      every j in 0..k { stops[k] == last or stops[j] != stops[k] }
    }
}

// A move parks a piece, or brings home the parked one, or brings home one that hasn't moved yet.
pub spec fn is_step(owners: [u32], stops: [u32], parked: [u32], move: Int) -> Bool {
  if not (0 <= move < min(stops.size, parked.size) - 1) { return false }
  (from, to, last) = (stops[move + 1], stops[move], owners.size - 1)
  if to == last {
    from < last and parked[move + 1] == owners[from]
  } else {
    from <= last
      and parked[move + 1] == parked[move]
      and to == if from == last { parked[move] } else { owners[from] }
  }
}

// How many of the first moves bring a piece home.
pub spec fn homecomings(owners: [u32], stops: [u32], moves: Int) -> Int {
  stops[..max(0, min(moves, stops.size))].count(stop => stop != owners.size - 1)
}

// A tour that brings home as many pieces as are misplaced is a solution.
pub proof fn tour_solves(owners: [u32], stops: [u32], parked: [u32]) {
  require 1 <= owners.size <= max_blocks, is_tour(owners, stops, parked)
  require homecomings(owners, stops, stops.size - 1) == misplaced(owners)
  claim is_shuffle(owners) and is_solution(owners, stops)

  moves = stops.size - 1
  end = disk_after(owners, stops, moves)
  progress(owners, stops, parked, moves)
  count_range(range_list(0, end.size - 1), block => end[block] != block)
  prove every block in 0..owners.size { end[block] == block }
  prove every move in 0..moves { is_legal(owners, stops, move) } by {
    looking_back(owners, stops, parked, move)
  }

  prove every done in 0..moves + 1 {
    is_shuffle(disk_after(owners, stops, done))
      and par_of(links_of(disk_after(owners, stops, done))) == moves - done
  } by {
    looking_back(owners, stops, parked, done)
  }
}

proof fn progress(owners: [u32], stops: [u32], parked: [u32], done: Int) {
  require owners.size >= 1, is_tour(owners, stops, parked), 0 <= done < stops.size

  spec disk = disk_after(owners, stops, done)
  spec last = owners.size - 1
  claim disk[stops[done]] == last and (stops[done] == last or disk[last] == parked[done])
  claim every k in done + 1..stops.size { stops[k] == last or disk[stops[k]] == owners[stops[k]] }
  claim misplaced(disk) == misplaced(owners) - homecomings(owners, stops, done)

  decreases done

  if done > 0 {
    progress(owners, stops, parked, done - 1)
    prove is_step(owners, stops, parked, done - 1)
    before = disk_after(owners, stops, done - 1)
    (from, to) = (stops[done], stops[done - 1])

    // Parking leaves as many pieces misplaced, and any other move leaves one fewer.
    if to != last {
      count_differs_at(
        range_list(0, last),
        to,
        block => disk[block] != block,
        block => before[block] != block,
      )
    }
  }
}

// From the sorted end backward, each disk is a layout, and each move was a best one.
proof fn looking_back(owners: [u32], stops: [u32], parked: [u32], done: Int) {
  require 1 <= owners.size <= max_blocks, is_tour(owners, stops, parked), 0 <= done < stops.size
  require every block in 0..owners.size {
    disk_after(owners, stops, stops.size - 1)[block] == block
  }

  spec disk = disk_after(owners, stops, done)
  claim is_shuffle(disk) and par_of(links_of(disk)) == stops.size - 1 - done
  claim done == stops.size - 1 or is_legal(owners, stops, done)

  decreases stops.size - done

  if done == stops.size - 1 {
    // The last disk is sorted, so its par is 0.
    fewest.sorted_is_zero(links_of(disk))
  } else {
    looking_back(owners, stops, parked, done + 1)
    progress(owners, stops, parked, done)
    (from, to) = (stops[done + 1], stops[done])
    best_move_by_owners(disk, from, to)
  }
}

proof fn best_move_by_owners(disk: [u32], from: Int, to: Int) {
  require disk.size <= max_blocks, is_shuffle(disk), 0 <= from < disk.size, 0 <= to < disk.size
  require from != to, disk[to] == disk.size - 1
  require if to == disk.size - 1 { disk[from] != from } else { disk[from] == to }

  spec after = disk.with_item_at(to, disk[from]).with_item_at(from, disk[to])
  claim par_of(links_of(after)) == par_of(links_of(disk)) - 1

  links_are_inverse(disk)
  links_are_inverse(after)
  links = links_of(disk)
  fewest.best_move_gains_one(links, disk[from])
}

pub proof fn links_are_inverse(owners: [u32]) {
  require owners.size <= max_blocks, is_shuffle(owners)

  spec links = links_of(owners)
  claim every piece in 0..owners.size {
    links[piece] < owners.size and owners[links[piece]] == piece
  }

  claim every block in 0..owners.size { links[owners[block]] == block }
  claim is_shuffle(links)

  pigeonhole_in_range(owners, owner => Int(owner), 0, owners.size)
}
