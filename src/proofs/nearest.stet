// Why the search misses no packed layout, and drops none that's nearer than its best.
part of nearest

// The share of par that falls to the pieces below `end`.
spec fn par_below(links: [u32], end: Int) -> Int {
  decreases end

  if end <= 0 { return 0 }
  piece = end - 1
  par_below(links, piece)
    + Int(piece < links.size - 1 and links[piece] != piece)
    + Int(piece < links.size - 1 and opens_cycle(links, piece))
}

proof fn shares_add_up(links: [u32], end: Int) {
  require 0 <= end < links.size
  claim par_below(links, end)
    == range_list(0, end).count(piece => links[piece] != piece)
      + range_list(0, end).count(piece => opens_cycle(links, piece))
  decreases end

  if end > 0 { shares_add_up(links, end - 1) }
}

// The goal has these pieces side by side, each in the block that's `shift` past its number.
spec fn has_run(goal: [u32], first: Int, end: Int, shift: Int) -> Bool {
  0 <= first <= end <= goal.size and every piece in first..end { goal[piece] == piece + shift }
}

// What the pieces from `first` up to `end` add to the distance.
spec fn share(links: [u32], goal: [u32], first: Int, end: Int) -> Int {
  par_below(renamed(links, goal), end) - par_below(renamed(links, goal), first)
}

// Where a piece's cycle has got to, for as long as it stays in a run.
spec fn walk(links: [u32], from: Int, shift: Int, steps: Int) -> Int {
  decreases steps

  if steps <= 0 { return from }
  at = walk(links, from, shift, steps - 1)
  if 0 <= at < links.size { links[at] - shift } else { at }
}

spec fn is_own_lap(links: [u32], piece: Int, end: Int, shift: Int, lap: Int) -> Bool {
  lap >= 1
    and walk(links, piece, shift, lap) == piece
    and every steps in 0..lap { piece <= walk(links, piece, shift, steps) < end }
}

proof fn stays_on_lap(
  links: [u32],
  goal: [u32],
  piece: Int,
  end: Int,
  shift: Int,
  lap: Int,
  steps: Int,
) {
  require are_layouts(links, goal), has_run(goal, piece, end, shift)
  require is_own_lap(links, piece, end, shift, lap), steps >= 0
  claim piece <= follow(renamed(links, goal), piece, steps) < end
  claim if steps <= lap {
    follow(renamed(links, goal), piece, steps) == walk(links, piece, shift, steps)
  }

  decreases steps

  if steps > lap {
    stays_on_lap(links, goal, piece, end, shift, lap, lap)
    stays_on_lap(links, goal, piece, end, shift, lap, steps - lap)
    cycles.steps_add_up(renamed(links, goal), piece, lap, steps - lap)
  } else if steps > 0 {
    stays_on_lap(links, goal, piece, end, shift, lap, steps - 1)
    prove goal[walk(links, piece, shift, steps)] == links[walk(links, piece, shift, steps - 1)]
  }
}

spec fn has_own_lap(links: [u32], piece: Int, end: Int, shift: Int) -> Bool {
  any lap in 1..links.size + 1 { is_own_lap(links, piece, end, shift, lap) }
}

proof fn own_cycle_counts(links: [u32], goal: [u32], piece: Int, end: Int, shift: Int) {
  require are_layouts(links, goal), has_run(goal, piece, end, shift), piece < end < links.size
  require has_own_lap(links, piece, end, shift), links[piece] != piece + shift
  claim opens_cycle(renamed(links, goal), piece)

  goals.renaming_finds_homes(links, goal)
  prove every lap in 1..links.size + 1 {
    if is_own_lap(links, piece, end, shift, lap) { opens_cycle(renamed(links, goal), piece) }
  } by {
    prove every steps in 0..links.size {
      piece <= follow(renamed(links, goal), piece, steps) < end
    } by {
      stays_on_lap(links, goal, piece, end, shift, lap, steps)
    }
  }
}

// What `sure_moves` may count for the pieces from `first` up to `next`, of a run that goes to
// `end`.
spec fn sure_share(links: [u32], first: Int, next: Int, end: Int, shift: Int) -> Int {
  decreases next - first

  if next <= first { return 0 }
  piece = next - 1
  is_misplaced = 0 <= piece < links.size and links[piece] != piece + shift
  sure_share(links, first, piece, end, shift)
    + if is_misplaced { 1 + Int(has_own_lap(links, piece, end, shift)) } else { 0 }
}

proof fn share_is_sure(links: [u32], goal: [u32], first: Int, next: Int, end: Int, shift: Int) {
  require are_layouts(links, goal),
    has_run(goal, first, end, shift),
    first <= next <= end < links.size
  claim sure_share(links, first, next, end, shift) <= share(links, goal, first, next)
  decreases next - first

  if next > first {
    piece = next - 1
    share_is_sure(links, goal, first, piece, end, shift)
    goals.renaming_finds_homes(links, goal)
    if links[piece] != piece + shift and has_own_lap(links, piece, end, shift) {
      own_cycle_counts(links, goal, piece, end, shift)
    }
  }
}

spec fn Part.is_of(self, links: [u32]) -> Bool {
  end = min(@end, links.size - 1)
  @moves.size == links.size and every place, moves in @moves {
    @least_moves <= moves <= sure_share(links, @first, end, end, place - @first)
  }
}

// The parts have each of the first `count` pieces once, in order.
spec fn divide(parts: [Part], count: Int) -> Bool {
  count == pieces_in(parts, parts.size)
    and (every k, part in parts {
      part.first == pieces_in(parts, k) and part.first < part.end <= count
    })
    and every k, part in parts {
      every j in 0..k { parts[j].end <= part.first }
    }
}

spec fn pieces_in(parts: [Part], count: Int) -> Int {
  if 0 < count <= parts.size { parts[count - 1].end } else { 0 }
}

proof fn has_a_part(parts: [Part], count: Int, piece: Int, k: Int) {
  require divide(parts, count), 0 <= k <= parts.size, 0 <= piece < pieces_in(parts, k)
  claim any j in 0..parts.size { parts[j].first <= piece < parts[j].end }
  decreases k

  if piece < parts[k - 1].first { has_a_part(parts, count, piece, k - 1) }
}

spec fn are_files(parts: [Part], files: Files) -> Bool {
  every part in parts {
    (part.first == 0 or files.is_first(part.first))
      and every piece in part.first + 1..part.end { not files.is_first(piece) }
  }
}

spec fn keeps_whole(goal: [u32], parts: [Part]) -> Bool {
  every part in parts {
    part.first < goal.size and has_run(goal, part.first, part.end, goal[part.first] - part.first)
  }
}

proof fn packed_is_whole(files: Files, parts: [Part], goal: [u32]) {
  require divide(parts, goal.size), are_files(parts, files)
  claim is_packed(files, goal) == keeps_whole(goal, parts)

  if keeps_whole(goal, parts) {
    prove every piece in 1..goal.size {
      files.is_first(piece) or goal[piece] == goal[piece - 1] + 1
    } by {
      has_a_part(parts, goal.size, piece, parts.size)
    }
  }
}

// The goal has the placed parts in their places before `block`, and the others from there on.
spec fn goes_on_from(goal: [u32], parts: [Part], places: [Size?], block: Int) -> Bool {
  places.size == parts.size and every k, part in parts {
    part.first < goal.size
      and if places[k] is some(place) {
        goal[part.first] == place and place + part.end - part.first <= block
      } else {
        goal[part.first] >= block
      }
  }
}

spec fn is_candidate(links: [u32], goal: [u32], parts: [Part]) -> Bool {
  opaque

  are_layouts(links, goal) and keeps_whole(goal, parts)
}

spec fn Best.is_of(self, links: [u32], parts: [Part]) -> Bool {
  is_candidate(links, @goal.links, parts) and @moves == distance(links, @goal.links)
}

spec fn are_parts(parts: [Part], links: [u32]) -> Bool {
  opaque

  divide(parts, links.size) and every part in parts { part.is_of(links) }
}

// The moves that the first `count` parts are sure to take.
spec fn bound(parts: [Part], places: [Size?], count: Int) -> Int {
  decreases count

  if not (0 < count <= min(parts.size, places.size)) { return 0 }
  part = parts[count - 1]
  bound(parts, places, count - 1)
    + if places[count - 1] is some(place) { part.moves.get(place) else 0 } else { part.least_moves }
}

proof fn placing_raises_bound(parts: [Part], places: [Size?], k: Int, block: Size, count: Int) {
  require 0 <= k < parts.size,
    0 <= count <= parts.size,
    places.size == parts.size,
    places[k] is none
  claim bound(parts, places.with_item_at(k, block), count)
    == bound(parts, places, count)
      + if k < count { (parts[k].moves.get(block) else 0) - parts[k].least_moves } else { 0 }
  decreases count

  if count > 0 { placing_raises_bound(parts, places, k, block, count - 1) }
}

proof fn bound_is_sure(
  links: [u32],
  goal: [u32],
  parts: [Part],
  places: [Size?],
  block: Int,
  count: Int,
) {
  require are_parts(parts, links), is_candidate(links, goal, parts)
  require goes_on_from(goal, parts, places, block), 0 <= count <= parts.size
  claim bound(parts, places, count) <= par_below(renamed(links, goal), pieces_in(parts, count))
  claim if count == parts.size { bound(parts, places, count) <= distance(links, goal) }
  decreases count

  if count > 0 {
    part = parts[count - 1]
    end = min(part.end, links.size - 1)
    bound_is_sure(links, goal, parts, places, block, count - 1)
    share_is_sure(links, goal, part.first, end, end, goal[part.first] - part.first)
  }

  prove par_below(renamed(links, goal), links.size) == distance(links, goal) by {
    shares_add_up(renamed(links, goal), links.size - 1)
  }
}

// Some part that isn't placed yet begins at the next block.
proof fn one_comes_next(links: [u32], goal: [u32], parts: [Part], places: [Size?], block: Int) {
  require are_parts(parts, links), is_candidate(links, goal, parts)
  require goes_on_from(goal, parts, places, block), 0 <= block < links.size
  claim any k in 0..parts.size { places[k] is none and goal[parts[k].first] == block }

  pigeonhole_in_range(goal, home => Int(home), 0, goal.size)
  if goal.find_where(home => home == block) is some(piece) {
    has_a_part(parts, goal.size, piece, parts.size)
  }
}

proof fn next_leaves_the_rest(
  links: [u32],
  goal: [u32],
  parts: [Part],
  places: [Size?],
  block: Size,
  k: Int,
) {
  require are_parts(parts, links), is_candidate(links, goal, parts)
  require goes_on_from(goal, parts, places, block),
    0 <= k < parts.size,
    goal[parts[k].first] == block

  spec end = block + parts[k].end - parts[k].first
  claim goes_on_from(goal, parts, places.with_item_at(k, block), end) and end <= links.size

  prove goal[parts[k].end - 1] == end - 1
  prove every j, other in parts { j == k or not (block <= goal[other.first] < end) } by {
    if block <= goal[other.first] < end {
      prove goal[parts[k].first + goal[other.first] - block] == goal[other.first]
    }
  }
}

// A whole order leaves just one layout.
proof fn places_decide(links: [u32], goal: [u32], built: [u32], parts: [Part], places: [Size?]) {
  require are_parts(parts, links), is_candidate(links, goal, parts), built.size == links.size
  require goes_on_from(goal, parts, places, links.size),
    has_places(built, parts, places, parts.size)
  claim goal == built

  prove every piece in 0..goal.size { goal[piece] == built[piece] } by {
    has_a_part(parts, goal.size, piece, parts.size)
  }
}

spec fn has_places(goal: [u32], parts: [Part], places: [Size?], count: Int) -> Bool {
  count <= min(parts.size, places.size) and every k in 0..count {
    places[k] is some(place) and has_run(goal, parts[k].first, parts[k].end, place - parts[k].first)
  }
}

// No way to go on from these places takes fewer than `moves`.
spec fn none_beats(moves: Int, links: [u32], parts: [Part], places: [Size?], block: Int) -> Bool {
  every goal: List<u32> {
    if block <= links.size
        and is_candidate(links, goal, parts)
        and goes_on_from(goal, parts, places, block) {
      moves <= distance(links, goal)
    }
  }
}

// The same for the ways that go on with one of the first `count` parts.
spec fn none_tried_beats(
  moves: Int,
  links: [u32],
  parts: [Part],
  places: [Size?],
  block: Size,
  count: Int,
) -> Bool {
  count <= min(parts.size, places.size) and every k in 0..count {
    places[k] is not none
      or none_beats(
        moves,
        links,
        parts,
        places.with_item_at(k, block),
        block + parts[k].end - parts[k].first,
      )
  }
}

proof fn none_beats_the_bound(links: [u32], parts: [Part], places: [Size?], block: Int) {
  require are_parts(parts, links)
  claim none_beats(bound(parts, places, parts.size), links, parts, places, block)

  prove every goal: List<u32> {
    if is_candidate(links, goal, parts) and goes_on_from(goal, parts, places, block) {
      bound(parts, places, parts.size) <= distance(links, goal)
    }
  } by {
    bound_is_sure(links, goal, parts, places, block, parts.size)
  }
}

proof fn none_beats_a_whole_order(links: [u32], built: [u32], parts: [Part], places: [Size?]) {
  require are_parts(parts, links),
    are_layouts(links, built),
    has_places(built, parts, places, parts.size)
  claim none_beats(distance(links, built), links, parts, places, links.size)
  claim is_candidate(links, built, parts)

  prove every goal: List<u32> {
    if is_candidate(links, goal, parts) and goes_on_from(goal, parts, places, links.size) {
      goal == built
    }
  } by {
    places_decide(links, goal, built, parts, places)
  }
}

proof fn all_were_tried(moves: Int, links: [u32], parts: [Part], places: [Size?], block: Size) {
  require are_parts(parts, links), none_tried_beats(moves, links, parts, places, block, parts.size)
  require block != links.size
  claim none_beats(moves, links, parts, places, block)

  prove every goal: List<u32> {
    if block < links.size
        and is_candidate(links, goal, parts)
        and goes_on_from(goal, parts, places, block) {
      moves <= distance(links, goal)
    }
  } by {
    one_comes_next(links, goal, parts, places, block)
    prove every k in 0..parts.size {
      if places[k] is none and goal[parts[k].first] == block { moves <= distance(links, goal) }
    } by {
      next_leaves_the_rest(links, goal, parts, places, block, k)
    }
  }
}
