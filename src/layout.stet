// Where everything is on a disk: the link table.
//
// Pieces are numbered in alphabetical order, so on a sorted disk piece 3's home is block 3, and the
// free space's is the last block. A goal is a layout too, whose links are the homes.
import ./cycles { cycle_size, follow, in_cycle, is_shuffle }
import ./goals { distance, is_best_for }
import ./par { is_all_from, opens_cycle, par_of }

pub const max_blocks = (1 << 32) - 1  // A link is 32 bits wide.

pub type BlockCount = Int where 1 <= it <= max_blocks

// `links` has the block of each piece, and then the free block.
pub type Layout { pub readonly links: List<u32> }
  claim 1 <= @links.size <= max_blocks
  // Each link is to a block of the disk. No two pieces claim the same one, or the free one.
  claim is_shuffle(@links)

// Returns none unless the links name each block once.
pub fn Layout.of(take links: List<u32>) -> Layout? {
  claim (result is not none) == (1 <= old links.size <= max_blocks and is_shuffle(old links))
  claim if result is some(layout) { layout.links == old links }

  if links.is_empty() or links.size > max_blocks { return none }
  var is_claimed = List.filled(links.size, false)
  for block in links {
    if block >= links.size or is_claimed[block] { return none }
    is_claimed[block] = true
  }

  Layout { links }
}

pub fn Layout.sorted(blocks: BlockCount) -> Layout {
  claim result.links.size == blocks and every piece, block in result.links { block == piece }

  Layout { links: List.filled_by(blocks, block => u32(block)) }
}

pub fn Layout.block_count(self) -> Size { @links.size }

pub fn Layout.piece_count(self) -> Size { @links.size - 1 }

pub fn Layout.free_block(self) -> Size { @links[@piece_count()] }

// The piece in each block. The free block has `piece_count()`.
pub fn Layout.owners(self) -> List<u32> {
  claim result.size == @links.size
  claim every block, piece in result { piece < @links.size and @links[piece] == block }

  proof pigeonhole_in_range(@links, block => Int(block), 0, @links.size)
  var owners = List.filled(@links.size, u32(0))
  for piece, block in @links { owners[block] = u32(piece) }
  owners
}

// The piece has traded places with the free space, and nothing else has changed.
pub spec fn Layout.is_one_move_after(self, before: Layout, piece: Int) -> Bool {
  @links.size == before.links.size
    and 0 <= piece < @piece_count()
    and @links[piece] == before.free_block()
    and @free_block() == before.links[piece]
    and every other in 0..@piece_count() { other == piece or @links[other] == before.links[other] }
}

// Links the piece to the free block, and frees its old place.
pub fn Layout.relink(edit self, piece: Size) {
  require piece < @piece_count()
  claim @is_one_move_after(old self, piece)

  @links.swap(piece, @piece_count())
}

pub fn Layout.par(self) -> Int {
  claim result == par_of(@links)
  claim terminates

  var is_visited = List.filled(@links.size, false), misplaced = 0, opened = 0
  visit_cycle(@links, @piece_count(), edit is_visited)

  // The free block's cycle costs no extra move, so it's marked before any is counted.
  proof par.free_cycle_is_behind(@links)
  for piece in 0..@piece_count() {
    invariant every other in 0..@links.size {
      is_visited[other] == not is_all_from(@links, other, piece)
    }

    // Each misplaced piece so far is counted.
    invariant misplaced == range_list(0, piece).count(other => @links[other] != other)

    // Each cycle is counted once, at its lowest piece.
    invariant opened == range_list(0, piece).count(other => opens_cycle(@links, other))

    proof par.passing(@links, piece)
    is_misplaced = @links[piece] != piece
    misplaced += Int(is_misplaced)
    if not is_visited[piece] {
      opened += Int(is_misplaced)
      visit_cycle(@links, piece, edit is_visited)
    }
  }

  misplaced + opened
}

// The fewest moves that lead to the goal.
pub fn Layout.distance_to(self, goal: Layout) -> Int {
  require goal.links.size == @links.size
  claim result == distance(@links, goal.links)
  claim terminates

  wanted = goal.owners()
  Layout { links: @links.map(block => wanted[block]) }.par()
}

pub fn Layout.is_best_move(self, goal: Layout, piece: Size) -> Bool {
  require goal.links.size == @links.size, piece < @piece_count()
  claim result == is_best_for(@links, goal.links, piece)

  home = goal.links[piece]
  home == @free_block() or (goal.free_block() == @free_block() and home != @links[piece])
}

// Marks the members of the cycle through `start`.
pub fn visit_cycle(next: [u32], start: Size, edit is_visited: [Bool]) {
  require start < next.size, is_visited.size == next.size
  proved require is_shuffle(next)
  claim every other in 0..next.size {
    is_visited[other] == ((old is_visited)[other] or in_cycle(next, start, other))
  }

  claim terminates

  proof cycles.comes_back(next, start)
  proof cycles.lap_is_cycle(next, start)
  spec var steps = 0
  var at = start
  loop {
    invariant 0 <= steps < cycle_size(next, start) and at == follow(next, start, steps)
    invariant every other in 0..next.size {
      is_visited[other]
        == ((old is_visited)[other] or any step in 0..steps { follow(next, start, step) == other })
    }

    decreases next.size - steps

    is_visited[at] = true
    at = next[at]
    spec steps += 1
    prove at == follow(next, start, steps)
    if at == start { return }
  }
}
