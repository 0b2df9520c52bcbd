// Where everything is on a disk: the link table.
//
// Pieces are numbered in the order that they should end up in, so piece 3's home is block 3. The
// free space's home is the last block.

pub const max_blocks = (1 << 32) - 1  // A link is 32 bits wide.

pub type BlockCount = Int where 1 <= it <= max_blocks

// `links` has the block of each piece, and then the free block.
pub type Layout { pub readonly links: List<u32> }
  claim 1 <= @links.size <= max_blocks
  claim every block in @links { block < @links.size }
  // No two pieces claim the same block, and none claims the free one.
  claim are_distinct(@links)

spec fn are_distinct(links: [u32]) -> Bool {
  every a in 0..links.size {
    every b in 0..links.size {
      if a != b { links[a] != links[b] }
    }
  }
}

// Returns none unless the links name each block once.
pub fn Layout.of(take links: List<u32>) -> Layout? {
  claim if result is some(layout) { layout.links == old links }

  if links.is_empty() or links.size > max_blocks { return none }
  var is_claimed = List.filled(links.size, false)
  for block in links {
    if block >= links.size or is_claimed[block] { return none }
    is_claimed[block] = true
  }

  Layout { links }
}

pub fn Layout.block_count(self) -> Size { @links.size }

pub fn Layout.piece_count(self) -> Size { @links.size - 1 }

pub fn Layout.free_block(self) -> Size { @links[@piece_count()] }

// The piece in each block. The free block has `piece_count()`.
pub fn Layout.owners(self) -> List<u32> {
  var owners = List.filled(@links.size, u32(0))
  for piece, block in @links { owners[block] = u32(piece) }
  owners
}

pub fn Layout.is_sorted(self) -> Bool {
  claim result == every piece in 0..@piece_count() { @links[piece] == piece }

  for piece in 0..@piece_count() {
    if @links[piece] != piece { return false }
  }

  true
}

// The piece has traded places with the free space, and nothing else has changed.
pub spec fn Layout.is_one_move_after(self, before: Layout, piece: Int) -> Bool {
  @links.size == before.links.size
    and 0 <= piece < @piece_count()
    and @links[piece] == before.free_block()
    and @free_block() == before.links[piece]
    and every other in 0..@piece_count() { other == piece or @links[other] == before.links[other] }
}

// Links the piece to the free block, and frees its old place.
pub fn Layout.relink(edit self, piece: Size) {
  require piece < @piece_count()
  claim @is_one_move_after(old self, piece)

  @links.swap(piece, @piece_count())
}

// The fewest moves that sort the disk: one for each misplaced piece, and one more for each cycle
// that doesn't include the free block, since the free block has to be brought into it.
pub fn Layout.par(self) -> Int {
  var is_visited = List.filled(@links.size, false)

  // The free space is a member of its own cycle, but isn't a piece that has to move.
  var moves = @visit_cycle(@piece_count(), edit is_visited) - 1
  for piece in 0..@piece_count() {
    if not is_visited[piece] and @links[piece] != piece {
      moves += @visit_cycle(piece, edit is_visited) + 1
    }
  }

  moves
}

// Marks the members of the cycle through `start`, and returns how many there are.
fn Layout.visit_cycle(self, start: Size, edit is_visited: [Bool]) -> Int {
  var at = start, length = 0
  while not is_visited[at] {
    is_visited[at] = true
    at = @links[at]
    length += 1
  }

  length
}
