// What it means for a list of stops to solve a disk. Nothing here is compiled.
//
// `owners` has the piece in each block, and the free block has the last block's number. The stops
// are the blocks that are free in turn, so move k takes a piece from `stops[k + 1]` to `stops[k]`.
import ./cycles { is_shuffle }
import ./par { par_of }

// The piece in each block after this many moves.
pub spec fn disk_after(owners: [u32], stops: [u32], moves: Int) -> List<u32> {
  decreases moves
  claim result.size == owners.size

  if not (0 < moves < stops.size) { return copy owners }
  disk = disk_after(owners, stops, moves - 1)
  (from, to) = (stops[moves], stops[moves - 1])
  if from >= disk.size or to >= disk.size { return disk }
  disk.with_item_at(to, disk[from]).with_item_at(from, disk[to])
}

// The block of each piece, and then the free block, as a Layout has them.
pub spec fn links_of(owners: [u32]) -> List<u32> {
  claim result.size == owners.size

  range_list(0, owners.size).map(piece => u32.of(block_of(owners, piece)) else 0)
}

pub spec fn block_of(owners: [u32], piece: Int) -> Int {
  owners.find_where(owner => owner == piece) else 0
}

// The piece that a move takes. That's the one that its block had at first, but the last block can
// be used again and again, and its piece always goes home.
pub spec fn piece_of(owners: [u32], stops: [u32], move: Int) -> Int {
  if not (0 <= move < stops.size - 1) { return 0 }
  from = stops[move + 1]
  if from >= owners.size - 1 { stops[move] } else { owners[from] }
}

// The move takes its piece from the block that has it by then, into the one that's free by then.
pub spec fn is_legal(owners: [u32], stops: [u32], move: Int) -> Bool {
  free = owners.size - 1
  disk = disk_after(owners, stops, move)
  0 <= move < stops.size - 1
    and stops[move] < disk.size
    and stops[move + 1] < disk.size
    and disk[stops[move]] == free
    and disk[stops[move + 1]] == piece_of(owners, stops, move)
    and piece_of(owners, stops, move) < free
}

pub spec fn is_solution(owners: [u32], stops: [u32]) -> Bool {
  moves = stops.size - 1

  // Every move is legal, and after each one every piece has just one block, which isn't the free
  // one.
  (every move in 0..moves { is_legal(owners, stops, move) })
    and (every done in 0..moves + 1 { is_shuffle(disk_after(owners, stops, done)) })
    // The disk ends sorted, at par.
    and (every block in 0..owners.size { disk_after(owners, stops, moves)[block] == block })
    and moves == par_of(links_of(owners))
}
