// The simulated disk, and a move that's safe wherever the power fails.
//
// A move only ever writes to the free block, and only relinks once the copy there is whole. Each of
// those two steps keeps every file whole by itself, so the power may fail before, between or after.
import ./layout { Layout }

// A block holds eight bytes.
pub type Block = u64

pub type CopiedBytes = Int where 0 <= it < 8

// Where in a move the power fails. There's no case for the middle of a relink, which happens wholly
// or not at all.
pub type Cut = during_copy(copied: CopiedBytes, noise: Block) | before_relink | after_relink

pub type Disk { pub readonly layout: Layout, pub readonly blocks: List<Block> }
  claim @blocks.size == @layout.links.size
  // Every piece of every file reads back as it was first written.
  claim every piece in 0..@layout.piece_count() { @blocks[@layout.links[piece]] == contents(piece) }

const blank: Block = 0

// What a piece holds. The factor is odd, so no two pieces are alike, and none is blank.
pub fn contents(piece: Size) -> Block { u64(piece + 1) *% 0x9e37_79b9_7f4a_7c15 }

pub fn Disk.new(take layout: Layout) -> Disk {
  claim result.layout.links == old layout.links

  var blocks = List.filled(layout.block_count(), blank)
  for piece in 0..layout.piece_count() { blocks[layout.links[piece]] = contents(piece) }

  Disk { layout, blocks }
}

pub fn Disk.read(self, piece: Size) -> Block {
  require piece < @layout.piece_count()
  claim result == contents(piece)

  @blocks[@layout.links[piece]]
}

// Reads every piece back, and returns how many of them are as they were first written.
pub fn Disk.count_whole_pieces(self) -> Size {
  claim result == @layout.piece_count()

  var whole = 0
  for piece in 0..@layout.piece_count() {
    if @read(piece) == contents(piece) { whole += 1 }
  }

  whole
}

// Copies the piece into the free block and relinks it, as far as the power lasts. Returns whether
// the piece has moved.
pub fn Disk.move(edit self, piece: Size, cut: Cut?) -> Bool {
  require piece < @layout.piece_count()
  claim result == (cut is none or cut == :after_relink)
  claim if result {
    @layout.is_one_move_after(old @layout, piece)
  } else {
    @layout.links == old @layout.links
  }

  // A move leaves the old copy behind.
  claim if result { @blocks[@layout.free_block()] == contents(piece) }

  data = @read(piece)
  if cut is some(:during_copy(copied, noise)) {
    @write_free_block(spoiled(data, copied, noise))
    return false
  }

  @write_free_block(data)
  if cut == :before_relink { return false }
  @relink(piece)
  true
}

// Links the piece back to the old copy that its move left in the free block. If lightning has
// struck since, recovery has erased that copy, so it has to be written again first.
pub fn Disk.move_back(edit self, piece: Size) {
  require piece < @layout.piece_count()
  claim @layout.is_one_move_after(old @layout, piece)
  claim if (old @blocks)[old @layout.free_block()] == contents(piece) { @blocks == old @blocks }

  data = @read(piece)
  if @blocks[@layout.free_block()] != data { @write_free_block(data) }
  @relink(piece)
}

// Runs when the power comes back. A cut can only have left a spoiled or stale copy in the free
// block, so recovery erases that, and takes the same time on a disk of any size.
pub fn Disk.recover(edit self) {
  claim @layout.links == old @layout.links
  claim @blocks[@layout.free_block()] == blank

  @write_free_block(blank)
}

fn Disk.write_free_block(edit self, data: Block) {
  claim @layout.links == old @layout.links
  claim @blocks[@layout.free_block()] == data

  @blocks[@layout.free_block()] = data
}

fn Disk.relink(edit self, piece: Size) {
  require piece < @layout.piece_count()
  proved require @blocks[@layout.free_block()] == contents(piece)
  claim @layout.is_one_move_after(old @layout, piece)

  @layout.relink(piece)
}

// The first bytes of the data, and noise in place of the rest.
fn spoiled(data: Block, copied: CopiedBytes, noise: Block) -> Block {
  written = (u64(1) << (8 * copied)) - 1
  (data & written) | (noise & ~written)
}
