import ./helpers { layout_of }

// Three pieces, in blocks 3, 0 and 1. Block 2 is free.
fn jumbled() -> Disk { Disk.new(layout_of([3, 0, 1, 2])) }

test "a move copies the piece and frees its old place" {
  var disk = jumbled()
  expect disk.move(0, none)
  expect disk.layout.links == [2, 0, 1, 3] and disk.blocks[2] == contents(0)
}

test "a cut during the copy spoils the free block, and recovery erases it" {
  var disk = jumbled()
  expect not disk.move(0, :during_copy(2, u64.max_value()))
  expect disk.blocks[2] == 0xffff_ffff_ffff_7c15
  disk.recover()
  expect disk == jumbled()
}

test "a whole copy that wasn't relinked is thrown away" {
  var disk = jumbled()
  expect not disk.move(0, :before_relink)
  expect disk.blocks[2] == contents(0)
  disk.recover()
  expect disk == jumbled()
}

test "a relink that landed survives the cut" {
  var disk = jumbled()
  expect disk.move(0, :after_relink)
  disk.recover()
  expect disk.layout.links == [2, 0, 1, 3]
  expect disk.blocks == [contents(1), contents(2), contents(0), blank]
}

test "moving back links to the old copy, and changes no block" {
  var disk = jumbled()
  expect disk.move(0, none)
  blocks = disk.blocks
  disk.move_back(0)
  expect disk.layout == jumbled().layout and disk.blocks == blocks
}

test "moving back restores an old copy that was lost to a strike" {
  var disk = jumbled()
  expect disk.move(0, none)
  cut: Cut = each(:during_copy(2, 7), :before_relink, :after_relink)
  if cut != :after_relink { expect not disk.move(1, cut) }
  disk.recover()
  expect disk.blocks[3] == blank
  disk.move_back(0)
  expect disk.layout == jumbled().layout and disk.blocks[3] == contents(0)
}

type Piece = Size where it < 3

test "wherever the power fails, every piece is whole and has its own block" (
  moves: List<(Piece, Cut?)>,
) {
  var disk = jumbled()
  for (piece, cut) in moves {
    _ = disk.move(piece, cut)
    if cut is not none { disk.recover() }
    for each_piece in 0..3 {
      expect disk.blocks[disk.layout.links[each_piece]] == contents(each_piece)
    }

    expect disk.layout.links.sorted() == [0, 1, 2, 3]
    expect disk.count_whole_pieces() == 3
  }
}

test "pieces can be told from each other and from a blank block" (a: u32, b: u32) {
  expect contents(a) != blank and (contents(a) == contents(b)) == (a == b)
}
