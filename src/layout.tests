import ./helpers { layout_of }
import ./search

test "links that miss a block, or claim one twice, are refused" {
  expect Layout.of([]) is none
  expect Layout.of([1, 1, 0]) is none
  expect Layout.of([0, 1, 1]) is none
  expect Layout.of([0, 3, 1]) is none
}

test "a relink swaps a piece with the free space" {
  var moved = layout_of([2, 0, 1])
  moved.relink(0)
  expect moved.links == [1, 0, 2] and moved.free_block() == 2
}

test "par, worked out by hand" {
  expect layout_of([0]).par() == 0
  expect layout_of([0, 1, 2]).par() == 0
  expect layout_of([1, 2, 0]).par() == 2
  expect layout_of([1, 0, 2]).par() == 3
  expect layout_of([1, 0, 3, 2, 5, 4]).par() == 7
}

test "par matches an exhaustive search on every disk of up to 8 blocks" {
  for links, fewest in search.fewest_moves(each(1..=8)) {
    expect layout_of(links).par() == fewest
    expect (layout_of(links) == Layout.sorted(links.size)) == (fewest == 0)
  }
}
