import ./helpers { layout_of }
import ./orders
import ./plain
import ./search

fn parse_layout(disk: [Text]) -> Layout { plain.parse(disk.join(" ")).layout() }

fn nearest_order(disk: Str) -> Text {
  puzzle = plain.parse(disk)
  packing.order_of(puzzle.files, packed(puzzle.files, puzzle.layout()))
}

test "a packed disk is its own nearest, wherever its free block is" {
  expect nearest_order(".") == "."
  expect nearest_order(". Z1 A1 A2") == ". Z A"
  expect nearest_order("B1 B2 . A1") == "B . A"
}

test "a tie goes to the first in dictionary order, with the dot after Z" {
  expect nearest_order("Z1 . Z2") == "Z ."
  expect nearest_order("B1 Z1 . Z2 A1") == "B Z . A"
}

test "on every disk of up to 6 blocks, an exhaustive search finds no packed disk that's nearer" {
  // Each bit says whether a piece begins a new file.
  pieces = each(1..=5)
  cuts = each(0..(1 << (pieces - 1)))
  var sizes: List<Size> = [1]
  for bit in 0..pieces - 1 {
    if ((cuts >> bit) & 1) == 1 { sizes.push(1) } else { sizes[sizes.size - 1] += 1 }
  }

  disk = orders.shuffled(sizes, 1)
  ends = orders.all(disk).map(order => parse_layout(orders.packed(disk, order)).links)
  for links, fewest in search.fewest_moves_to(ends) {
    layout = layout_of(links)
    goal = packed(Files(sizes), layout)
    expect ends.has(goal.links) and layout.distance_to(goal) == fewest
  }
}

type FileSize = Size where it <= 5

test "the nearest order is the one that the model finds by playing them all" (
  sizes: [FileSize; 4],
  seed: u64,
) {
  disk = orders.shuffled(sizes.map(size => size), seed)
  expect nearest_order(disk.join(" ")) == orders.name(orders.nearest(disk))
}
