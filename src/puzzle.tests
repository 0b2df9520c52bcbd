import random
import ./plain

test "a disk of several pages is written as the plain version writes it" {
  sizes: [Size; 4] = each([1, 0, 0, 0], [5, 0, 9000, 0], [0, 0, 30_000, 19_151])
  var owners = List.filled_by(sizes.sum() + 1, block => u32(block)), rng = random.new(1)
  rng.shuffle(edit owners)
  puzzle = Puzzle { files: Files(sizes), owners }
  var page = Page()
  for number in 0..=puzzle.page_count() { puzzle.write_page(number, edit page) }
  expect page.text() == plain.text(puzzle.files, owners).bytes
}

test "the names on any disk are written as the plain version writes them" (
  some_sizes: [u32; 26],
  scale: u8,
  seed: u64,
) {
  files = Files(some_sizes.map(size => Int(size >> (5 + scale % 27))))
  var rng = random.new(seed)
  owners = List.filled_by(batch + 13, _ => u32(rng.below(files.piece_count() + 1)))
  var page = Page()
  add_text(files, owners, edit page)
  expect page.text() == plain.text(files, owners).bytes
}
