import random
import ./plain

test "a disk is read from its words, however they're spaced" {
  puzzle = Puzzle.parse(" C1 A2\r\n.\tA1\n")
  expect puzzle.layout().links == [3, 1, 0, 2]
  expect puzzle.text() == "C1 A2 . A1\n"
  expect Puzzle.parse(".").layout().is_sorted()
}

test "a disk that makes no sense is refused" {
  expect Puzzle.parse("") fails :free_blocks(0)
  expect Puzzle.parse("A1 . .") fails :free_blocks(2)
  expect Puzzle.parse("A1 A1 .") fails :repeated(0, 1)
  expect Puzzle.parse("B1 B3 .") fails :out_of_sequence(1, 3)
  expect Puzzle.parse("Z9223372036854775807 .") fails :out_of_sequence(25, _)
  word = each("A", "1", "a1", "A0", "A-1", "AB1", "..", "é1", "A99999999999999999999")
  expect Puzzle.parse(". {word}") fails :bad_word(1)
}

type SmallSize = Size where it <= 12

test "a disk that's written reads back the same" (some_sizes: [SmallSize; 26], seed: u64) {
  sizes: List<Size> = some_sizes.map(size => size)
  var links = List.filled_by(sizes.sum() + 1, block => u32(block)), rng = random.new(seed)
  rng.shuffle(edit links)
  puzzle = Puzzle { files: Files(sizes), owners: links }
  expect Puzzle.parse(puzzle.text()) == puzzle
}

table Word | text: Str {
  free     | "."
  a1       | "A1"
  a2       | "A2"
  b1       | "B1"
  b2       | "B2"
}

test "whatever is accepted is what was written" (words: List<Word>) {
  text = words.map(word => word.text).join(" ")
  puzzle = Puzzle.parse(text) catch _ { return }
  expect puzzle.text() == "{text}\n"
}

test "no input panics" (text: List<u8>) {
  _ = Puzzle.parse(text) catch _ { return }
}

test "a disk of several pages is written as the plain version writes it" {
  sizes: [Size; 4] = each([1, 0, 0, 0], [5, 0, 9000, 0], [0, 0, 30_000, 19_151])
  var owners = List.filled_by(sizes.sum() + 1, block => u32(block)), rng = random.new(1)
  rng.shuffle(edit owners)
  puzzle = Puzzle { files: Files(sizes), owners }
  pages = List.filled_by(puzzle.page_count(), number => puzzle.page(number))
  expect pages.flatten() == plain.text(puzzle.files, owners).bytes
}

test "the names on any disk are written as the plain version writes them" (
  some_sizes: [u32; 26],
  scale: u8,
  seed: u64,
) {
  files = Files(some_sizes.map(size => Int(size >> (5 + scale % 27))))
  var rng = random.new(seed)
  owners = List.filled_by(batch + 13, _ => u32(rng.below(files.piece_count() + 1)))
  expect page_text(files, owners) == plain.text(files, owners).bytes
}
