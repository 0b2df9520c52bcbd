import random
import sim
import ./files { Files, letter }
import ./levels
import ./parse_error { ParseError }
import ./plain
import ./word_codes { long_index }

// Reads the text in chunks of these sizes, and then the rest, but doesn't yet take it to have
// ended.
fn read_so_far(text: [u8], sizes: [u16]) -> Reader {
  var reader = Reader(), at = 0
  for size in sizes {
    end = min(at + size, text.size)
    reader.add(Chunk.of(text[at..end]))
    at = end
  }

  reader.add(Chunk.of(text[at..]))
  reader
}

fn parse(text: [u8], sizes: [u16] = []) -> Puzzle { read_so_far(text, sizes).finish().0 }

type SmallSize = Size where it <= 12

table Word | text: Str {
  free     | "."
  a1       | "A1"
  a2       | "A2"
  b1       | "B1"
  b2       | "B2"
}

type Outcome = accepted(Puzzle) | refused(ParseError)

fn reads_as_plain(text: [u8], sizes: [u16]) -> Bool {
  fast: Outcome = :accepted(parse(text, sizes)) catch e { :refused(e) }
  slow: Outcome = :accepted(plain.parse(text)) catch e { :refused(e) }
  fast == slow
}

fn odd_word() -> Text {
  sim.one_of([
    ".", "A1", "B2", "Z1", "A0", "A", "7", "a1", "A1B", "A1.", "@1", "[1", "A:", "A/", "é1",
    "A1\x0b", "A999", "A9999999", "A10000001", "C134217727", "C134217728", "C134217729",
    "A99999999999999999999",
  ])
}

// Words that all differ, though each number is in two files. Some numbers are too long for a code.
fn different_words(count: Size) -> List<Text> {
  first = sim.one_of([1, Int(long_index) - count / 4, 5_000_000_000])
  List.filled_by(count, at => "{letter(at % 2)}{first + at / 2}")
}

test "a disk is read from its words, however they're spaced" {
  puzzle = parse(" C1 A2\r\n.\tA1\n")
  expect puzzle.layout().links == [3, 1, 0, 2]
  expect puzzle.text() == "C1 A2 . A1\n"
  expect parse(".").layout().links == [0]
}

test "a disk that makes no sense is refused" {
  expect parse("") fails :no_dot
  expect parse("A1 . .") fails :second_dot(2)
  expect parse("A1 A1 .") fails :repeated(0, 1)
  expect parse("B1 B3 .") fails :out_of_sequence(1, 3)
  expect parse("Z9223372036854775807 .") fails :out_of_sequence(25, _)
  word = each("A", "1", "a1", "A0", "A-1", "AB1", "..", "é1", "A99999999999999999999")
  expect parse(". {word}") fails :bad_word(1)
}

test "a disk that's written reads back the same" (some_sizes: [SmallSize; 26], seed: u64) {
  sizes: List<Size> = some_sizes.map(size => size)
  var links = List.filled_by(sizes.sum() + 1, block => u32(block)), rng = random.new(seed)
  rng.shuffle(edit links)
  puzzle = Puzzle { files: Files(sizes), owners: links }
  expect parse(puzzle.text()) == puzzle
}

test "whatever is accepted is what was written" (words: List<Word>) {
  text = words.map(word => word.text).join(" ")
  puzzle = parse(text) catch _ { return }
  expect puzzle.text() == "{text}\n"
}

test "no input panics" (text: List<u8>) {
  _ = parse(text) catch _ { return }
}

test "a file's size alone never uses up the memory" (size: Size) {
  var reader = Reader(size)
  reader.add(Chunk.of("A1 ."))
  expect reader.finish().0.owners == [0, 1]
}

test "any bytes are read as the plain version reads them" (text: List<u8>, sizes: List<u16>) {
  expect reads_as_plain(text, sizes.map(size => size % 8))
}

test "long disks, however they're spaced, cut or spoiled, are read as the plain version does" (
  seed: u64,
  sizes: List<u16>,
) {
  var rng = random.new(seed), text = ""
  var names = levels.shuffled_puzzle(seed, 1 + rng.below(3000)).text().words().map(word => "{word}")
  for _ in 0..Sim.below(3) { names[rng.below(names.size)] = odd_word() }
  zeros = sim.one_of([0, 0, 3, 5, 70])
  spaces: List<Text> = [" ", "\n", "\r\n", "\t", "\x0c", " ".repeat(sim.one_of([2, 70]))]
  kinds = 1 + Sim.below(spaces.size)
  for name in names {
    padding = if name.size > 1 and name.is_ascii() { "0".repeat(rng.below(zeros + 1)) } else { "" }
    text.add(if padding.is_empty() { name } else { "{name[..1]}{padding}{name[1..]}" })
    text.add(spaces[rng.below(kinds)])
  }

  expect reads_as_plain(text, sizes)
}

test "a text that goes round and round is refused before its end, for a fault that it has" (
  sizes: List<u16>,
) {
  lead = Sim.below(sim.one_of([3, 6000]))
  round = 1 + Sim.below(sim.one_of([3, 600]))
  var names = different_words(lead + round)
  if Sim.below(2) == 0 { names[Sim.below(names.size)] = "." }
  rounds = (3 * lead + 40 * round + 5000) / round
  text = names[..lead].join(" ") + " {names[lead..].join(" ")}\n".repeat(rounds)

  faults = List.filled_by(round, at => if names[lead + at] == "." {
    "a disk needs one free block, but block {lead + round + at + 1} is a second dot"
  } else {
    "{names[lead + at]} is in two blocks"
  })

  expect read_so_far(text, sizes) fails problem and faults.has(problem.message())
  expect reads_as_plain(text, sizes)
}

test "of several faults near a searched block, the same is named however the text is cut" (
  sizes: List<u16>,
) {
  block = sim.one_of([4096, 8192]) - 1
  var names = different_words(block + 1 + Sim.below(3))
  names[block] = names[block - sim.one_of([1, 2, 256, 257, 512, 513])]
  for _ in 0..Sim.below(4) {
    names[names.size - 1 - Sim.below(6)] = sim.one_of([".", ".", "?x"])
  }

  text = names.join(" ") + sim.one_of(["", "\n"])

  // The cuts fall among the last few words.
  expect reads_as_plain(text, [u16(text.size / 2 - 30); 2][..] + sizes.map(size => size % 16))
}

test "a byte-order mark is named just when it's whole and first, however the text is cut" (
  rest: List<u8>,
  sizes: List<u16>,
) {
  marks: List<List<u8>> = [[0xef, 0xbb, 0xbf], [0xff, 0xfe], [0xfe, 0xff]]
  small_sizes = sizes.map(size => size % 4)
  for before in ["", " ", "\n", "A", "A1 ", ". "] {
    for mark in marks {
      for size in 1..=mark.size {
        spaced = concat([before, mark[..size], " ", mark[size..], rest])
        for text in [spaced, concat([before, mark[..size], rest])] {
          is_marked = marks.any(whole => text.starts_with(whole))
          expect parse(text, small_sizes) fails problem
            and problem.message().contains("byte-order mark") == is_marked
          expect reads_as_plain(text, small_sizes)
        }
      }
    }
  }
}
