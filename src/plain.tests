// Slow, plain models of dealing, writing, reading and solving a disk, for tests to compare the fast
// code with. When a rule changes, its model here has to change too.
import random { Rng }
import ./disk { Cut }
import ./files { File, Files, max_files }
import ./game { Attempt, Game }
import ./layout { Layout, max_blocks }
import ./parse_error { ParseError }
import ./puzzle { Puzzle }
import ./solver
import ./storm { Storm }

pub fn shuffled(start: Rng, blocks: Size) -> Puzzle {
  var rng = start, links = List.filled_by(blocks, block => u32(block))
  var sizes: List<Size> = List.filled(min((blocks - 1).isqrt(), 26), 1)
  for _ in sizes.size..blocks - 1 { sizes[rng.below(sizes.size)] += 1 }
  rng.shuffle(edit links)
  Puzzle.of(Files(sizes), Layout.of(links) else panic("a shuffle keeps every block"))
}

pub fn text(files: Files, owners: [u32]) -> Text {
  var text = ""
  for block, owner in owners {
    text.add(if owner == files.piece_count() { "." } else { files.name(owner) })
    ends_line = (block + 1) % 12 == 0 or block + 1 == owners.size
    text.push(if ends_line { '\n' } else { ' ' })
  }

  text
}

pub fn parse(text: [u8]) -> Puzzle {
  marks: List<List<u8>> = [[0xef, 0xbb, 0xbf], [0xff, 0xfe], [0xfe, 0xff]]
  if marks.any(mark => text.starts_with(mark)) { fail ParseError.byte_order_mark }

  // A piece's number depends on the sizes of the files before its own, so count those first.
  var sizes: List<Size> = List.filled(max_files, 0), pieces = List<(File, Int)?>()
  for word in text.words() {
    piece = parse_word(word, pieces.size)
    if piece is some((file, number)) {
      sizes[file] += 1

      // Blocks 4,096, 8,192 and so on are compared with the sixteenth of the text before them.
      count = pieces.size + 1
      if count >= 4096 and count & (count - 1) == 0 and pieces.last_items(count / 16).has(piece) {
        fail ParseError.repeated(file, number)
      }
    } else if pieces.has(none) {
      fail ParseError.second_dot(pieces.size)
    }

    pieces.push(piece)
  }

  block_count = pieces.size
  if not pieces.has(none) { fail ParseError.no_dot }
  if block_count > max_blocks { fail ParseError.too_large }

  files = Files(sizes)
  unlinked = u32(block_count)
  var links = List.filled(block_count, unlinked), block = 0
  for word in text.words() {
    if parse_word(word, block) is some((file, number)) {
      piece = files.find(file, number) else fail ParseError.out_of_sequence(file, number)
      if links[piece] != unlinked { fail ParseError.repeated(file, number) }
      links[piece] = u32(block)
    } else {
      links[block_count - 1] = u32(block)
    }

    block += 1
  }

  Puzzle.of(files, Layout.of(links) else panic("each word has linked its own block"))
}

// Returns the file and the number in a piece's name, or none for the free block.
fn parse_word(word: [u8], block: Size) -> (File, Int)? {
  if word == "." { return none }
  if word[0] is 'A'..='Z' and word[1..].parse_digits(10) is some(number) and number >= 1 {
    return (word[0] - 'A', number)
  }

  fail ParseError.bad_word(block)
}

// Solves the disk a move at a time, through the game's own proved code.
pub fn transcript(puzzle: Puzzle, storm: Storm, is_quiet: Bool) -> Text {
  var game = Game(puzzle.layout(), storm), text = ""
  solver.solve(edit game, attempt => if not is_quiet {
    add_attempt(attempt, puzzle.files, edit text)
  })

  text + summary(game)
}

pub fn add_attempt(attempt: Attempt, files: Files, edit out: Text) {
  if attempt.has_moved {
    out.add(files.name(attempt.piece))
    out.add(" {attempt.from + 1} -> {attempt.to + 1}\n")
  }

  if attempt.cut is some(cut) {
    out.add("! lightning {moment(cut)} ")
    out.add(files.name(attempt.piece))
    out.push('\n')
  }
}

table moment(cut: Cut) -> Str {
  :during_copy(_, _) => "spoiled the copy of"
  :before_relink     => "struck before the relink of"
  :after_relink      => "struck just after the relink of"
}

fn summary(game: Game) -> Text {
  pieces = game.disk.layout.piece_count().with_commas()
  whole = game.disk.count_whole_pieces().with_commas()
  "Sorted in {game.moves.with_noun("move", "moves")} (par {game.par.with_commas()}), "
    + "through {game.strikes.with_noun("strike", "strikes")}. "
    + "Pieces that read back whole: {whole} of {pieces}.\n"
}
