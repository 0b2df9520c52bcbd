// What `solve --any-order` prints. Its disks are small, so it plays them through the game.
import ./game { Game }
import ./lines
import ./packing
import ./puzzle { Puzzle }
import ./solver
import ./storm { Storm }
import ./transcript { Summary }

// The search for the nearest order is offered only this far, well short of a disk's own limits.
const max_search_files = 8
const max_search_blocks = 100

pub data TooLarge { files: Size, blocks: Size }

pub fn TooLarge.message(self) -> Text {
  "--any-order takes at most {max_search_files} files and {max_search_blocks} blocks, "
    + "but this disk has {@files.with_noun("file", "files")} and {@blocks.with_commas()} blocks"
}

pub fn transcript(puzzle: Puzzle, take storm: Storm, is_quiet: Bool) -> Text {
  claim fails == (puzzle.files.count() > 8 or puzzle.owners.size > 100)

  // The summary is of a disk that was packed at par, and reads back whole.
  claim before Summary.text(shown) { shown.moves == shown.par and shown.whole == shown.pieces }

  (files, blocks) = (puzzle.files, puzzle.owners.size)
  if files.count() > max_search_files or blocks > max_search_blocks {
    fail TooLarge { files: files.count(), blocks }
  }

  var game = Game(puzzle.layout(), storm, :any_order(files)), text = ""
  if not is_quiet { text.add("Goal: {packing.order_of(files, game.nearest)}\n") }
  solver.solve(edit game, attempt => if not is_quiet {
    lines.add_attempt(files, attempt, edit text)
  })

  summary = Summary {
    moves: game.moves,
    par: game.par,
    strikes: game.strikes,
    whole: game.disk.count_whole_pieces(),
    pieces: blocks - 1,
  }

  text + summary.text()
}
