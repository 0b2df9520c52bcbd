// The command line. README.md describes each command.
import cli
import cores
import io
import random
import screen_io { ScreenIo }
import system
import terminal
import extra/term_ui as ui
import ./app { App }
import ./game { Game }
import ./layout { BlockCount }
import ./levels { Level }
import ./puzzle { Puzzle }
import ./reader { Chunk, ParseError, Reader }
import ./solver
import ./storm { Percent, Storm }
import ./transcript
import ./view

// Sort the files on a disk that has one free block, while lightning cuts the power.
data Options { command: Command? }

type Command =
  | play(Play)                           // play the game, which is the default
  | deal(Deal)                           // print a jumbled disk
  | solve(file: cli.FileOrDash?, Solve)  // sort a disk from a file or standard input

data Play {
  level: Level = 1,  // start at this level
  seed: u64?,        // chooses the disks and the storms (random by default)
}

data Deal {
  level: Level?,        // deal this level of the game instead of the first
  blocks: BlockCount?,  // or shuffle a disk of this many blocks
  seed: u64 = 1,        // chooses the disk
} where level is none or blocks is none, "give either --level or --blocks"

data Solve {
  storm: Percent = 0,  // the chance that lightning strikes a move
  seed: u64 = 1,       // chooses the storm
  quiet: Bool,         // print only the summary
}

Options is cli.Cli { command as "COMMAND" }
Play is cli.Cli
Deal is cli.Cli
Solve is cli.Cli { storm as "--storm PERCENT", quiet as "-q --quiet" }

// A seed that's picked for the player is short enough to pass on to a friend.
const random_seeds = 100_000

fn play(options: Play) {
  var state = App(options.seed else u64(Random.below(random_seeds)), options.level)
  (_, received) = terminal.full_screen(2s, screen => with ScreenIo = screen.io() {
    ui.run(edit state, ui.Options { uses_mouse: false }, (edit draft, edit provider) => {
      with ui.View = edit provider { view.show(edit draft) }
    })
  })

  if received is some(signal) { Signals.exit_with_signal(signal) }
  Console.print("To come back to this level: defrag play --seed {state.seed} --level {state.level}")
}

fn deal(options: Deal) {
  cores.use_huge_pages()
  puzzle = if options.blocks is some(blocks) {
    levels.shuffled_puzzle(options.seed, blocks)
  } else {
    levels.level_puzzle(options.seed, options.level else 1)
  }

  if puzzle.page_count() == 1 { return io.with_stdout(print => print(puzzle.text())) }
  pages = List.filled_by(puzzle.page_count(), page => page)
  _ = cores.fold(
    pages,
    :in_order,
    0,
    page => puzzle.page(page),
    (edit _, take text) => { io.with_stdout(print => print(text)) },
  )
}

fn read_puzzle(path: Path?) -> Puzzle {
  input = io.reader_or_stdin(path)
  start = Reader(input.size())
  (reader, _) =
    cores.fold_stream(input, io.Reader.next, :in_order, start, text => Chunk.of(text), Reader.add)
  reader.finish().0
}

fn solve(path: Path?, options: Solve) {
  cores.use_huge_pages()
  puzzle = read_puzzle(path)
  var game = Game(puzzle.layout(), Storm(options.storm, random.new(options.seed)))
  var lines = List<u8>()
  io.with_stdout(print => {
    solver.solve(edit game, attempt => if not options.quiet {
      lines.clear()
      transcript.add_attempt(attempt, puzzle.files, edit lines)
      print(lines)
    })

    print(transcript.summary(game))
  })
}

fn run(command: Command) {
  match command {
    :play(options) => play(options)
    :deal(options) => deal(options)
    :solve(file, options) => solve(file?.path(), options)
  }
}

fn main() -> u8 {
  options = cli.read<Options>("defrag") catch e { return cli.report(e) }
  run(options.command else :play(Play { seed: none })) catch e {
    return match e {
      ParseError(problem) => io.report(1, "defrag: {system.unquoted_line(problem.message())}")
      io.Error(problem) => io.report(2, "defrag: {problem}")
      else => io.report(2, "defrag: can't use the terminal: {e}")
    }
  }

  0
}
