// The command line. README.md describes each command.
import cli
import cores
import io
import parallel
import random
import screen_io { ScreenIo }
import system
import terminal
import extra/term_ui as ui
import ./any_order { TooLarge }
import ./app { App }
import ./chunks { Chunk }
import ./layout { BlockCount }
import ./levels { Level }
import ./page { Page }
import ./parse_error { ParseError }
import ./puzzle { Puzzle }
import ./reader { Reader }
import ./route { Route }
import ./storm { Percent, Storm }
import ./transcript { Transcript }
import ./view

// Sort the files on a disk that has one free block, while lightning cuts the power.
data Options { command: Command? }

type Command =
  | play(Play)                           // play the game, which is the default
  | deal(Deal)                           // print a jumbled disk
  | solve(file: cli.FileOrDash?, Solve)  // sort a disk from a file or standard input

data Play {
  level: Level = 1,  // start at this level
  seed: u64?,        // chooses the disks and the storms (random by default)
  any_order: Bool,   // let the files end up in any order
}

data Deal {
  level: Level?,        // deal this level of the game instead of the first
  blocks: BlockCount?,  // or shuffle a disk of this many blocks
  seed: u64 = 1,        // chooses the disk
} where level is none or blocks is none, "give either --level or --blocks"

data Solve {
  storm: Percent = 0,  // the chance that lightning strikes a move
  seed: u64 = 1,       // chooses the storm
  quiet: Bool,         // print only the summary
  any_order: Bool,     // pack the files in whichever order takes the fewest moves
}

Options is cli.Cli { command as "COMMAND" }
Play is cli.Cli
Deal is cli.Cli
Solve is cli.Cli { storm as "--storm PERCENT", quiet as "-q --quiet" }

// A seed that's picked for the player is short enough to pass on to a friend.
const random_seeds = 100_000

fn play(options: Play) {
  var state =
    App(options.seed else u64(Random.below(random_seeds)), options.level, options.any_order)
  (_, received) = terminal.full_screen(2s, screen => with ScreenIo = screen.io() {
    ui.run(edit state, ui.Options { uses_mouse: false }, (edit draft, edit provider) => {
      with ui.View = edit provider { view.show(edit draft) }
    })
  })

  if received is some(signal) { Signals.exit_with_signal(signal) }
  option = if state.is_any_order() { " --any-order" } else { "" }
  Console.print(
    "To come back to this level: defrag play --seed {state.seed} --level {state.level}{option}"
  )
}

fn deal(options: Deal) {
  cores.use_huge_pages()
  puzzle = if options.blocks is some(blocks) {
    levels.shuffled_puzzle(options.seed, blocks)
  } else {
    levels.level_puzzle(options.seed, options.level else 1)
  }

  var next_page = 0
  print_pages(edit next_page, (edit next, edit pages) => {
    first = next
    pages.parallel_each((k, edit page) => puzzle.write_page(first + k, edit page))
    next += pages.size
    next < puzzle.page_count()
  })
}

// Past this many cores, printing or forecasting the storm holds the others up.
const max_useful_cores = 8

// `write` fills some empty pages, and returns whether there's more. Each lot is printed while the
// other cores write the next.
fn print_pages<S: Any>(edit state: S, write: pure fn(edit S, edit [Page]) -> Bool) {
  // With the forecast, that makes two jobs for each core.
  pages_at_once = 2 * min(cores.count(), max_useful_cores) - 1
  var ready = List.filled(pages_at_once, Page()), drafts = List.filled(pages_at_once, Page())
  var has_more = write(edit state, edit ready)
  while has_more {
    for edit page in drafts { page.clear() }
    (_, has_more) =
      parallel.both_complete(() => print_all(ready), () => write(edit state, edit drafts))
    swap(edit ready, edit drafts)
  }

  print_all(ready)
}

fn print_all(pages: [Page]) {
  io.with_stdout(print => for page in pages { print(page.text()) })
}

fn read_puzzle(path: Path?) -> (Puzzle, Route) {
  input = io.reader_or_stdin(path)
  start = Reader(input.size())
  (reader, _) =
    cores.fold_stream(input, io.Reader.next, :in_order, start, text => Chunk.of(text), Reader.add)
  reader.finish()
}

fn solve(path: Path?, options: Solve) {
  // The command uses the proved transcript, of the disk that the proved reader accepted.
  claim if succeeds { Transcript.new returned _ }
  claim before Transcript.new(puzzle, _, _, _) {
    any Reader.finish returned found { found.0 == puzzle }
  }

  // It starts with the options that were given.
  claim before Transcript.new(_, _, storm, is_quiet) {
    storm.chance == options.storm
      and identical(storm.rng, random.new(options.seed))
      and is_quiet == options.quiet
  }

  cores.use_huge_pages()
  (puzzle, route) = read_puzzle(path)
  storm = Storm(options.storm, random.new(options.seed))
  var transcript = Transcript(puzzle, route, storm, options.quiet)
  print_pages(edit transcript, Transcript.write)
}

fn solve_in_any_order(path: Path?, options: Solve) {
  // It solves the disk that the proved reader accepted, with the options that were given.
  claim if succeeds { any_order.transcript returned _ }
  claim before any_order.transcript(puzzle, storm, is_quiet) {
    (any Reader.finish returned found { found.0 == puzzle })
      and storm.chance == options.storm
      and identical(storm.rng, random.new(options.seed))
      and is_quiet == options.quiet
  }

  (puzzle, _) = read_puzzle(path)
  text = any_order.transcript(puzzle, Storm(options.storm, random.new(options.seed)), options.quiet)
  io.with_stdout(print => print(text))
}

fn run(command: Command) {
  match command {
    :play(options) => play(options)
    :deal(options) => deal(options)
    :solve(file, options) if options.any_order => solve_in_any_order(file?.path(), options)
    :solve(file, options) => solve(file?.path(), options)
  }
}

fn main() -> u8 {
  options = cli.read<Options>("defrag") catch e { return cli.report(e) }
  run(options.command else :play(Play { seed: none, any_order: false })) catch e {
    return match e {
      ParseError(problem) => io.report(1, "defrag: {system.unquoted_line(problem.message())}")
      TooLarge(disk) => io.report(2, "defrag: {system.unquoted_line(disk.message())}")
      io.Error(problem) => io.report(2, "defrag: {problem}")
      else => io.report(2, "defrag: can't use the terminal: {e}")
    }
  }

  0
}
