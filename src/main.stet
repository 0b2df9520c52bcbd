// The command line. README.md describes each command.
import cli
import io
import random
import system
import ./game { Game }
import ./layout { BlockCount }
import ./levels { Level }
import ./puzzle { ParseError, Puzzle }
import ./solver
import ./storm { Percent, Storm }
import ./transcript

// Sort the files on a disk that has one free block, while lightning cuts the power.
data Options { command: Command }

type Command =
  | deal(Deal)                           // print a jumbled disk
  | solve(file: cli.FileOrDash?, Solve)  // sort a disk from a file or standard input

data Deal {
  level: Level?,        // deal this level of the game instead of the first
  blocks: BlockCount?,  // or shuffle a disk of this many blocks
  seed: u64 = 1,        // chooses the disk
} where level is none or blocks is none, "give either --level or --blocks"

data Solve {
  storm: Percent = 0,  // the chance that lightning strikes a move
  seed: u64 = 1,       // chooses the storm
  quiet: Bool,         // print only the summary
}

Options is cli.Cli { command as "COMMAND" }
Deal is cli.Cli
Solve is cli.Cli { storm as "--storm PERCENT", quiet as "-q --quiet" }

fn deal(options: Deal) {
  puzzle = if options.blocks is some(blocks) {
    levels.shuffled_puzzle(options.seed, blocks)
  } else {
    levels.level_puzzle(options.seed, options.level else 1)
  }

  io.with_stdout(print => print(puzzle.text()))
}

fn solve(path: Path?, options: Solve) {
  puzzle = Puzzle.parse(io.reader_or_stdin(path).read_all())
  var game = Game(puzzle.layout, Storm(options.storm, random.new(options.seed))), lines = ""
  io.with_stdout(print => {
    solver.solve(edit game, attempt => if not options.quiet {
      lines.clear()
      transcript.add_attempt(attempt, puzzle.files, edit lines)
      print(lines)
    })

    print(transcript.summary(game))
  })
}

fn run(command: Command) {
  match command {
    :deal(options) => deal(options)
    :solve(file, options) => solve(file?.path(), options)
  }
}

fn main() -> u8 {
  options = cli.read<Options>("defrag") catch e { return cli.report(e) }
  run(options.command) catch e {
    return match e {
      ParseError(problem) => io.report(1, "defrag: {system.unquoted_line(problem.message())}")
      io.Error(problem) => io.report(2, "defrag: {problem}")
    }
  }

  0
}
