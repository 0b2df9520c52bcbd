import random
import ./helpers { layout_of }
import ./plain
import ./storm { Percent }

// Two pieces that have swapped places, which takes three moves.
fn swapped(chance: Percent, seed: u64) -> Game {
  Game(layout_of([1, 0, 2]), Storm(chance, random.new(seed)))
}

test "a move is counted, and says where the piece went" {
  var game = swapped(0, 1)
  expect game.play(0) == Attempt { piece: 0, from: 1, to: 2, cut: none, has_moved: true }
  expect game.moves == 1 and game.strikes == 0 and not game.is_won()
}

test "moving a piece there and back wastes two" {
  var game = swapped(0, 1)
  _ = game.play(0)
  expect game.wasted_moves() == 0
  _ = game.play(0)
  expect game.wasted_moves() == 2
}

test "perfect play finishes at par in any storm" (chance: Percent, seed: u64) {
  var game = swapped(chance, seed), strikes = 0
  for piece in [0, 1, 0] {
    loop {
      attempt = game.play(piece)
      if attempt.cut is not none {
        strikes += 1
        expect game.disk.blocks[game.disk.layout.free_block()] == 0  // Recovery has run.
      }

      if attempt.has_moved { break }
    }
  }

  expect game.is_won() and game.moves == 3 and game.par == 3 and game.strikes == strikes
}

fn any_order(disk: Str) -> Game {
  puzzle = plain.parse(disk)
  Game(puzzle.layout(), Storm(0, random.new(1)), :any_order(puzzle.files))
}

test "in any order, just the packed disks are won" {
  expect any_order(each("B1 B2 . A1", ". A1 B1 B2", "B1 B2 A1 .")).is_won()
  expect not any_order(each("B1 . B2 A1", "B2 B1 A1 .", "B1 A1 B2 .", "B2 A1 . B1")).is_won()
}

test "in any order, wasted moves are counted to the order that's nearest now" {
  // Par is 1, by moving A3. Moving A2 instead leaves only A1 to follow it to the right.
  var game = any_order("A1 A2 . A3")
  _ = game.play(1)
  expect game.par == 1 and game.wasted_moves() == 1
  _ = game.play(0)
  expect game.is_won() and game.moves == 2 and game.par == 1
}

test "an undo takes back the last move, and no more" {
  var game = swapped(0, 1)
  expect game.undo() is none
  for piece in [0, 1] { _ = game.play(piece) }
  expect game.undo() == 1
  expect game.undo() is none
  expect game.disk.layout.links == [2, 0, 1] and game.moves == 1
}

test "in any order, an undo brings back the order that was nearest" {
  start = any_order("A1 A2 . A3")
  var game = copy start
  _ = game.play(1)
  expect game.nearest != start.nearest
  _ = game.undo()
  expect game.nearest == start.nearest and game.wasted_moves() == 0
}

type Piece = Size where it < 7
type Step = play(Piece) | undo

test "in any storm, an undo is like going back to a saved game, but for the weather" (
  chance: Percent,
  seed: u64,
  steps: List<Step>,
) {
  puzzle = plain.parse("A4 A2 B2 . A3 B1 A1 B3")
  aim: Aim = if each(false, true) { :any_order(puzzle.files) } else { :alphabetical }
  var weather = Storm(chance, random.new(seed)), strikes = 0
  var game = Game(puzzle.layout(), weather, aim), saved: Game? = none
  for step in steps {
    if step is :play(piece) {
      before = game
      attempt = game.play(piece)
      expect attempt.cut == weather.next_cut()
      if attempt.cut is not none { strikes += 1 }
      if attempt.has_moved { saved = before }
    } else {
      expected = saved else game
      expect (game.undo() is none) == (saved is none)
      expect game.disk.layout == expected.disk.layout and game.nearest == expected.nearest
      expect (game.moves, game.par, game.strikes) == (expected.moves, expected.par, strikes)
      expect game.wasted_moves() == expected.wasted_moves()
      for piece in 0..7 {
        expect game.disk.blocks[game.disk.layout.links[piece]] == disk.contents(piece)
      }

      saved = none
    }
  }
}
