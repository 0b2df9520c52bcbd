import random
import ./helpers { layout_of }
import ./search
import ./storm { Percent, Storm }

test "every disk of up to 7 blocks is solved in the fewest moves, in calm or storm" {
  chance: Percent = each(0, 60)
  for links, fewest in search.fewest_moves(each(1..=7)) {
    var game = Game(layout_of(links), Storm(chance, random.new(fewest)))
    solve(edit game, _ => {})
    expect game.is_won() and game.moves == fewest
  }
}

test "the best move always brings the end one move nearer" {
  distances = search.fewest_moves(each(1..=7))
  for links, fewest in distances {
    var layout = layout_of(links)
    best = best_move(layout, Layout.sorted(links.size))
    expect (best is none) == (fewest == 0)
    if best is some(piece) {
      layout.relink(piece)
      expect distances.get(layout.links) == fewest - 1
    }
  }
}

test "on up to 5 blocks, the distance and the best move to any goal match an exhaustive search" {
  for homes, _ in search.fewest_moves(each(1..=5)) {
    goal = layout_of(homes)
    distances = search.fewest_moves_to([homes])
    for links, fewest in distances {
      var layout = layout_of(links)
      best = best_move(layout, goal)
      expect layout.distance_to(goal) == fewest and (best is none) == (fewest == 0)
      if best is some(piece) {
        layout.relink(piece)
        expect distances.get(layout.links) == fewest - 1
      }
    }
  }
}

test "of the misplaced pieces, the one whose home is lowest is parked" {
  expect best_move(layout_of([1, 3, 0, 2]), layout_of([3, 1, 0, 2])) == 1
}

test "larger disks are solved at par, and every attempt is shown" (
  extra_blocks: u8,
  chance: Percent,
  seed: u64,
) {
  var rng = random.new(seed), links = List.filled_by(Int(extra_blocks) + 1, block => u32(block))
  rng.shuffle(edit links)
  var game = Game(layout_of(links), Storm(chance, rng)), moves = 0, strikes = 0
  solve(edit game, attempt => {
    if attempt.has_moved { moves += 1 }
    if attempt.cut is not none { strikes += 1 }
  })

  expect game.is_won() and game.moves == game.par
  expect moves == game.moves and strikes == game.strikes
}
