import ./disk { Cut }
import ./plain
import ./rigged

fn weather(seed: u64, level: Level) -> List<Cut?> {
  var storm = level_storm(seed, level)
  List.filled_by(50, _ => storm.next_cut())
}

test "a level is as its recipe says" (seed: u64, level: Level) {
  recipe = recipe_for(level)
  puzzle = level_puzzle(seed, level)
  expect puzzle.layout().block_count() == recipe.blocks and puzzle.files.count() == recipe.files
  expect puzzle.layout().par() == (recipe.blocks - 1 - recipe.at_home) + (recipe.cycles - 1)
  expect plain.parse(puzzle.text()).layout() == puzzle.layout()
  expect level_storm(seed, level).chance == recipe.storm
}

test "each level takes more moves than the last, in weather that's no better" {
  for level in 2..=last_level {
    expect level_puzzle(1, level).layout().par() > level_puzzle(1, level - 1).layout().par()
    expect recipe_for(level).storm >= recipe_for(level - 1).storm
  }
}

test "a seed always gives the same disk and storm, and another gives different ones" {
  expect level_puzzle(7, 5) == level_puzzle(7, 5) and level_puzzle(7, 5) != level_puzzle(8, 5)
  expect weather(7, 5) == weather(7, 5) and weather(7, 5) != weather(8, 5)
  expect shuffled_puzzle(7, 50) == shuffled_puzzle(7, 50)
  expect shuffled_puzzle(7, 50).layout() != shuffled_puzzle(8, 50).layout()
}

test "a shuffled disk has the size that was asked for" (seed: u64) {
  blocks = each(1, 2, 3, 4, 5, 100, 1000)
  expect plain.parse(shuffled_puzzle(seed, blocks).text()).layout().block_count() == blocks
}

test "a shuffled disk is the one that the plain version deals" (seed: u64, extra: u8) {
  blocks = Int(extra) + 1
  expect shuffled_puzzle(seed, blocks) == plain.shuffled(random.stream(seed, 0), blocks)
}

test "a large shuffled disk is the one that the plain version deals, wherever a draw is rejected" {
  blocks = 5 * draws.run + 3
  rng = rigged.with_draw(each(0, blocks - 99, blocks + 99, 2 * blocks - 99, 2 * blocks), 0)
  expect shuffled_by(rng, blocks) == plain.shuffled(rng, blocks)
}

// Players pass seeds to each other, so a change here changes their levels.
expect level_puzzle(7, 4).text() == "A1 C2 C3 C1 C4 A3 C5 . A2 B2 B1 B3\n"
