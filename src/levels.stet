// How disks and storms grow from a seed.
import parallel
import random { Rng }
import ./draws
import ./files { Files, max_files }
import ./layout { BlockCount, Layout }
import ./puzzle { Puzzle }
import ./shuffle
import ./storm { Percent, Storm }
import ./tally { tally }

pub const last_level = 10

pub type Level = Int where 1 <= it <= last_level

// What a level is made of, whatever the seed. `at_home` pieces start where they belong, and the
// other blocks are split among the cycles.
pub data Recipe {
  name: Str,
  blocks: Size,
  files: Size,
  at_home: Size,
  cycles: Size,
  storm: Percent,
}

pub table recipe_for(level: Level) -> Recipe {
  1  => Recipe { name: "Distant rumble", blocks: 6, files: 2, at_home: 1, cycles: 1, storm: 10 }
  2  => Recipe { name: "First drops", blocks: 8, files: 2, at_home: 1, cycles: 2, storm: 15 }
  3  => Recipe { name: "Rising wind", blocks: 10, files: 3, at_home: 1, cycles: 2, storm: 15 }
  4  => Recipe { name: "Cloudburst", blocks: 12, files: 3, at_home: 1, cycles: 3, storm: 20 }
  5  => Recipe { name: "Squall line", blocks: 16, files: 4, at_home: 2, cycles: 4, storm: 20 }
  6  => Recipe { name: "Hail", blocks: 20, files: 5, at_home: 2, cycles: 5, storm: 25 }
  7  => Recipe { name: "Forked sky", blocks: 24, files: 5, at_home: 3, cycles: 6, storm: 25 }
  8  => Recipe { name: "Anvil cloud", blocks: 27, files: 6, at_home: 3, cycles: 7, storm: 30 }
  9  => Recipe { name: "Supercell", blocks: 30, files: 7, at_home: 3, cycles: 8, storm: 35 }
  10 => Recipe { name: "Right overhead", blocks: 36, files: 8, at_home: 4, cycles: 9, storm: 40 }
}

// A level's disk and its storm have separate random streams, so neither shifts the other.
pub fn level_puzzle(seed: u64, level: Level) -> Puzzle {
  recipe = recipe_for(level)
  var rng = random.stream(seed, 2 * level)
  files = Files(split(recipe.blocks - 1, recipe.files, 2, edit rng))

  // The free space goes first, which puts it in a cycle. The pieces left at the end stay home.
  var order = in_order(recipe.blocks), links = in_order(recipe.blocks), start = 0
  order.reverse()
  rng.shuffle(edit order[1..])
  for length in split(recipe.blocks - recipe.at_home, recipe.cycles, 2, edit rng) {
    for step in 0..length {
      links[order[start + step]] = order[start + (step + 1) % length]
    }

    start += length
  }

  Puzzle.of(files, Layout.of(links) else panic("the cycles share no block"))
}

pub fn level_storm(seed: u64, level: Level) -> Storm {
  Storm(recipe_for(level).storm, random.stream(seed, 2 * level + 1))
}

// A disk of any size, with every layout equally likely.
pub fn shuffled_puzzle(seed: u64, blocks: BlockCount) -> Puzzle {
  shuffled_by(random.stream(seed, 0), blocks)
}

// The files' sizes are drawn first, and then the layout. Both are made at once, on the guess that
// none of the first draws is rejected.
fn shuffled_by(start: Rng, blocks: BlockCount) -> Puzzle {
  pieces = blocks - 1
  file_count = min(pieces.isqrt(), max_files)
  guess = draws.skipped(start, pieces - file_count)
  var rng = start
  (owners, sizes) = parallel.both_complete(
    () => shuffle.shuffled_owners(guess, blocks),
    () => split(pieces, file_count, 1, edit rng),
  )

  if rng.stand_in() == guess.stand_in() { return Puzzle { files: Files(sizes), owners } }
  Puzzle { files: Files(sizes), owners: shuffle.shuffled_owners(rng, blocks) }
}

fn in_order(blocks: Size) -> List<u32> { List.filled_by(blocks, block => u32(block)) }

// Splits the total at random into parts of at least `smallest`.
fn split(total: Size, parts: Size, smallest: Size, edit rng: Rng) -> List<Size> {
  require parts * smallest <= total, parts > 0 or total == 0

  tally(edit rng, total - parts * smallest, parts).map(extra => smallest + extra)
}
