// Counts how often each number comes up in many rolls, on all cores.
import parallel
import random { Rng }
import ./draws { Rejected, lanes, run }

pub const max_sides = 32

// Enough work to be worth skipping the generator to.
const runs_per_share = 4
const share = runs_per_share * run

// Gives the same counts as `rolls` calls of `rng.below(sides)`, and leaves the generator the same.
pub fn tally(edit rng: Rng, rolls: Size, sides: Size) -> List<Size> {
  require sides <= max_sides, sides > 0 or rolls == 0

  var counts: List<Size> = List.filled(sides, 0), done = 0
  if rolls >= share {
    shares = parallel.filled_by(rolls / share, number => {
      count_share(draws.skipped(rng, number * share), sides)
    }) catch Rejected {} {
      List<[u32; max_sides]>()
    }

    for some_counts in shares {
      for side in 0..sides { counts[side] += some_counts[side] }
    }

    done = shares.size * share
    rng = draws.skipped(rng, done)
  }

  for _ in done..rolls { counts[rng.below(sides)] += 1 }
  counts
}

fn count_share(start: Rng, sides: Size) -> [u32; max_sides] {
  var rng = start

  // Each lane has its own counts, so that one increment seldom waits for another.
  var rolls = [u32(0); run], by_lane = [[u32(0); max_sides]; lanes], counts = [u32(0); max_sides]
  for _ in 0..runs_per_share {
    draws.roll_run(edit rng, u32(sides), 0, edit rolls)
    for step in 0..run / lanes {
      for k in 0..lanes { by_lane[k][rolls[step * lanes + k]] += 1 }
    }
  }

  for some_counts in by_lane {
    for side in 0..max_sides { counts[side] += some_counts[side] }
  }

  counts
}
