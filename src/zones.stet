// Makes a shuffle's steps on several cores, for a disk so large that each step waits for memory.
//
// Steps are made a round at a time. One whose target is before the round's own blocks depends only
// on earlier steps with the same target. So those blocks are split into zones, one for each core.
// The few other steps are made last, in order.
import parallel
import random { Rng }
import ./draws { draws_per_lane, lanes, run }

const runs_per_round = 4
const zones = 4
const late = zones

// How many steps ahead a target is fetched from memory.
const lookahead = 64

// Makes the steps of the blocks from `start` on. `rng` makes the last block's draw first.
pub fn make_steps(rng: Rng, edit owners: [u32], start: Size) {
  require start >= run, (owners.size - start) % run == 0

  blocks = owners.size
  var runs = List<Run>(), taken = List.filled(zones, List<u32>())
  for first in start..blocks by runs_per_round * run {
    count = min(runs_per_round, (blocks - first) / run)
    runs.truncate(count)
    while runs.size < count { runs.push(Run()) }
    zone_size = first.ceil_div(zones)
    runs.parallel_each((number, edit steps) => {
      end = first + (number + 1) * run
      steps.draw(draws.skipped(rng, blocks - end), end, zone_size, first)
    })

    edit earlier = owners[..first]
    parallel.each_index(zones, zone => {
      edit part = earlier.chunk_up_to(zone, zone_size)
      swap_zone(runs, zone, zone * zone_size, edit part, edit taken[zone])
    })

    owners[first..first + count * run].parallel_chunks(run, (offset, edit part) => {
      fill_run(runs, offset / run, taken, edit part)
    })

    for steps in runs {
      for at in steps.starts[late]..run {
        block = steps.first + steps.offsets[at]
        owners[block] = owners[steps.targets[at]]
        owners[steps.targets[at]] = u32(block)
      }
    }
  }
}

// The steps of the blocks from `first` on, sorted by their targets' zones, and otherwise in order.
type Run {
  first: Size = 0,
  starts: [Size; zones + 2] = [0; zones + 2],
  targets: List<u32>,
  offsets: List<u16>,
}

fn Run.new() -> Run {
  Run { targets: List.filled(run, 0), offsets: List.filled(run, 0) }
}

fn Run.draw(edit self, start: Rng, end: Size, zone_size: Size, round: Size) {
  var rng = start, rolls = [u32(0); run], marks: Marks = [[[0; lanes]; words_per_lane]; zones + 1]
  draws.roll_run(edit rng, u32(end), 1, edit rolls)
  mark_zones(rolls, u32(zone_size), u32(round), edit marks)
  @first = end - run

  // Clearing the lists takes them back from the other cores' caches all at once.
  @targets.fill(0)
  @offsets.fill(0)

  // The draws were made from the last block down.
  edit targets = @targets[..run]
  edit offsets = @offsets[..run]
  var size = 0
  for zone in 0..=late {
    for word in 0..run / 64 {
      (k, rows) = (lanes - 1 - word / words_per_lane, words_per_lane - 1 - word % words_per_lane)
      var bits = marks[zone][rows][k]
      while bits != 0 {
        bit = bits.trailing_zeros()
        targets[size] = rolls[(64 * rows + 63 - bit) * lanes + k]
        offsets[size] = u16(64 * word + bit)
        size += 1
        bits &= bits - 1
      }
    }

    @starts[zone + 1] = size
  }
}

const words_per_lane = draws_per_lane / 64

// For each zone, a bit for each roll whose target is there. A word's lowest bit is its last roll's.
type Marks = [[[u64; lanes]; words_per_lane]; zones + 1]

simd fn mark_zones(rolls: [u32; run], zone_size: u32, round: u32, edit marks: Marks) {
  for word in 0..words_per_lane {
    var below = [[u64(0); lanes]; zones]
    for row in 64 * word..64 * word + 64 {
      var target = [u64(0); lanes]
      for k in 0..lanes { target[k] = u64(rolls[row * lanes + k]) }
      for zone in 0..zones {
        end = if zone + 1 == zones { u64(round) } else { u64(zone + 1) * u64(zone_size) }
        for k in 0..lanes {
          below[zone][k] = (below[zone][k] <<% 1) | u64(target[k] < end)
        }
      }
    }

    var earlier = [u64(0); lanes]
    for zone in 0..zones {
      for k in 0..lanes { marks[zone][word][k] = below[zone][k] ^ earlier[k] }
      earlier = below[zone]
    }

    for k in 0..lanes { marks[late][word][k] = ~earlier[k] }
  }
}

// Makes the steps whose targets are in this zone, and lists what each took from its target.
fn swap_zone(runs: [Run], zone: Size, start: Size, edit owners: [u32], edit taken: List<u32>) {
  taken.grow_to(runs.sum(steps => steps.size(zone)), 0)
  var done = 0
  for steps in runs {
    targets = steps.targets[steps.starts[zone]..][..steps.size(zone)]
    offsets = steps.offsets[steps.starts[zone]..][..targets.size]
    edit out = taken[done..][..targets.size]
    first = u32(steps.first)
    for target in targets.first_items(lookahead) { owners.prefetch(target - start) }
    for at in 0..targets.size {
      if at + lookahead < targets.size { owners.prefetch(targets[at + lookahead] - start) }
      out[at] = replace(edit owners[targets[at] - start], first + u32(offsets[at]))
    }

    done += targets.size
  }
}

// Puts what one run's steps took into their own blocks.
fn fill_run(runs: [Run], number: Size, taken: [List<u32>], edit owners: [u32]) {
  steps = runs[number]
  for zone in 0..zones {
    offsets = steps.offsets[steps.starts[zone]..][..steps.size(zone)]
    pieces = taken[zone][runs[..number].sum(earlier => earlier.size(zone))..][..offsets.size]
    for at in 0..offsets.size { owners[offsets[at]] = pieces[at] }
  }
}

fn Run.size(self, zone: Size) -> Size { @starts[zone + 1] - @starts[zone] }
