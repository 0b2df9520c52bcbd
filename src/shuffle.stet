// Shuffles a disk into just the layout that `Rng.shuffle` gives its links.
//
// That swaps each link, from the last down, with a random earlier one: its target. Making the same
// swaps in the opposite order gives the inverse, which is the piece in each block. Step i then
// takes what its target holds into block i, and leaves i there.
import random { Rng }
import ./draws { Rejected, draws_per_lane, lanes, run }
import ./layout { BlockCount, Layout }
import ./zones

// How many steps ahead a target is fetched from memory.
const lookahead = 64

// One core is the fastest for this many runs, while most of the targets are in its own cache.
const runs_on_one_core = 64

// A u32 for each huge page.
const page_stride = 1 << 19

pub fn shuffled_owners(rng: Rng, blocks: BlockCount) -> List<u32> {
  shuffle_in_runs(rng, blocks, runs_on_one_core) catch Rejected {} { shuffle_links(rng, blocks) }
}

// The plain way, for when a rejected draw has shifted all the later ones.
fn shuffle_links(start: Rng, blocks: BlockCount) -> List<u32> {
  var rng = start, links = List.filled_by(blocks, block => u32(block))
  rng.shuffle(edit links)
  (Layout.of(links) else panic("a shuffle keeps every block")).owners()
}

fn shuffle_in_runs(rng: Rng, blocks: BlockCount, max_runs_in_order: Size) -> List<u32> {
  var owners = List.filled(blocks, u32(0))

  // Have the cores share the cost of getting the memory.
  owners.parallel_chunks(page_stride, (_, edit page) => { page[page.size - 1] = 1 })

  first = blocks - (blocks - 1) / run * run
  make_first_steps(draws.skipped(rng, blocks - first), edit owners[..first])
  if first == blocks { return owners }

  // While one core makes the steps, another draws their targets.
  runs = min((blocks - first) / run, max_runs_in_order)
  var buffers = List.filled(4, List.filled(run, u32(0)))
  _ = buffers.pipeline(
    runs,
    (number, edit targets) => {
      end = first + (number + 1) * run
      draw_targets(draws.skipped(rng, blocks - end), end, edit targets)
      true
    },
    (number, edit targets) => make_steps(edit owners, first + number * run, targets),
  )

  zones.make_steps(rng, edit owners, first + runs * run)
  owners
}

// Lists the targets of a run of blocks, whose draws are made from the last block down.
fn draw_targets(start: Rng, end: Size, edit targets: [u32]) {
  require targets.size == run

  var rng = start, rolls = [u32(0); run]
  draws.roll_run(edit rng, u32(end), 1, edit rolls)
  for row in 0..draws_per_lane {
    for k in 0..lanes {
      targets[run - 1 - k * draws_per_lane - row] = rolls[row * lanes + k]
    }
  }
}

fn make_steps(edit owners: [u32], first: Size, targets: [u32]) {
  require targets.size == run, first + run <= owners.size

  for at in 0..run - lookahead {
    owners.prefetch(targets[at + lookahead])
    step(edit owners, first + at, targets[at])
  }

  for at in run - lookahead..run { step(edit owners, first + at, targets[at]) }
}

fn make_first_steps(start: Rng, edit owners: [u32]) {
  // Each block holds its own target until its step.
  var rng = start
  for block in reverse 1..owners.size { owners[block] = u32(rng.below(block + 1)) }
  owners[0] = 0
  for block in 1..owners.size { step(edit owners, block, owners[block]) }
}

inline fn step(edit owners: [u32], block: Size, target: Size) {
  owners[block] = owners[target]
  owners[target] = u32(block)
}
