// What a storm will do to the solver's next moves. That doesn't depend on the disk, since the
// solver just tries each move until it's made.
import arrays
import random { Rng }
import ./disk { Cut }
import ./draws { Lanes, draws_per_lane, lanes, run }
import ./storm { Percent, Storm }

// There's an event for each line of the transcript. `finishes` marks the last one for its move.
pub table Event | is_move: Bool | finishes: Bool {
  moved         | true          | true
  spoiled       | false         | false
  before_relink | false         | false
  moved_in_time | true          | false
  after_relink  | false         | true
}

// Each of the first `size` codes is an event's position in that table. They end with a whole
// attempt.
pub data Forecast { codes: List<u8> = [], size: Size = 0, moves: Size = 0 }

pub fn Forecast.events(self) -> [u8] { @codes[..@size] }

// The most events in a forecast, however bad the storm is.
pub const max_events = run + 1

// With fewer moves than this to go, it isn't worth starting the lanes.
const min_moves_for_lanes = 1000

// Takes the storm's next attempts, which make at most this many moves.
pub fn Forecast.draw(edit self, edit storm: Storm, max_moves: Size) {
  if max_moves >= min_moves_for_lanes {
    var outcomes: Outcomes = [[0; lanes]; words_per_lane]
    if draw_outcomes(storm.rng, storm.chance, edit outcomes) is some(after) {
      @codes.grow_to(max_events + 8, 0)
      (size, moves, unused) = list_events(outcomes, edit @codes)
      if moves <= max_moves {
        (@size, @moves, storm) = (size, moves, Storm(storm.chance, stepped(after, unused)))
        return
      }
    }
  }

  @draw_plainly(edit storm, max_moves)
}

fn Forecast.draw_plainly(edit self, edit storm: Storm, max_moves: Size) {
  @codes.clear()
  @moves = 0
  while @moves < max_moves and @codes.size + 2 <= max_events {
    for event in attempts[outcome_of(storm.next_cut())].events {
      @codes.push(u8(Int(event)))
      @moves += Int(event.is_move)
    }
  }

  @size = @codes.size
}

// What each outcome of an attempt adds, and how many draws `Storm.next_cut` takes for it.
data Attempt { events: List<Event>, draws: Size }

const attempts: List<Attempt> = [
  Attempt { events: [:moved], draws: 1 },
  Attempt { events: [:moved_in_time, :after_relink], draws: 2 },
  Attempt { events: [:before_relink], draws: 2 },
  Attempt { events: [:spoiled], draws: 4 },
]

table outcome_of(cut: Cut?) -> Size {
  none                     => 0
  some(:after_relink)      => 1
  some(:before_relink)     => 2
  some(:during_copy(_, _)) => 3
}

// Where an attempt starts depends on all the earlier ones. So the lanes work out the outcome of an
// attempt that starts at each draw, in two bits, and one pass then picks the real ones.
const outcomes_per_word = 32
const words_per_lane = draws_per_lane / outcomes_per_word

type Outcomes = [[u64; lanes]; words_per_lane]

// Returns the generator after the run, or none if a draw may be one that `below` rejects.
simd fn draw_outcomes(rng: Rng, chance: Percent, edit outcomes: Outcomes) -> Rng? {
  // A draw's roll below 10 is the tens of its roll below 100, and is only rejected if that may be.
  var all = Lanes(rng), roll = [u64(0); lanes]
  for k in 0..lanes { roll[k] = all.scaled_draw(k, 100) }
  var low = [u64(1); lanes]
  for k in 0..lanes { low[k] = roll[k] & 0xffff_ffff }
  struck = u64(chance) << 32
  for word in 0..words_per_lane {
    var bits = [u64(0); lanes]
    for _ in 0..outcomes_per_word {
      for k in 0..lanes {
        all.step(k)
        next = all.scaled_draw(k, 100)
        cut: u64 = if next < 10 << 32 {
          1 << 62
        } else if next < 20 << 32 {
          2 << 62
        } else {
          3 << 62
        }

        bits[k] = (bits[k] >> 2) | (if roll[k] < struck { cut } else { 0 })
        low[k] = min(low[k], next & 0xffff_ffff)
        roll[k] = next
      }
    }

    outcomes[word] = bits
  }

  if low.has(0) { none } else { all.last_rng() }
}

// Returns the number of events and of moves, and how many draws past the run the last attempt took.
fn list_events(outcomes: Outcomes, edit codes: [u8]) -> (Size, Size, Size) {
  var size = 0, moves = 0, skip = 0
  for k in 0..lanes {
    for word in 0..words_per_lane {
      edit out = codes[size..]
      var end = 0
      for byte in outcomes[word][k].le_bytes() {
        step = steps[byte][skip & 3]
        out.store_le64(end, step.codes)
        end += step.size
        moves += step.moves
        skip = Int(next_skips[byte] >> ((8 * skip) & 31)) & 3
      }

      size += end
    }
  }

  (size, moves, skip)
}

// What four draws add, given their outcomes and how many of them an earlier attempt has taken.
data Step { codes: u64 = 0, size: u8 = 0, moves: u8 = 0, skip: u8 = 0 }

const steps: [[Step; 4]; 256] = all_steps()

// Each step's `skip` again, in a byte, so that finding it needn't wait for the one before.
const next_skips: [u32; 256] = arrays.map(steps, four => {
  [four[0].skip, four[1].skip, four[2].skip, four[3].skip].load_le32(0)
})

fn all_steps() -> [[Step; 4]; 256] {
  var table = [[Step {}; 4]; 256]
  for byte in 0..256 {
    for skip in 0..4 {
      edit step = table[byte][skip]
      var at = skip
      while at < 4 {
        attempt = attempts[(byte >> (2 * at)) & 3]
        for event in attempt.events {
          step.codes |= u64(Int(event)) << (8 * step.size)
          step.size += 1
          step.moves += u8(event.is_move)
        }

        at += attempt.draws
      }

      step.skip = u8(at - 4)
    }
  }

  table
}

fn stepped(start: Rng, count: Size) -> Rng {
  var rng = start
  for _ in 0..count { _ = rng.next() }
  rng
}
