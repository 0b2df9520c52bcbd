// What a storm will do to the solver's next moves. That doesn't depend on the disk, since the
// solver just tries each move until it's made.
import random { Rng }
import ./disk { Cut }
import ./draws { Lanes, draws_per_lane, lanes, run }
import ./storm { Percent, Storm }

// How an attempt ends, and how many draws `Storm.next_cut` takes to decide that.
pub table Outcome | has_moved: Bool | draws: Size {
  calm            | true            | 1
  spoiled         | false           | 4
  before_relink   | false           | 2
  after_relink    | true            | 2
}

// The number of the move that's struck, times 4, plus the position of the outcome.
pub type Strike = u32

pub fn strike(move: Size, outcome: Outcome) -> Strike { u32(4 * move + Int(outcome)) }

pub inline fn move_of(strike: Strike) -> Size { strike >> 2 }

pub inline fn outcome_number(strike: Strike) -> Size { strike & 3 }

// A strike after the relink comes after its own move too.
pub inline fn moves_before(strike: Strike) -> Size { (Int(strike) + 1) >> 2 }

// Some whole moves, and their strikes in order, which are the first `size` in the buffer.
pub type Forecast { buffer: List<Strike> = [], size: Size = 0, pub readonly moves: Size = 0 }

pub fn Forecast.new() -> Forecast { Forecast {} }

pub fn Forecast.strikes(self) -> [Strike] { @buffer[..@size] }

// How each attempt ends, in order, as far as the last strike.
pub fn Forecast.outcomes(self) -> List<Outcome> {
  last = @strikes().last() else return []
  var outcomes = List.filled(move_of(last) + @size, Outcome.calm), retries = 0
  for strike in @strikes() {
    outcome = Outcome.all[outcome_number(strike)]
    outcomes[move_of(strike) + retries] = outcome
    retries += Int(not outcome.has_moved)
  }

  outcomes.truncate(moves_before(last) + retries)
  outcomes
}

// With fewer moves than this to go, it isn't worth starting the lanes.
const min_moves_for_lanes = 1000

// Takes the storm's next moves: at least one, and about as many as a run of draws makes.
pub fn Forecast.draw(edit self, edit storm: Storm, max_moves: Size) {
  require max_moves >= 1
  claim 1 <= @moves <= max_moves

  if storm.chance == 0 {
    // No draw can strike, now or later, so they're only passed over.
    (@size, @moves) = (0, min(max_moves, run))
    storm = Storm(0, draws.skipped(storm.rng, @moves))
  } else if max_moves < min_moves_for_lanes or not @draw_in_lanes(edit storm, max_moves) {
    (@size, @moves) = (0, 0)
    while @moves < max_moves and @moves + @size < run / 2 { @finish_move(edit storm) }
  } else if @strikes().last() is some(last) and move_of(last) == @moves {
    @finish_move(edit storm)
  }
}

// Returns false, and leaves the storm as it was, unless the run ends short of the last move.
fn Forecast.draw_in_lanes(edit self, edit storm: Storm, max_moves: Size) -> Bool {
  var outcomes: Outcomes = [[0; lanes]; words_per_lane]
  var rng = draw_outcomes(storm.rng, storm.chance, edit outcomes) else return false
  @buffer.grow_to(run / 2 + word_room, 0)
  (size, moves, overrun) = list_strikes(outcomes, edit @buffer)
  if not (1 <= moves < max_moves) { return false }
  for _ in 0..overrun { _ = rng.next() }
  (@size, @moves, storm) = (size, moves, Storm(storm.chance, rng))
  true
}

fn Forecast.finish_move(edit self, edit storm: Storm) {
  loop {
    outcome = outcome_of(storm.next_cut())
    if outcome != :calm {
      @buffer.truncate(@size)
      @buffer.push(strike(@moves, outcome))
      @size += 1
    }

    if outcome.has_moved { break }
  }

  @moves += 1
}

pub table outcome_of(cut: Cut?) -> Outcome {
  none                     => :calm
  some(:during_copy(_, _)) => :spoiled
  some(:before_relink)     => :before_relink
  some(:after_relink)      => :after_relink
}

// Where an attempt starts depends on all the earlier ones. So the lanes work out the outcome of an
// attempt that starts at each draw, in two bits, and one pass then picks the real ones.
const outcomes_per_word = 32
const words_per_lane = draws_per_lane / outcomes_per_word

type Outcomes = [[u64; lanes]; words_per_lane]

// Returns the generator after the run, or none if a draw may be one that `below` rejects.
simd fn draw_outcomes(rng: Rng, chance: Percent, edit outcomes: Outcomes) -> Rng? {
  // A draw's roll below 10 is the tens of its roll below 100, and is only rejected if that may be.
  var all = Lanes(rng), roll = [u64(0); lanes], least = [u64(0); lanes], bits = [u64(0); lanes]
  for k in 0..lanes { roll[k] = all.scaled_draw(k, 100) }
  for k in 0..lanes { least[k] = roll[k] & 0xffff_ffff }
  struck = u64(chance) << 32
  for draw in 0..draws_per_lane {
    for k in 0..lanes {
      all.step(k)
      next = all.scaled_draw(k, 100)
      cut = if next < 10 << 32 {
        top_bits(:after_relink)
      } else if next < 20 << 32 {
        top_bits(:before_relink)
      } else {
        top_bits(:spoiled)
      }

      bits[k] = (bits[k] >> 2) | (if roll[k] < struck { cut } else { top_bits(:calm) })
      least[k] = min(least[k], next & 0xffff_ffff)
      roll[k] = next
    }

    for k in 0..lanes { outcomes[draw / outcomes_per_word][k] = bits[k] }
  }

  if least.has(0) { none } else { all.last_rng() }
}

inline fn top_bits(outcome: Outcome) -> u64 { u64(Int(outcome)) << 62 }

// Room for what one word of outcomes stores.
const word_room = 32

// Returns the number of strikes and of moves, and how many draws past the run the last attempt
// took.
fn list_strikes(outcomes: Outcomes, edit strikes: [Strike]) -> (Size, Size, Size) {
  var size = 0, base = 0, skip = 0
  for k in 0..lanes {
    for word in 0..words_per_lane {
      edit out = strikes[size..][..word_room]
      var bits = outcomes[word][k], count = 0
      for _ in 0..8 {
        step = steps[bits & 0xff][skip]
        out[count] = Strike(base + step.strikes[0])
        out[count + 1] = Strike(base + step.strikes[1])
        count += step.count
        base += step.advance
        skip = step.skip
        bits >>= 8
      }

      size += count
    }
  }

  (size, move_of(Strike(base)), skip)
}

type Advance = u32 where it <= 16
type UpToTwo = u8 where it <= 2
type UpToThree = u8 where it <= 3

// What four draws add, given their outcomes and how many of them an earlier attempt has taken.
// Later strikes are greater by `advance`.
data Step {
  strikes: [u8; 2] = [0; 2],
  count: UpToTwo = 0,
  skip: UpToThree = 0,
  advance: Advance = 0,
}

const steps: [[Step; 4]; 256] = all_steps()

fn all_steps() -> [[Step; 4]; 256] {
  var table = [[Step {}; 4]; 256]
  for skip in 0..4 {
    for byte in 0..256 {
      edit step = table[byte][skip]
      var at = skip, moves = 0
      while at < 4 {
        outcome = Outcome.all[(byte >> (2 * at)) & 3]
        if outcome != :calm {
          step.strikes[step.count] = u8(strike(moves, outcome))
          step.count += 1
        }

        moves += Int(outcome.has_moved)
        at += outcome.draws
      }

      (step.skip, step.advance) = (u8(at - 4), strike(moves, :calm))
    }
  }

  table
}
