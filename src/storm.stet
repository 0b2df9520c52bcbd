// The weather: which moves lightning strikes, and how far each has got when it does.
import random
import ./disk { Cut }

pub type Percent = Int where 0 <= it <= 100

// `chance` is how often a move is struck.
pub type Storm { pub readonly chance: Percent, pub readonly rng: random.Rng }

pub fn Storm.new(chance: Percent, take rng: random.Rng) -> Storm { Storm { chance, rng } }

// Returns where the power fails in the next move, or none if it holds. The copy is the slow part of
// a move, so most strikes land there.
pub fn Storm.next_cut(edit self) -> Cut? {
  if @rng.below(100) >= @chance { return none }
  match @rng.below(10) {
    0 => :after_relink
    1 => :before_relink
    else => :during_copy(@rng.below(8), @rng.next())
  }
}
