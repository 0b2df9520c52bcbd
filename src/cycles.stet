// What it means to follow a permutation, and the facts about its cycles that other proofs use.
// Nothing here is compiled.

// Each number from 0 up to the size is in the list once.
pub spec fn is_shuffle(next: [u32]) -> Bool {
  (every at in 0..next.size { next[at] < next.size }) and every a in 0..next.size {
    every b in 0..next.size {
      if a != b { next[a] != next[b] }
    }
  }
}

// Where you are after going this many times from a position to the number that's there.
pub spec fn follow(next: [u32], from: Int, steps: Int) -> Int {
  decreases steps

  if steps <= 0 { return from }
  at = follow(next, from, steps - 1)
  if 0 <= at < next.size { next[at] } else { at }
}

pub spec fn in_cycle(next: [u32], from: Int, to: Int) -> Bool {
  any steps in 0..next.size { follow(next, from, steps) == to }
}

pub proof fn steps_add_up(next: [u32], from: Int, first: Int, more: Int) {
  require first >= 0, more >= 0
  claim follow(next, follow(next, from, first), more) == follow(next, from, first + more)
}

pub proof fn stays_in_range(next: [u32], from: Int, steps: Int) {
  require is_shuffle(next), 0 <= from < next.size
  claim 0 <= follow(next, from, steps) < next.size
}

// A walk can't meet itself anywhere but at its start.
proof fn meets_at_start(next: [u32], from: Int, early: Int, late: Int) {
  require is_shuffle(next), 0 <= from < next.size, 0 <= early <= late
  require follow(next, from, early) == follow(next, from, late)
  claim follow(next, from, late - early) == from
  decreases early

  if early > 0 { meets_at_start(next, from, early - 1, late - 1) }
}

pub spec fn cycle_size(next: [u32], from: Int) -> Int { first_return(next, from, 1) }

// The first number of steps, from `least` on, that leads back to the start.
pub spec fn first_return(next: [u32], from: Int, least: Int) -> Int {
  decreases next.size + 1 - least
  claim least <= result
  claim result > next.size or follow(next, from, result) == from
  claim every steps in least..result { follow(next, from, steps) != from }

  if least > next.size or follow(next, from, least) == from { return least }
  first_return(next, from, least + 1)
}

pub proof fn comes_back(next: [u32], from: Int) {
  require is_shuffle(next), 0 <= from < next.size
  claim cycle_size(next, from) <= next.size

  if cycle_size(next, from) > next.size {
    // A walk that never came back would have more different places than there are.
    prove every late in 0..next.size + 1 {
      every early in 0..late { follow(next, from, early) != follow(next, from, late) }
    } by {
      // Meeting itself would have brought it back.
      if follow(next, from, early) == follow(next, from, late) {
        meets_at_start(next, from, early, late)
      }
    }

    pigeonhole_in_range(
      range_list(0, next.size + 1),
      steps => follow(next, from, steps),
      0,
      next.size,
    )
  }
}

// One lap has all that any number of steps can reach.
pub proof fn lap_has(next: [u32], from: Int, steps: Int) {
  require is_shuffle(next), 0 <= from < next.size, steps >= 0
  claim any fewer in 0..cycle_size(next, from) {
    follow(next, from, fewer) == follow(next, from, steps)
  }

  claim in_cycle(next, from, follow(next, from, steps))
  decreases steps

  comes_back(next, from)
  lap = cycle_size(next, from)
  if steps >= lap {
    steps_add_up(next, from, lap, steps - lap)
    lap_has(next, from, steps - lap)
  }
}

pub proof fn lap_is_cycle(next: [u32], from: Int) {
  require is_shuffle(next), 0 <= from < next.size
  claim every other in 0..next.size {
    in_cycle(next, from, other)
      == any steps in 0..cycle_size(next, from) { follow(next, from, steps) == other }
  }

  comes_back(next, from)
  prove every steps in 0..next.size {
    any fewer in 0..cycle_size(next, from) {
      follow(next, from, fewer) == follow(next, from, steps)
    }
  } by {
    lap_has(next, from, steps)
  }
}

// Two members of a cycle have the same cycle.
pub proof fn cycles_agree(next: [u32], a: Int, b: Int) {
  require is_shuffle(next), 0 <= a < next.size, in_cycle(next, a, b)
  claim 0 <= b < next.size and in_cycle(next, b, a)
  claim every other in 0..next.size { in_cycle(next, a, other) == in_cycle(next, b, other) }

  goes_both_ways(next, a, b)
  prove every other in 0..next.size { in_cycle(next, a, other) == in_cycle(next, b, other) } by {
    if in_cycle(next, a, other) { goes_on(next, b, a, other) }
  }
}

proof fn goes_both_ways(next: [u32], a: Int, b: Int) {
  require is_shuffle(next), 0 <= a < next.size, in_cycle(next, a, b)
  claim 0 <= b < next.size and in_cycle(next, b, a)

  comes_back(next, a)
  lap = cycle_size(next, a)
  prove every steps in 0..next.size {
    if follow(next, a, steps) == b { 0 <= b < next.size and in_cycle(next, b, a) }
  } by {
    lap_has(next, a, steps)
    prove every fewer in 0..lap {
      if follow(next, a, fewer) == b { in_cycle(next, b, a) }
    } by {
      steps_add_up(next, a, fewer, lap - fewer)
    }
  }
}

proof fn goes_on(next: [u32], a: Int, b: Int, c: Int) {
  require is_shuffle(next), 0 <= a < next.size, in_cycle(next, a, b), in_cycle(next, b, c)
  claim in_cycle(next, a, c)

  prove every first in 0..next.size {
    if follow(next, a, first) == b { in_cycle(next, a, c) }
  } by {
    prove every more in 0..next.size {
      if follow(next, b, more) == c { in_cycle(next, a, c) }
    } by {
      steps_add_up(next, a, first, more)
      lap_has(next, a, first + more)
    }
  }
}
