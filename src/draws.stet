// Makes the same draws as a `random.Rng`, out of order, so that cores and vector lanes can share
// them.
//
// That generator is xoshiro256**, whose step is a linear map on 256 bits. So n steps are the
// polynomial x^n of that map, which can be reduced to 256 terms, and applied in 256 steps.
import random { Rng }

pub const lanes = 8
pub const draws_per_lane = 2048

// A run is the draws that the lanes make together. Each lane makes the next eighth of them.
pub const run = lanes * draws_per_lane

type State = [u64; 4]

// A bit for each term below x^256.
type Polynomial = [u64; 4]

// The step's characteristic polynomial, without its x^256.
const modulus: Polynomial = [
  0x9d11_6f2b_b0f0_f001, 0x0280_002b_cefd_1a5e, 0x04b4_edcf_2625_9f85, 0x0003_c03c_3f3e_cb19,
]

const doublings: List<Polynomial> = powers_of_two(56)
const lane_jumps: List<Polynomial> = List.filled_by(lanes, k => power(k * draws_per_lane))

// The generator as it would be after this many draws.
pub fn skipped(rng: Rng, count: Size) -> Rng {
  var state = state_of(rng)
  for bit in 0..u64(count).bit_width() {
    if (count >> bit) & 1 == 1 { state = jumped(state, doublings[bit]) }
  }

  rng_of(state)
}

// `below` rejects a draw about once in 2^64 / bound, and then every later draw shifts by one.
pub type Rejected {}

// Makes a run of calls of `below`, with a bound that falls by `fall` after each. Lane k's results
// are at k, k + 8 and so on.
pub simd fn roll_run(edit rng: Rng, bound: u32, fall: u32, edit rolls: [u32]) {
  require rolls.size == run, Int(fall) * run < bound

  var all = Lanes(rng), bounds = [u32(0); lanes], least = [u64(1); lanes]
  for k in 0..lanes { bounds[k] = bound - fall * u32(k * draws_per_lane) }
  for step in 0..draws_per_lane {
    var row = [u32(0); lanes]
    for k in 0..lanes {
      scaled = all.scaled_draw(k, bounds[k])
      all.step(k)
      row[k] = u32(scaled >> 32)
      least[k] = min(least[k], scaled & 0xffff_ffff)
    }

    for k in 0..lanes { bounds[k] -= fall }
    for k in 0..lanes { rolls[step * lanes + k] = row[k] }
  }

  after = all.last_rng()
  if least.has(0) {
    for at in 0..run { _ = rng.below(bound - Int(fall) * at) }
    if state_of(rng) != state_of(after) { fail Rejected {} }
  }

  rng = after
}

pub type Lanes { a: [u64; lanes], b: [u64; lanes], c: [u64; lanes], d: [u64; lanes] }

// Returns lanes for the generator's next run.
pub inline fn Lanes.new(rng: Rng) -> Lanes {
  var state = state_of(rng)
  var a = [u64(0); lanes], b = [u64(0); lanes], c = [u64(0); lanes], d = [u64(0); lanes]
  for word in 0..4 {
    var terms = [u64(0); lanes]
    for k in 0..lanes { terms[k] = lane_jumps[k][word] }
    for _ in 0..64 {
      (first, second, third, fourth) = (state[0], state[1], state[2], state[3])
      for k in 0..lanes {
        mask = 0 -% (terms[k] & 1)
        a[k] ^= first & mask
        b[k] ^= second & mask
        c[k] ^= third & mask
        d[k] ^= fourth & mask
        terms[k] >>= 1
      }

      state = stepped(state)
    }
  }

  Lanes { a, b, c, d }
}

// The next draw of one lane, times a bound of 32 bits, over 2^32. Its high half is what
// `below(bound)` returns, unless that rejects the draw, which it can only do if the low half is 0.
pub inline fn Lanes.scaled_draw(self, k: Size, bound: u32) -> u64 {
  require k < lanes

  draw = (@b[k] *% 5).rotate_left(7) *% 9
  factor = u64(bound)
  (draw >> 32) * factor + (((draw & 0xffff_ffff) * factor) >> 32)
}

// Moves one lane on to its next draw.
pub inline fn Lanes.step(edit self, k: Size) {
  require k < lanes

  [a, b, c, d] = stepped([@a[k], @b[k], @c[k], @d[k]])
  (@a[k], @b[k], @c[k], @d[k]) = (a, b, c, d)
}

// The generator that's where the last lane is.
pub inline fn Lanes.last_rng(self) -> Rng {
  rng_of([@a[lanes - 1], @b[lanes - 1], @c[lanes - 1], @d[lanes - 1]])
}

inline fn stepped(state: State) -> State {
  c = state[2] ^ state[0]
  d = state[3] ^ state[1]
  [state[0] ^ d, state[1] ^ c, c ^ (state[1] <<% 17), d.rotate_left(45)]
}

fn jumped(start: State, jump: Polynomial) -> State {
  var state = start, sum: State = [0; 4]
  for terms in jump {
    for bit in 0..64 {
      mask = 0 -% ((terms >> bit) & 1)
      for word in 0..4 { sum[word] ^= state[word] & mask }
      state = stepped(state)
    }
  }

  sum
}

fn state_of(rng: Rng) -> State {
  (a, b, c, d) = rng.stand_in()
  [a, b, c, d]
}

fn rng_of(state: State) -> Rng {
  Rng.from_stand_in((state[0], state[1], state[2], state[3])) else panic("no step leads to zero")
}

// x^1, x^2, x^4 and so on.
fn powers_of_two(count: Size) -> List<Polynomial> {
  var powers: List<Polynomial> = [power(1)]
  for bit in 1..count { powers.push(product(powers[bit - 1], powers[bit - 1])) }
  powers
}

fn power(exponent: Size) -> Polynomial {
  var result: Polynomial = [1, 0, 0, 0]
  for _ in 0..exponent { result = times_x(result) }
  result
}

fn product(left: Polynomial, right: Polynomial) -> Polynomial {
  var sum: Polynomial = [0; 4], shifted = left
  for term in 0..256 {
    if (right[term / 64] >> (term % 64)) & 1 == 1 {
      for word in 0..4 { sum[word] ^= shifted[word] }
    }

    shifted = times_x(shifted)
  }

  sum
}

fn times_x(terms: Polynomial) -> Polynomial {
  var result: Polynomial = [0; 4], carry: u64 = 0
  for word in 0..4 {
    result[word] = (terms[word] <<% 1) | carry
    carry = terms[word] >> 63
  }

  for word in 0..4 { result[word] ^= modulus[word] * carry }
  result
}
