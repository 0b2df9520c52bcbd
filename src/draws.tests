import ./rigged

test "skipping draws is the same as making them" (seed: u64, count: u16) {
  var rng = random.new(seed)
  for _ in 0..count { _ = rng.next() }
  expect skipped(random.new(seed), count).stand_in() == rng.stand_in()
}

test "long skips add up" (seed: u64, first: u32, second: u32) {
  rng = random.new(seed)
  expect skipped(skipped(rng, first), second).stand_in()
    == skipped(rng, Int(first) + second).stand_in()
}

fn rolls_as_usual(start: Rng, bound: u32, fall: u32) -> Bool {
  var plain = start, fast = start, rolls = List.filled(run, u32(0))
  roll_run(edit fast, bound, fall, edit rolls)
  for at in 0..run {
    roll = rolls[at % draws_per_lane * lanes + at / draws_per_lane]
    if roll != plain.below(bound - Int(fall) * at) { return false }
  }

  fast.stand_in() == plain.stand_in()
}

test "a run rolls what `below` would" (seed: u64, bound: u32, falls: Bool) {
  fall = u32(falls)
  expect rolls_as_usual(random.new(seed), max(bound, fall * run + 1), fall)
}

test "a run fails only if `below` would reject one of its draws" {
  at = each(0, draws_per_lane - 1, draws_per_lane, run - 1)
  expect rolls_as_usual(rigged.with_draw(at, 0), 26, 0) fails Rejected {}
  expect rolls_as_usual(rigged.with_draw(at, 1), 26, 0)
}
