import ./rigged

// Checks two forecasts in a row against the storm's own cuts, and that each leaves it the same.
fn check_forecasts(rng: Rng, chance: Percent, max_moves: Size) {
  var fast = Storm(chance, rng), plain = Storm(chance, rng), forecast = Forecast()
  for _ in 0..2 {
    forecast.draw(edit fast, max_moves)
    var expected = List<Strike>(), outcomes = List<Outcome>(), moves = 0
    while moves < forecast.moves {
      cut = plain.next_cut()
      outcomes.push(outcome_of(cut))
      if cut is not none { expected.push(strike(moves, outcome_of(cut))) }
      if cut is none or cut == :after_relink { moves += 1 }
    }

    while outcomes.last() == :calm { _ = outcomes.pop() }
    expect forecast.strikes() == expected and forecast.outcomes() == outcomes
    expect 1 <= forecast.moves <= min(max_moves, run + 1)
    expect fast.rng.stand_in() == plain.rng.stand_in()
  }
}

test "a forecast is what the storm then does" (seed: u64, chance: Percent, few_moves: u16?) {
  check_forecasts(random.new(seed), chance, if few_moves is some(few) { Int(few) + 1 } else { run })
}

test "a forecast is right in a calm and in the worst storm" {
  check_forecasts(random.new(1), each(0, 100), each(1, min_moves_for_lanes, run))
}

test "a forecast is right wherever a draw is rejected" {
  position = each(0, 1, draws_per_lane, draws_per_lane + 1, run - 1, run, run + 1)
  check_forecasts(rigged.with_draw(position, each(0, 1 << 63)), each(30, 100), run)
}

test "a forecast is right for draws on both sides of each threshold" {
  draw = u64(i128(u64.max_value()) * each(10, 20, 30) / 100 + each(-1, 0, 1, 2))
  check_forecasts(rigged.with_draw(each(0, 1), draw), each(30, 100), run)
}
