import ./rigged

fn counts_as_usual(start: Rng, rolls: Size, sides: Size) -> Bool {
  var plain = start, fast = start, counts: List<Size> = List.filled(sides, 0)
  for _ in 0..rolls { counts[plain.below(sides)] += 1 }
  tally(edit fast, rolls, sides) == counts and fast.stand_in() == plain.stand_in()
}

test "the counts are those of rolling in order" {
  expect counts_as_usual(random.new(1), each(0, 9, share - 1, share, 2 * share + 9), each(1, 26))
}

test "a rejected draw shifts all the later ones" {
  expect counts_as_usual(rigged.with_draw(each(5, share + 5), 0), 2 * share + 9, 26)
}
