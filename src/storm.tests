fn cuts(chance: Percent, seed: u64) -> List<Cut> {
  var storm = Storm(chance, random.new(seed)), found = List<Cut>()
  for _ in 0..1000 {
    if storm.next_cut() is some(cut) { found.push(cut) }
  }

  found
}

test "a storm strikes as often as its chance says" {
  expect cuts(0, 1).is_empty()
  expect 250 <= cuts(30, 1).size <= 350
  expect cuts(100, 1).size == 1000
}

test "a storm strikes every part of a move" {
  found = cuts(100, 1)
  expect found.has(:before_relink) and found.has(:after_relink)
  for bytes in 0..8 {
    expect found.any(cut => cut is :during_copy(copied, _) and copied == bytes)
  }
}

test "a storm follows from its seed" {
  expect cuts(30, 7) == cuts(30, 7) and cuts(30, 7) != cuts(30, 8)
}
