import ./rigged

test "a small disk is shuffled as the library shuffles its links" (seed: u64, extra: u8) {
  rng = random.new(seed)
  expect shuffled_owners(rng, Int(extra) + 1) == shuffle_links(rng, Int(extra) + 1)
}

test "a disk that takes several runs is shuffled as the library does, in order or by zones" {
  blocks = each(run, run + 1, run + 2, 2 * run, 7 * run + 77)
  rng = random.new(blocks)
  expect shuffle_in_runs(rng, blocks, each(1, 9)) == shuffle_links(rng, blocks)
}

test "a rejected draw shifts all the later ones" {
  rng = rigged.with_draw(each(9, 3 * run + 9), 0)
  expect shuffled_owners(rng, 3 * run + 77) == shuffle_links(rng, 3 * run + 77)
}
