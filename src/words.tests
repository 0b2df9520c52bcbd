import random

fn is_read_as_plain(text: [u8]) -> Bool {
  var plain = Words {}
  plain.add_plainly(text)
  fast = Words.of(text)
  (fast.codes, fast.long_numbers, fast.counts, fast.has_bad_word)
    == (plain.codes, plain.long_numbers, plain.counts, plain.has_bad_word)
}

test "names of every length are read in lanes as they are one at a time" (seed: u64) {
  var rng = random.new(seed), text = ""
  longest = 1 + rng.below(9)
  for _ in 0..1500 {
    text.add("{Char(u8(rng.below(26)) + 'A')}{1 + rng.below(10.pow(1 + rng.below(longest)) - 1)} ")
  }

  expect is_read_as_plain(text)
}

test "no byte, at any place in a word or a block, is read differently in lanes" {
  for byte in 0..256 {
    expect is_space(u8(byte)) == ([u8(byte)][..].words().count() == 0)
    for at in [75, 76, 77, 78, 79, 80] {
      var text = "Q10 B207 Z3 ".repeat(20).into_bytes()
      text[at] = u8(byte)
      expect is_read_as_plain(text)
    }
  }
}

test "the shortest words, good or bad, don't overfill a tile" {
  expect is_read_as_plain(each("A1 ", "A ", ". ", " ").repeat(tile))
}
