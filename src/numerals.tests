fn is_right_from(first: u32, step: u32) -> Bool {
  var numerals = Numerals {}
  indexes = List.filled_by(batch, at => min(first + step * u32(at), max_short - 1))
  numerals.set(indexes)
  for at, index in indexes {
    if numerals.digits[at].le_bytes()[..numerals.sizes[at]] != "{index + 1}".bytes { return false }
  }

  true
}

test "every group of four digits is written as usual, in both halves" {
  for first in 0..10_000 by batch {
    expect is_right_from(u32(first), 1) and is_right_from(u32(first) * 10_000, 10_000)
  }
}

test "numbers on both sides of each power of ten are written as usual" {
  expect is_right_from(u32(10.pow(each(1..=8)) - 5), 1)
}
