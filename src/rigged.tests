// Generators that make a draw too rare to find by trying seeds.
import random { Rng }

// Returns a generator that makes this draw after `position` others.
pub fn with_draw(position: Size, draw: u64) -> Rng {
  // A draw is (b * 5).rotate_left(7) * 9, and these factors undo the products.
  var b = (draw *% 0x8e38_e38e_38e3_8e39).rotate_right(7) *% 0xcccc_cccc_cccc_cccd
  var rng = random.new(position), a = rng.next(), c = rng.next(), d = rng.next()
  for _ in 0..position {
    mixed = d.rotate_right(45)
    a ^= mixed
    shifted = b ^ c
    earlier = shifted ^ (shifted <<% 17) ^ (shifted <<% 34) ^ (shifted <<% 51)
    (b, c, d) = (earlier, b ^ earlier ^ a, mixed ^ earlier)
  }

  Rng.from_stand_in((a, b, c, d)) else panic("not a generator")
}

test "the draw comes where it was asked for" (position: u8, draw: u64) {
  var rng = with_draw(position, draw)
  for _ in 0..position { _ = rng.next() }
  expect rng.next() == draw
}
