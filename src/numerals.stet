// Writes numbers in decimal, many at a time, in vector lanes.

// How many numbers are written together. A batch fits the fastest cache, and is a whole number of
// vectors and of a disk's lines.
pub const batch = 384

pub const lanes = 16

// The largest number that fits eight digits.
pub const max_short = 99_999_999

// Each number's digits, with the first in the lowest byte, and how many there are. Storing all
// eight bytes and then stepping past the digits takes no branch.
pub data Numerals { digits: [u64; batch] = [0; batch], sizes: [u32; batch] = [0; batch] }

// Writes each number plus one, since people count from 1. The sums must be at most `max_short`.
pub simd fn Numerals.set(edit self, indexes: [u32]) {
  require indexes.size == batch

  for row in 0..batch / lanes {
    var numbers = [u32(0); lanes], sizes = [u32(0); lanes], digits = [u64(0); lanes]
    for k in 0..lanes { numbers[k] = indexes[row * lanes + k] +% 1 }
    for k in 0..lanes { sizes[k] = digit_count(numbers[k]) }
    for k in 0..lanes {
      digits[k] = eight_digits(numbers[k]) >> Int((64 - 8 * sizes[k]) & 63)
    }

    for k in 0..lanes { @digits[row * lanes + k] = digits[k] }
    for k in 0..lanes { @sizes[row * lanes + k] = sizes[k] }
  }
}

// The mask changes no size, and shows that a store after the digits is in range.
pub inline fn Numerals.size(self, at: Size) -> Size {
  require at < batch

  Int(@sizes[at] & 15)
}

inline fn digit_count(number: u32) -> u32 {
  var count: u32 = 1
  for power in [10, 100, 1000, 10_000, 100_000, 1_000_000, 10_000_000] {
    count += u32(number >= u32(power))
  }

  count
}

inline fn eight_digits(number: u32) -> u64 {
  high = number / 10_000
  low = number -% high *% 10_000
  u64(four_digits(high)) | (u64(four_digits(low)) << 32) | 0x3030_3030_3030_3030
}

// Divides by 100, and then divides both halves by 10 at once, each time by multiplying.
inline fn four_digits(number: u32) -> u32 {
  hundreds = (number *% 5243) >> 19
  pairs = hundreds | ((number -% hundreds *% 100) <<% 16)
  tens = ((pairs *% 103) >> 10) & 0x000f_000f
  tens | ((pairs -% tens *% 10) <<% 8)
}
