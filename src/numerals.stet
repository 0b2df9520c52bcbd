// Writes numbers in decimal, many at a time, in vector lanes.

// How many numbers are written together. A batch fits the fastest cache, and is a whole number of
// vectors and of a disk's lines.
pub const batch = 384

const lanes = 16

// The largest number that fits eight digits.
pub const max_short = 99_999_999

pub type DigitCount = u32 where it <= 8

// Each number's digits, with the first in the lowest byte, and how many there are. Storing all
// eight bytes and then stepping past the digits takes no branch.
pub data Numerals { digits: [u64; batch] = [0; batch], sizes: [DigitCount; batch] = [0; batch] }

type Short = u32 where it <= max_short

spec fn byte_at(bytes: u64, k: Int) -> Int {
  if 0 <= k < 8 { (bytes >> (8 * k)) & 0xff } else { 0 }
}

// The first `size` bytes are the number's last digits, in order.
spec fn has_digits(bytes: u64, size: Int, number: Int) -> Bool {
  every k in 0..8 {
    if k < size <= 8 { byte_at(bytes, k) == 48 + number / powers[size - 1 - k] % 10 }
  }
}

// They're all its digits, with no zero in front.
spec fn is_numeral(bytes: u64, size: Int, number: Int) -> Bool {
  1 <= size <= 8 and powers[size - 1] <= number < powers[size] and has_digits(bytes, size, number)
}

const powers = [1, 10, 100, 1000, 10_000, 100_000, 1_000_000, 10_000_000, 100_000_000]

// Writes each number plus one, since people count from 1.
pub simd fn Numerals.set(edit self, indexes: [u32]) {
  require indexes.size == batch
  claim every at in 0..batch { is_numeral(@digits[at], @sizes[at], indexes[at] + 1) }

  // A `require` would test these one at a time.
  var largest: u32 = 0
  for at in 0..batch {
    invariant every k in 0..at { indexes[k] <= largest }  // This spares the lanes a guard.

    largest = max(largest, indexes[at])
  }

  if largest >= max_short { panic("a number has too many digits") }

  for row in 0..batch / lanes {
    invariant every at in 0..row * lanes { is_numeral(@digits[at], @sizes[at], indexes[at] + 1) }

    var numbers: [Short; lanes] = [0; lanes], sizes: [DigitCount; lanes] = [0; lanes]
    var digits = [u64(0); lanes]
    for k in 0..lanes { numbers[k] = indexes[row * lanes + k] + 1 }
    for k in 0..lanes { sizes[k] = digit_count(numbers[k]) }
    for k in 0..lanes { digits[k] = last_digits(numbers[k], sizes[k]) }
    for k in 0..lanes { @digits[row * lanes + k] = digits[k] }
    for k in 0..lanes { @sizes[row * lanes + k] = sizes[k] }
  }
}

inline fn digit_count(number: u32) -> u32 {
  claim if 1 <= number <= max_short {
    1 <= result <= 8 and powers[result - 1] <= number < powers[result]
  }

  var count: u32 = 1
  for power in [10, 100, 1000, 10_000, 100_000, 1_000_000, 10_000_000] {
    count += u32(number >= u32(power))
  }

  count
}

inline fn last_digits(number: Short, size: DigitCount) -> u64 {
  require size >= 1
  claim has_digits(result, size, number) by { cases size }

  eight_digits(number) >> Int(64 - 8 * size)
}

inline fn eight_digits(number: Short) -> u64 {
  claim has_digits(result, 8, number)

  as_text(four_digits(number / 10_000), four_digits(number % 10_000))
}

// Each half has the value of a digit in each byte.
inline fn as_text(first: u32, second: u32) -> u64 {
  claim every k in 0..4 {
    (if byte_at(first, k) < 10 { byte_at(result, k) == 48 + byte_at(first, k) })
      and if byte_at(second, k) < 10 { byte_at(result, k + 4) == 48 + byte_at(second, k) }
  }

  u64(first) | (u64(second) << 32) | 0x3030_3030_3030_3030
}

type FourDigits = u32 where it < 10_000

// Divides by 100, and then divides both halves by 10 at once, each time by multiplying.
inline fn four_digits(number: FourDigits) -> u32 {
  claim every k in 0..4 { byte_at(result, k) == number / powers[3 - k] % 10 }

  hundreds = number * 5243 / (1 << 19)
  pairs = hundreds + (number - hundreds * 100) * 0x1_0000
  tens = ((pairs * 103) >> 10) & 0x000f_000f
  tens | ((pairs - tens * 10) << 8)
}
