// How a word of a disk's text is kept in 32 bits: its file, and below that its index, which is its
// number less one.
import ./wording { file_in, number_in, size_of }

pub const index_bits = 27

// A table of files has an entry for each value of the bits above the index, so that any code can
// look one up with no guard. The 26 files and the free block have to fit in that.
pub const file_slots = 1 << (32 - index_bits)

// This index stands for any that doesn't fit. Such a word's number is *long*, and is kept beside
// the codes, in a list that has just the long numbers in order.
pub const long_index: u32 = (1 << index_bits) - 1

pub inline fn code_of(file: Size, index: u32) -> u32 { (u32(file) << index_bits) | index }

pub inline fn file_of(code: u32) -> Size { code >> index_bits }

pub inline fn index_of(code: u32) -> u32 { code & long_index }

pub inline fn is_long(code: u32) -> Bool { index_of(code) == long_index }

// `earlier_longs` is how many of the words before this one have a long number.
pub inline fn number_of(code: u32, long_numbers: [Int], earlier_longs: Size) -> Int {
  if is_long(code) { long_numbers[earlier_longs] } else { Int(index_of(code)) + 1 }
}

// The claims say what a code means by these, which call none of the code above.
pub spec fn is_code(code: u32, word: [u8]) -> Bool {
  number_in(word) >= 1
    and code >> index_bits == file_in(word)
    and code & long_index == min(number_in(word) - 1, long_index)
}

pub spec fn long_numbers_in(words: [List<u8>]) -> List<Int> {
  words.flat_map(word => if number_in(word) > long_index { [number_in(word)] } else { [] })
}

pub spec fn count_in(codes: [u32], file: Int) -> Int {
  codes.count(code => code >> index_bits == file)
}

pub proof fn same_counts(codes: [u32], words: [List<u8>], file: Int) {
  require codes.size == words.size, every at, code in codes { is_code(code, words[at]) }
  claim count_in(codes, file) == size_of(words, file)

  if codes.size > 0 {
    same_counts(codes[..codes.size - 1], words[..words.size - 1], file)
  }
}

pub proof fn all_are_short(words: [List<u8>]) {
  require long_numbers_in(words).size == 0
  claim every at in 0..words.size { number_in(words[at]) <= long_index }
}
