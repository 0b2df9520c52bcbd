// What the reader's codes say about the words that they stand for.
part of reader

proof fn same_counts(codes: [u32], words: [List<u8>], file: Int) {
  require codes.size == words.size, every at, code in codes { is_code(code, words[at]) }
  claim count_in(codes, file) == size_of(words, file)

  if codes.size > 0 {
    same_counts(codes[..codes.size - 1], words[..words.size - 1], file)
  }
}

proof fn next_long_number(words: [List<u8>], at: Int) {
  require 0 <= at < words.size

  spec earlier = long_numbers_in(words[..at]).size
  spec is_long = number_in(words[at]) > long_index
  claim long_numbers_in(words[..at + 1]).size == earlier + Int(is_long)
  claim if is_long { long_numbers_in(words).get(earlier) == number_in(words[at]) }

  prove words[..at + 1] == words[..at] + [words[at]] and words == words[..at + 1] + words[at + 1..]
  long_numbers_join(words[..at], [words[at]])
  long_numbers_join(words[..at + 1], words[at + 1..])
}

proof fn long_numbers_join(first: [List<u8>], second: [List<u8>]) {
  claim long_numbers_in(first + second) == long_numbers_in(first) + long_numbers_in(second)
}

proof fn all_are_short(words: [List<u8>]) {
  require long_numbers_in(words).size == 0
  claim every at in 0..words.size { number_in(words[at]) <= long_index }

  prove every at in 0..words.size { number_in(words[at]) <= long_index } by {
    next_long_number(words, at)
  }
}
