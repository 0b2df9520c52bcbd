// What the reader's codes say about the words that they stand for.
part of reader

proof fn same_counts(codes: [u32], words: [List<u8>], file: Int) {
  require codes.size == words.size, every at, code in codes { is_code(code, words[at]) }
  claim count_in(codes, file) == size_of(words, file)

  if codes.size > 0 {
    same_counts(codes[..codes.size - 1], words[..words.size - 1], file)
  }
}

proof fn all_are_short(words: [List<u8>]) {
  require long_numbers_in(words).size == 0
  claim every at in 0..words.size { number_in(words[at]) <= long_index }
}
