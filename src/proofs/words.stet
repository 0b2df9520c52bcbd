// Why a tile that's read in vector lanes has the codes of its words.
part of words

spec fn are_short_codes(codes: [u32], words: [List<u8>]) -> Bool {
  codes.size == words.size and every at, code in codes {
    is_code(code, words[at]) and number_in(words[at]) <= long_index
  }
}

spec fn are_counts(counts: [[Int; file_slots]; tables], codes: [u32]) -> Bool {
  every file in 0..file_slots {
    counts[0][file] + counts[1][file] + counts[2][file] + counts[3][file] == count_in(codes, file)
  }
}

// A tile's first `reach` bytes count as spaces.
spec fn is_gap(text: [u8], at: Int) -> Bool { at < reach or is_space_at(text, at) }

spec fn is_digit(byte: Int) -> Bool { 48 <= byte <= 57 }

spec fn is_letter(byte: Int) -> Bool { 65 <= byte <= 90 }

spec fn fits_name(text: [u8], at: Int) -> Bool {
  0 <= at < text.size
    and (is_gap(text, at)
      or if is_gap(text, at - 1) { is_letter(text[at]) } else { is_digit(text[at]) })
}

// Each word before `end` is a letter followed only by digits.
spec fn are_names(text: [u8], end: Int) -> Bool {
  every at in reach..end { fits_name(text, at) }
}

spec fn is_word_end(text: [u8], at: Int) -> Bool {
  is_space_at(text, at) and not is_gap(text, at - 1)
}

// The eight bytes before each space that ends a word, as far as `end`.
spec fn word_ends(text: [u8], end: Int) -> List<u64> {
  decreases end

  if end <= reach { return [] }
  at = end - 1
  word_ends(text, at) + if is_word_end(text, at) { [text.load_be64(at - reach)] } else { [] }
}

proof fn no_more_ends(text: [u8], start: Int, end: Int) {
  require start <= end, every at in start..end { not is_word_end(text, at) }
  claim word_ends(text, end) == word_ends(text, start)
  decreases end - start

  if start < end { no_more_ends(text, start, end - 1) }
}

spec fn fetched_by(bytes: [u8], mask: u64) -> List<u64> {
  require bytes.size == reach + 64
  decreases mask
  claim result.size == mask.count_ones()

  if mask == 0 { return [] }
  [bytes.load_be64(mask.trailing_zeros())] + fetched_by(bytes, mask & (mask -% 1))
}

spec fn is_fetching(all: [u64], out: [u64], done: Int, left: [u64]) -> Bool {
  found = min(done, all.size)
  0 <= found <= out.size and left == all[found..] and every at in 0..found { out[at] == all[at] }
}

proof fn mask_has_ends(text: [u8], start: Int, mask: u64, from: Int) {
  require reach <= start <= text.size - 64, 0 <= from <= 64
  require every k in 0..64 {
    has_bit(mask, k) == (k >= from and is_word_end(text, start + k))
  }

  spec bytes = text[start - reach..start + 64]
  claim word_ends(text, start + 64) == word_ends(text, start + from) + fetched_by(bytes, mask)

  decreases 64 - from

  if from == 64 {
    prove mask == 0
  } else if has_bit(mask, from) {
    prove mask.trailing_zeros() == from
    prove bytes.load_be64(from) == text.load_be64(start + from - reach)
    mask_has_ends(text, start, mask & (mask -% 1), from + 1)
  } else {
    mask_has_ends(text, start, mask, from + 1)
  }
}

// The word's lowest bytes are this many digits, and the next is a letter.
spec fn ends_with_name(word: u64, digits: Int) -> Bool {
  0 <= digits < 8
    and is_letter(byte_of(word, digits))
    and every k in 0..8 { k >= digits or is_digit(byte_of(word, k)) }
}

spec fn value_in(word: u64, digits: Int) -> Int {
  worth(word, digits, 0)
    + 10 * worth(word, digits, 1)
    + 100 * worth(word, digits, 2)
    + 1000 * worth(word, digits, 3)
    + 10_000 * worth(word, digits, 4)
    + 100_000 * worth(word, digits, 5)
    + 1_000_000 * worth(word, digits, 6)
}

spec fn worth(word: u64, digits: Int, place: Int) -> Int {
  if 0 <= place < min(digits, 8) { byte_of(word, place) & 15 } else { 0 }
}

spec fn nibble(bytes: u32, place: Int) -> Int {
  if 0 <= place < 4 { (bytes >> (8 * place)) & 15 } else { 0 }
}

spec fn four_digits(bytes: u32) -> Int {
  nibble(bytes, 0) + 10 * nibble(bytes, 1) + 100 * nibble(bytes, 2) + 1000 * nibble(bytes, 3)
}

proof fn halves_add_up(word: u64, digits: Int, low: u32, kept: u32) {
  require ends_with_name(word, digits), every k in 0..4 { nibble(low, k) == byte_of(word, k) & 15 }
  require every k in 0..4 {
    nibble(kept, k) == worth(word, digits, if digits < 4 { k } else { k + 4 })
  }

  claim value_in(word, digits)
    == if digits < 4 { four_digits(kept) } else { 10_000 * four_digits(kept) + four_digits(low) }
  claim value_in(word, digits) < 10_000_000

  prove every k in 0..8 { 0 <= worth(word, digits, k) <= 9 }
}

spec fn is_decoded(word: u64, code: u32) -> Bool {
  opaque

  (not every k in 0..8 { is_digit(byte_of(word, k)) }) and every digits in 0..8 {
    if ends_with_name(word, digits) {
      1 <= value_in(word, digits) < 10_000_000
        and code >> index_bits == byte_of(word, digits) - 65
        and code & long_index == value_in(word, digits) - 1
    }
  }
}

// Where the word that reaches as far as `end` begins.
spec fn word_start(text: [u8], end: Int) -> Int {
  decreases end
  claim result <= end and is_gap(text, result - 1)
  claim every at in result..end { not is_gap(text, at) }

  if is_gap(text, end - 1) { end } else { word_start(text, end - 1) }
}

proof fn fetched_bytes(text: [u8], end: Int) {
  require reach <= end <= text.size
  claim every k in 0..8 { byte_of(text.load_be64(end - reach), k) == text[end - 1 - k] }
}

proof fn digits_are_worth(number: [u8], word: u64) {
  require 1 <= number.size < 8
  require every k in 0..number.size {
    number[number.size - 1 - k] == byte_of(word, k) and is_digit(byte_of(word, k))
  }

  claim value_of_digits(number, 10) == value_in(word, number.size)
}

proof fn word_is_read(text: [u8], end: Int, code: u32) {
  require is_word_end(text, end),
    are_names(text, end),
    is_decoded(text.load_be64(end - reach), code)

  spec name = text[word_start(text, end)..end]
  claim name.word_list() == [name] and is_code(code, name) and number_in(name) <= long_index

  start = word_start(text, end)
  word = text.load_be64(end - reach)
  digits = end - start - 1
  fetched_bytes(text, end)
  prove fits_name(text, start) and is_letter(text[start])
  prove every at in start + 1..end { fits_name(text, at) and is_digit(text[at]) }
  prove digits < 8
  prove ends_with_name(word, digits)
  prove digits >= 1
  digits_are_worth(name[1..], word)
  prove number_in(name) == value_in(word, digits)
  prove name.word_start(0) == 0 and name.word_end(1) == name.size
}

proof fn tile_is_read(text: [u8], end: Int, codes: [u32]) {
  require reach <= end, is_space_at(text, reach), is_space_at(text, end), are_names(text, end)
  require codes.size == word_ends(text, end + 1).size
  require every at, code in codes { is_decoded(word_ends(text, end + 1)[at], code) }
  claim are_short_codes(codes, text[reach..end].word_list())
  decreases end

  if end > reach {
    start = word_start(text, end)
    before = start - 1
    prove before >= reach
      and text[reach..end] == text[reach..before] + text[before..start] + text[start..end]
    if start == end {
      tile_is_read(text, before, codes)
    } else {
      no_more_ends(text, start, end)
      tile_is_read(text, before, codes[..codes.size - 1])
      word_is_read(text, end, codes[codes.size - 1])
    }
  }
}
