// Reads the words of a disk's text, without yet asking whether they make sense together.
part proofs/words

import masks
import ./word_codes {
  code_of, count_in, file_of, file_slots, index_bits, is_code, long_index, long_numbers_in,
}
import ./wording { file_in, free_file, is_space_at, number_in, words_join }

// `counts` has the number of words for each file. Reading stops at a bad word. `source` is the
// words that it was given.
pub data Words {
  codes: List<u32> = [],
  long_numbers: List<Int> = [],
  counts: [Size; file_slots] = [0; file_slots],
  has_bad_word: Bool = false,
  source: ProofOnly<List<List<u8>>> = proof_only([]),
}

pub spec fn Words.is_right(self) -> Bool { @are(@source) }

// It has read these words, as far as the first that makes no sense.
pub spec fn Words.are(self, words: [List<u8>]) -> Bool {
  @codes.size <= words.size
    and (every at, code in @codes { is_code(code, words[at]) })
    and @long_numbers == long_numbers_in(words[..@codes.size])
    and (every file in 0..file_slots { @counts[file] == count_in(@codes, file) })
    and if @has_bad_word {
      @codes.size < words.size and number_in(words[@codes.size]) == 0
    } else {
      @codes.size == words.size
    }
}

pub fn Words.append(edit self, later: Words) {
  proved require @is_right() and later.is_right()
  claim @is_right() and @source == old @source + later.source

  spec first = @source
  spec second = later.source
  @source = proof_only(first + second)
  if @has_bad_word { return }

  prove (first + second)[..@codes.size + later.codes.size] == first + second[..later.codes.size]
  @codes.extend(later.codes)
  @long_numbers.extend(later.long_numbers)
  for file in 0..file_slots { @counts[file] += later.counts[file] }
  @has_bad_word = later.has_bad_word
}

// Takes any text, a word at a time.
pub fn Words.add_plainly(edit self, text: [u8]) {
  proved require @is_right()
  claim @is_right() and @source == old @source + text.word_list()

  spec earlier = @source
  spec all = earlier + text.word_list()
  @source = proof_only(all)
  if @has_bad_word {
    prove all[..@codes.size] == earlier[..@codes.size]
    return
  }

  prove all[..earlier.size] == earlier
  for word in text.words() {
    invariant not @has_bad_word and @codes.size <= all.size and @are(all[..@codes.size])
    invariant _rest.remaining() == all[@codes.size..]

    spec at = @codes.size
    prove all[at] == word and all[..at + 1] == all[..at] + [all[at]]
    if word == "." {
      @push(free_file, 0)
    } else if word[0] is 'A'..='Z' and word[1..].parse_digits(10) is some(number) and number >= 1 {
      if number > long_index { @long_numbers.push(number) }
      @push(word[0] - 'A', u32(min(number - 1, long_index)))
    } else {
      @has_bad_word = true
      return
    }
  }
}

fn Words.push(edit self, file: Size, index: u32) {
  @codes.push(code_of(file, index))
  @counts[file] += 1
}

// Text is read a tile at a time, in vector lanes, if all its words are a letter and up to 7 digits.
const tile = 4096
const lanes = 16

// A word is fetched by the eight bytes that end with it.
const reach = 8

// A space follows each word, so no more than this many can end in a block of 64 bytes.
const most_words = 64 / 2

// This many of a block's words are fetched without a branch. Only speed depends on that guess.
const usual_words = 10

// There's room for a tile of the shortest words, and for a block's stores after them.
const room = tile / 2 + most_words

// The counts are spread over several tables, so that one increment seldom waits for another.
const tables = 4

type Scratch { fetched: [u64; room] = [0; room], codes: [u32; room] = [0; room] }

// On a large disk, a word and its space seldom take fewer bytes than this. It's only a guess at how
// much room to reserve, and a list that runs out of room grows.
const guessed_word_size = 6

pub fn guess_word_count(text_size: Size) -> Size { text_size / guessed_word_size }

pub fn Words.of(text: [u8]) -> Words {
  claim result.is_right() and result.source == text.word_list()

  var words = Words {}, scratch = Scratch {}
  words.codes.reserve(guess_word_count(text.size))

  // Everything before `done` has been read, and a space or the end of the text is there.
  var done = space_from(text, reach)
  words.add_plainly(text[..done])
  while not words.has_bad_word and done < text.size {
    invariant min(reach, text.size) <= done <= text.size
      and (done == text.size or is_space_at(text, done))
    invariant words.is_right() and words.source == text[..done].word_list()

    spec start = done
    size = min(tile, (text.size - done).round_down(64))
    if size > 0
        and read_tile(text[done - reach..done + size], edit scratch) is some((count, read)) {
      words.add_codes(scratch.codes[..count], proof_only(text[done..done + read].word_list()))
      done += read
    } else {
      end = space_from(text, done + tile)
      words.add_plainly(text[done..end])
      done = end
    }

    prove text[..done] == text[..start] + text[start..done]
  }

  // This reads nothing, since it's at the end of the text or has met a bad word.
  words.add_plainly(text[done..])
  prove text == text[..done] + text[done..]
  words
}

fn space_from(text: [u8], start: Size) -> Size {
  claim min(start, text.size) <= result <= text.size
    and (result == text.size or is_space_at(text, result))

  var at = min(start, text.size)
  while at < text.size and not is_space(text[at]) { at += 1 }
  at
}

// Takes a tile as `fetch` does, and leaves its words' codes in the scratch.
inline fn read_tile(text: [u8], edit scratch: Scratch) -> (Size, Size)? {
  require reach + 64 <= text.size <= reach + tile
  proved require is_space_at(text, reach)
  claim if result is some((count, read)) {
    is_space_at(text, reach + read)
      and count <= room
      and are_short_codes(scratch.codes[..count], text[reach..reach + read].word_list())
  }

  (count, read) = try fetch(text, edit scratch.fetched)
  if not decode(scratch.fetched, count, edit scratch.codes) { return none }
  proof tile_is_read(text, reach + read, scratch.codes[..count])
  (count, read)
}

fn Words.add_codes(edit self, codes: [u32], words: ProofOnly<List<List<u8>>>) {
  proved require @is_right() and not @has_bad_word and are_short_codes(codes, words)
  claim @is_right() and @source == old @source + words

  prove (@source + words)[..@codes.size + codes.size] == @source[..@codes.size] + words
  @source = proof_only(@source + words)
  @codes.extend(codes)
  counts = count_files(codes)
  for file in 0..file_slots { @counts[file] += counts[file] }
}

// The spaces that `words` splits at.
pub inline fn is_space(byte: u8) -> Bool {
  (byte == ' ') | (byte == '\n') | (byte == '\r') | (byte == '\t') | (byte == '\x0c')
}

// After its first `reach` bytes, `text` has whole blocks that begin with a space. Fetches the words
// as far as its last space, and returns how many there are and how far that is. Returns none unless
// there are some, and each is a letter followed only by digits.
simd fn fetch(text: [u8], edit fetched: [u64; room]) -> (Size, Size)? {
  require reach + 64 <= text.size <= reach + tile
  proved require is_space_at(text, reach)
  claim if result is some((count, read)) {
    is_space_at(text, reach + read)
      and are_names(text, reach + read + 1)
      and count <= room
      and fetched[..count] == word_ends(text, reach + read + 1)
  }

  var count = 0, odd: u64 = 0, spaces = u64.max_value()
  blocks = (text.size - reach) / 64
  for block in 0..blocks {
    invariant 0 <= count <= room and fetched[..count] == word_ends(text, reach + 64 * block)
    invariant if odd == 0 { are_names(text, reach + 64 * block) }
    invariant every k in 0..64 {
      has_bit(spaces, k) == is_gap(text, reach + 64 * block - 64 + k)
    }

    spec start = reach + 64 * block
    bytes = text[64 * block..][..reach + 64]
    var row = [u8(0); 64]
    for k in 0..64 { row[k] = bytes[reach + k] }
    was_space = spaces >> 63
    spaces = masks.bitmask_x64(k => is_space(row[k]))
    letters = masks.bitmask_x64(k => row[k] -% 'A' < 26)
    digits = masks.bitmask_x64(k => row[k] -% '0' < 10)
    after_space = (spaces <<% 1) | was_space
    prove every k in 0..64 { has_bit(spaces, k) == is_gap(text, start + k) }
    fitting = spaces | (after_space & letters) | (~after_space & digits)
    prove every k in 0..64 { has_bit(fitting, k) == fits_name(text, start + k) }
    odd |= ~fitting

    ends = spaces & ~after_space
    proof mask_has_ends(text, start, ends, 0)
    fetch_ends(bytes, ends, edit fetched[count..][..most_words])
    count += ends.count_ones()
  }

  if odd != 0 or spaces == 0 or count == 0 { return none }

  // Fill the last row with a word that's no worse than the others.
  for k in 0..lanes { fetched[count + k] = fetched[0] }

  read = 64 * blocks - 1 - spaces.leading_zeros()
  prove has_bit(spaces, 63 - spaces.leading_zeros())

  proof no_more_ends(text, reach + read + 1, reach + 64 * blocks)
  (count, read)
}

// Fetches the eight bytes at each of the mask's positions, and may write over what follows those.
inline fn fetch_ends(bytes: [u8], mask: u64, edit out: [u64]) {
  require bytes.size == reach + 64, out.size == most_words
  claim mask.count_ones() <= most_words and out[..mask.count_ones()] == fetched_by(bytes, mask)

  spec all = fetched_by(bytes, mask)
  var ends = mask
  for at in 0..usual_words {
    invariant is_fetching(all, out, at, fetched_by(bytes, ends))

    out[at] = bytes.load_be64(ends.trailing_zeros())
    ends &= ends -% 1
  }

  var at = usual_words
  while ends != 0 {
    invariant 0 <= at <= most_words and is_fetching(all, out, at, fetched_by(bytes, ends))

    out[at] = bytes.load_be64(ends.trailing_zeros())
    ends &= ends - 1
    at += 1
  }
}

// A fetched word has its last digit in its lowest byte, and its other digits and its letter above
// that. Returns false if any number is 0, or any letter is out of reach.
simd fn decode(fetched: [u64; room], count: Size, edit codes: [u32; room]) -> Bool {
  require count <= tile / 2
  claim if result {
    every at in 0..count { is_decoded(fetched[at], codes[at]) }
  }

  var least = [u32(1); lanes]
  for row in 0..(count + lanes - 1) / lanes {
    invariant if every k in 0..lanes { least[k] != 0 } {
      every at in 0..row * lanes { is_decoded(fetched[at], codes[at]) }
    }

    spec earlier = least
    var low = [u32(0); lanes], high = [u32(0); lanes], code = [u32(0); lanes]
    for k in 0..lanes { low[k] = u32.wrap(fetched[row * lanes + k]) }
    for k in 0..lanes { high[k] = u32(fetched[row * lanes + k] >> 32) }
    for k in 0..lanes {
      invariant every j in 0..lanes { least[j] <= earlier[j] }

      (word_code, check) = decode_word(low[k], high[k], proof_only(fetched[row * lanes + k]))
      least[k] = min(least[k], check)
      code[k] = word_code
    }

    for k in 0..lanes { codes[row * lanes + k] = code[k] }
  }

  not least.has(0)
}

// Returns the word's code, and a number that's 0 if it has none.
inline fn decode_word(low: u32, high: u32, word: ProofOnly<u64>) -> (u32, u32) {
  proved require low == u32.wrap(word) and high == word >> 32
  claim result.1 == 0 or is_decoded(word, result.0)

  is_short = letter_bit(low) != 0
  start = if is_short { low } else { high }
  bit = letter_bit(start)
  leading = value_of(start & (bit -% 1))
  number = if is_short { leading } else { leading * 10_000 + value_of(low) }

  // The product gathers the letter's byte at the top. A code wraps only for a word that fails.
  letter = ((start & ((bit <<% 5) -% bit)) *% 0x0101_0101) >> 24
  code = ((letter -% 1) <<% index_bits) | (number -% 1)
  spec kept = start & (bit -% 1)
  prove bit == 0 or not every k in 0..8 { is_digit(byte_of(word, k)) }
  prove every digits in 0..8 {
    if ends_with_name(word, digits) { is_short == (digits < 4) and bit == 1 << (8 * (digits % 4)) }
  }

  prove every digits in 0..8 {
    if ends_with_name(word, digits) { letter == byte_of(word, digits) - 64 }
  }

  prove every digits in 0..8 {
    if ends_with_name(word, digits) {
      every k in 0..4 {
        nibble(kept, k) == worth(word, digits, if digits < 4 { k } else { k + 4 })
      }
    }
  }

  prove every digits in 0..8 {
    if ends_with_name(word, digits) { number == value_in(word, digits) and number < 10_000_000 }
  } by {
    halves_add_up(word, digits, low, kept)
  }

  prove if 1 <= letter <= 26 and 1 <= number < 10_000_000 {
    code >> index_bits == letter - 1 and code & long_index == number - 1
  }

  (code, min(number, bit))
}

// The lowest bit of the lowest byte that's a letter, or 0 if they're all digits.
inline fn letter_bit(bytes: u32) -> u32 {
  letters = (bytes >> 6) & 0x0101_0101
  letters & (0 -% letters)
}

inline fn value_of(bytes: u32) -> u32 {
  claim result == four_digits(bytes)

  digits = bytes & 0x0f0f_0f0f
  pairs = (digits + (digits >> 8) * 10) & 0x00ff_00ff
  (pairs & 0xffff) + (pairs >> 16) * 100
}

fn count_files(codes: [u32]) -> [Size; file_slots] {
  claim every file in 0..file_slots { result[file] == count_in(codes, file) }

  var counts = [[0; file_slots]; tables], totals: [Size; file_slots] = [0; file_slots]
  for row in 0..codes.size / lanes {
    for k in 0..lanes {
      invariant are_counts(counts, codes[..row * lanes + k])

      counts[k % tables][file_of(codes[row * lanes + k])] += 1
    }
  }

  for at in codes.size.round_down(lanes)..codes.size {
    invariant are_counts(counts, codes[..at])

    counts[0][file_of(codes[at])] += 1
  }

  for file in 0..file_slots {
    totals[file] = counts[0][file] + counts[1][file] + counts[2][file] + counts[3][file]
  }

  totals
}
