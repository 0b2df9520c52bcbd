// Reads the words of a disk's text, without yet asking whether they make sense together.
import masks
import ./files { max_files }

// A word is kept in 32 bits: its file, and below that its number less one.
pub const index_bits = 27

// The free block counts as the file after the last.
pub const free_file = max_files

// This index stands for any that doesn't fit, whose number is kept in `long_numbers`.
pub const long_index: u32 = (1 << index_bits) - 1

// `counts` has the number of words for each file. Reading stops at a bad word.
pub data Words {
  codes: List<u32> = [],
  long_numbers: List<Int> = [],
  counts: [Size; 32] = [0; 32],
  has_bad_word: Bool = false,
}

pub fn Words.append(edit self, later: Words) {
  if @has_bad_word { return }
  @codes.extend(later.codes)
  @long_numbers.extend(later.long_numbers)
  for file in 0..=free_file { @counts[file] += later.counts[file] }
  @has_bad_word = later.has_bad_word
}

// Takes any text, a word at a time.
pub fn Words.add_plainly(edit self, text: [u8]) {
  for word in text.words() {
    if @has_bad_word { return }
    if word == "." {
      @push(free_file, 0)
    } else if word[0] is 'A'..='Z' and word[1..].parse_digits(10) is some(number) and number >= 1 {
      if number > long_index { @long_numbers.push(number) }
      @push(word[0] - 'A', u32(min(number - 1, long_index)))
    } else {
      @has_bad_word = true
    }
  }
}

fn Words.push(edit self, file: Size, index: u32) {
  @codes.push((u32(file) << index_bits) | index)
  @counts[file] += 1
}

// Text is read a tile at a time, in vector lanes, if all its words are a letter and up to 7 digits.
const tile = 4096
const lanes = 16

// A word is fetched by the eight bytes that end with it.
const reach = 8

// The words that end in a block of 64 bytes are fetched without a branch, up to this many.
const usual_words = 10

// There's room for a tile of the shortest words, and for a block's stores after them.
const room = tile / 2 + 32

// The counts are spread over several tables, so that one increment seldom waits for another.
const tables = 4

type Scratch {
  fetched: [u64; room] = [0; room],
  codes: [u32; room] = [0; room],
  counts: [[Int; 32]; tables] = [[0; 32]; tables],
}

pub fn Words.of(text: [u8]) -> Words {
  var words = Words {}, scratch = Scratch {}
  words.codes.reserve(text.size / 6)

  // Everything before `done` has been read, and a space or the end of the text is there.
  var done = space_from(text, reach)
  words.add_plainly(text[..done])
  while not words.has_bad_word and done < text.size {
    size = min(tile, (text.size - done).round_down(64))
    if size > 0
        and fetch(text[done - reach..done + size], edit scratch.fetched) is some((count, read))
        and decode(scratch.fetched, count, edit scratch.codes) {
      words.codes.extend(scratch.codes[..count])
      count_files(scratch.codes[..count], edit scratch.counts)
      done += read
    } else {
      end = space_from(text, done + tile)
      words.add_plainly(text[done..end])
      done = end
    }
  }

  for counts in scratch.counts {
    for file in 0..max_files { words.counts[file] += counts[file] }
  }

  words
}

fn space_from(text: [u8], start: Size) -> Size {
  var at = min(start, text.size)
  while at < text.size and not is_space(text[at]) { at += 1 }
  at
}

// The spaces that `words` splits at.
pub inline fn is_space(byte: u8) -> Bool {
  (byte == ' ') | (byte == '\n') | (byte == '\r') | (byte == '\t') | (byte == '\x0c')
}

// After its first `reach` bytes, `text` has whole blocks that begin with a space. Fetches the words
// as far as its last space, and returns how many there are and how far that is. Returns none unless
// there are some, and each is a letter followed only by digits.
simd fn fetch(text: [u8], edit fetched: [u64; room]) -> (Size, Size)? {
  require reach + 64 <= text.size <= reach + tile

  var count = 0, odd: u64 = 0, spaces = u64.max_value()
  blocks = (text.size - reach) / 64
  for block in 0..blocks {
    bytes = text[64 * block..][..reach + 64]
    var row = [u8(0); 64]
    for k in 0..64 { row[k] = bytes[reach + k] }
    was_space = spaces >> 63
    spaces = masks.bitmask_x64(k => is_space(row[k]))
    letters = masks.bitmask_x64(k => row[k] -% 'A' < 26)
    digits = masks.bitmask_x64(k => row[k] -% '0' < 10)
    after_space = (spaces <<% 1) | was_space
    odd |= ~(spaces | (after_space & letters) | (~after_space & digits))

    var ends = spaces & ~after_space
    edit out = fetched[count..][..32]
    count += ends.count_ones()
    for at in 0..usual_words {
      out[at] = bytes.load_be64(ends.trailing_zeros())
      ends &= ends -% 1
    }

    var at = usual_words
    while ends != 0 {
      out[at] = bytes.load_be64(ends.trailing_zeros())
      ends &= ends - 1
      at += 1
    }
  }

  if odd != 0 or spaces == 0 or count == 0 { return none }

  // Fill the last row with a word that's no worse than the others.
  for k in 0..lanes { fetched[count + k] = fetched[0] }
  (count, 64 * blocks - 1 - spaces.leading_zeros())
}

// A fetched word has its last digit in its lowest byte, and its other digits and its letter above
// that. Returns false if any number is 0, or any letter is out of reach.
simd fn decode(fetched: [u64; room], count: Size, edit codes: [u32; room]) -> Bool {
  require count <= tile / 2

  var least = [u32(1); lanes]
  for row in 0..(count + lanes - 1) / lanes {
    var low = [u32(0); lanes], high = [u32(0); lanes], code = [u32(0); lanes]
    for k in 0..lanes { low[k] = u32.wrap(fetched[row * lanes + k]) }
    for k in 0..lanes { high[k] = u32(fetched[row * lanes + k] >> 32) }
    for k in 0..lanes {
      is_short = letter_bit(low[k]) != 0
      start = if is_short { low[k] } else { high[k] }
      bit = letter_bit(start)
      leading = value_of(start & (bit -% 1))
      number = if is_short { leading } else { leading * 10_000 + value_of(low[k]) }

      // The product gathers the letter's byte at the top. A code wraps only for a word that fails.
      letter = ((start & ((bit <<% 5) -% bit)) *% 0x0101_0101) >> 24
      least[k] = min(least[k], min(number, bit))
      code[k] = ((letter -% 1) <<% index_bits) | (number -% 1)
    }

    for k in 0..lanes { codes[row * lanes + k] = code[k] }
  }

  not least.has(0)
}

// The lowest bit of the lowest byte that's a letter, or 0 if they're all digits.
inline fn letter_bit(bytes: u32) -> u32 {
  letters = (bytes >> 6) & 0x0101_0101
  letters & (0 -% letters)
}

inline fn value_of(bytes: u32) -> u32 {
  digits = bytes & 0x0f0f_0f0f
  pairs = (digits + (digits >> 8) * 10) & 0x00ff_00ff
  (pairs & 0xffff) + (pairs >> 16) * 100
}

fn count_files(codes: [u32], edit counts: [[Int; 32]; tables]) {
  for row in 0..codes.size / lanes {
    for k in 0..lanes {
      counts[k % tables][codes[row * lanes + k] >> index_bits] += 1
    }
  }

  for code in codes.last_items(codes.size % lanes) { counts[0][code >> index_bits] += 1 }
}
