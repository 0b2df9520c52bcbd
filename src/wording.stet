// What a disk's text means, from README.md's description of it. Nothing here is compiled.
import ./cycles { is_shuffle }
import ./files { max_files }
import ./layout { max_blocks }
import ./puzzle { Puzzle }

// The free block counts as the file after the last.
pub const free_file = max_files

// The position of a word's letter in the alphabet.
pub spec fn file_in(word: [u8]) -> Int {
  claim 0 <= result <= free_file

  if word.size > 0 and 'A' <= word[0] <= 'Z' { word[0] - 65 } else { free_file }
}

// The number after a word's letter. That's 1 for a dot, and 0 for a word that makes no sense.
pub spec fn number_in(word: [u8]) -> Int {
  claim 0 <= result <= Int.max_value()

  if file_in(word) == free_file { return Int(word == ".") }
  word[1..].parse_digits(10) else 0
}

pub spec fn names(word: [u8], file: Int, number: Int) -> Bool {
  file_in(word) == file and number_in(word) == number
}

pub spec fn dots_in(words: [List<u8>]) -> Int { words.count(word => word == ".") }

// It begins with the byte-order mark of UTF-8, or either of UTF-16's.
pub spec fn has_mark(text: [u8]) -> Bool {
  text.starts_with([0xef, 0xbb, 0xbf])
    or text.starts_with([0xff, 0xfe])
    or text.starts_with([0xfe, 0xff])
}

pub spec fn size_of(words: [List<u8>], file: Int) -> Int {
  words.count(word => file_in(word) == file)
}

// The number of pieces in the files before this one.
pub spec fn start_of(words: [List<u8>], file: Int) -> Int {
  words.count(word => file_in(word) < file)
}

// The block that a word's piece belongs in.
pub spec fn home_of(words: [List<u8>], word: [u8]) -> Int {
  start_of(words, file_in(word)) + number_in(word) - 1
}

// There's one dot, each file's numbers run from 1 to its size, and no piece is named twice.
pub spec fn makes_sense(words: [List<u8>]) -> Bool {
  words.size <= max_blocks
    and size_of(words, free_file) == 1
    and are_numbered(words)
    and every b in 0..words.size {
      every a in 0..b {
        file_in(words[a]) != file_in(words[b]) or number_in(words[a]) != number_in(words[b])
      }
    }
}

pub spec fn are_numbered(words: [List<u8>]) -> Bool {
  every word in words { is_numbered(words, word) }
}

pub spec fn is_numbered(words: [List<u8>], word: [u8]) -> Bool {
  1 <= number_in(word) <= size_of(words, file_in(word))
}

// Each block has the piece that its word names, and each file has the pieces with its letter.
pub spec fn describe(words: [List<u8>], puzzle: Puzzle) -> Bool {
  have_homes(words, puzzle.owners)
    and every file in 0..max_files + 1 { puzzle.files.start(file) == start_of(words, file) }
}

pub spec fn have_homes(words: [List<u8>], owners: [u32]) -> Bool {
  owners.size == words.size and every block, word in words { owners[block] == home_of(words, word) }
}

pub spec fn is_space_at(text: [u8], at: Int) -> Bool {
  0 <= at < text.size and text[at] is ' ' | '\n' | '\r' | '\t' | '\x0c'
}

// A text can be cut at either end, or beside any space, without changing its words.
pub proof fn words_join(first: [u8], second: [u8]) {
  require first.size == 0
    or second.size == 0
    or is_space_at(first, first.size - 1)
    or is_space_at(second, 0)
  claim (first + second).word_list() == first.word_list() + second.word_list()
  decreases first.size

  start = first.word_start(0)
  if start < first.size and second.size > 0 {
    end = first.word_end(start + 1)
    words_join(first[end..], second)
  }
}

pub spec fn has_no_space(text: [u8]) -> Bool {
  every at in 0..text.size { not is_space_at(text, at) }
}

// However the text goes on, it won't make sense.
pub spec fn is_hopeless(text: [u8]) -> Bool {
  every rest: List<u8> { not makes_sense((text + rest).word_list()) }
}

pub spec fn is_bad_start(word: [u8]) -> Bool {
  any at in 1..word.size { file_in(word) == free_file or word[at] is not '0'..='9' }
}

pub proof fn first_word_is_bad(start: [u8], rest: [u8]) {
  require has_no_space(start), is_bad_start(start)
  claim (start + rest).word_list().first() is some(word) and number_in(word) == 0
}

pub proof fn files_follow_on(words: [List<u8>]) {
  claim start_of(words, 0) == 0 and start_of(words, free_file + 1) == words.size
  claim every file in 0..free_file + 1 {
    start_of(words, file + 1) == start_of(words, file) + size_of(words, file)
  }

  claim every b in 0..free_file + 2 {
    every a in 0..b { start_of(words, a) <= start_of(words, b) }
  }

  if words.size > 0 { files_follow_on(words[..words.size - 1]) }
}

// Two words have the same home only if they name the same piece.
pub proof fn same_home(words: [List<u8>], a: [u8], b: [u8]) {
  require is_numbered(words, a), is_numbered(words, b)
  claim (home_of(words, a) == home_of(words, b))
    == (file_in(a) == file_in(b) and number_in(a) == number_in(b))
  claim home_of(words, a) < words.size

  files_follow_on(words)
}

pub proof fn homes_differ(words: [List<u8>], owners: [u32]) {
  require words.size <= max_blocks, size_of(words, free_file) == 1
  require are_numbered(words), have_homes(words, owners)
  claim is_shuffle(owners) == makes_sense(words)

  // Two blocks have the same owner just if their words name the same piece.
  prove every a in 0..words.size {
    every b in 0..words.size {
      owners[a] < owners.size
        and (owners[a] == owners[b])
          == (file_in(words[a]) == file_in(words[b]) and number_in(words[a]) == number_in(words[b]))
    }
  } by {
    same_home(words, words[a], words[b])
  }
}
