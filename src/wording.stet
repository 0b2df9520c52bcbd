// What a disk's text means, from README.md's description of it. Nothing here is compiled.
import ./files { Files, max_files }

// The free block counts as the file after the last.
pub const free_file = max_files

// The position of a word's letter in the alphabet.
pub spec fn file_in(word: [u8]) -> Int {
  claim 0 <= result <= free_file

  if word.size > 0 and 'A' <= word[0] <= 'Z' { word[0] - 65 } else { free_file }
}

// The number after a word's letter. That's 1 for a dot, and 0 for a word that makes no sense.
pub spec fn number_in(word: [u8]) -> Int {
  claim 0 <= result <= Int.max_value()

  if file_in(word) == free_file { return Int(word == ".") }
  word[1..].parse_digits(10) else 0
}

pub spec fn is_space_at(text: [u8], at: Int) -> Bool {
  0 <= at < text.size and text[at] is ' ' | '\n' | '\r' | '\t' | '\x0c'
}

// A text can be cut at either end, or beside any space, without changing its words.
pub proof fn words_join(first: [u8], second: [u8]) {
  require first.size == 0
    or second.size == 0
    or is_space_at(first, first.size - 1)
    or is_space_at(second, 0)
  claim (first + second).word_list() == first.word_list() + second.word_list()
  decreases first.size

  both = first + second
  start = first.word_start(0)
  if first.size == 0 or second.size == 0 {
    prove both == first or both == second
  } else if start == first.size {
    later = second.word_start(0)
    prove both.word_start(0) == first.size + later
    if later < second.size {
      end = second.word_end(later + 1)
      prove both.word_end(first.size + later + 1) == first.size + end
      prove both[first.size + later..first.size + end] == second[later..end]
      prove both[first.size + end..] == second[end..]
    }
  } else {
    end = first.word_end(start + 1)
    prove both.word_start(0) == start and both.word_end(start + 1) == end
    prove both[start..end] == first[start..end] and both[end..] == first[end..] + second
    words_join(first[end..], second)
  }
}
