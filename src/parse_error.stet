// The reasons for refusing a disk's text, how each is worded, and when it's true.
import ./files { File, letter }
import ./layout { max_blocks }
import ./wording { dots_in, has_mark, names, number_in, size_of }

// Blocks are counted from 0 here, and from 1 wherever a person reads them.
pub type ParseError =
  | byte_order_mark
  | bad_word(block: Size)
  | no_dot
  | second_dot(block: Size)
  | out_of_sequence(file: File, number: Int)
  | repeated(file: File, number: Int)
  | too_large

pub fn ParseError.message(self) -> Text {
  match self {
    :byte_order_mark => "the text begins with a byte-order mark, so save it as UTF-8 without one"
    :bad_word(block) => "block {block + 1} should be a piece such as B3, or a dot if it's free"
    :no_dot => "a disk needs one free block, written as a dot, but this has 0"
    :second_dot(block) => "a disk needs one free block, but block {block + 1} is a second dot"
    :out_of_sequence(file, number) => "a piece before {letter(file)}{number} is missing"
    :repeated(file, number) => "{letter(file)}{number} is in two blocks"
    :too_large => "a disk can have at most {max_blocks} blocks"
  }
}

// What each message says of a text's words.
pub spec fn ParseError.is_true_of(self, words: [List<u8>]) -> Bool {
  match self {
    :byte_order_mark => words.size > 0 and has_mark(words[0])
    :bad_word(block) => block < words.size and number_in(words[block]) == 0
    :no_dot => not words.has(".")
    :second_dot(block) =>
      block < words.size and words[block] == "." and dots_in(words[..block]) == 1
    :out_of_sequence(file, number) => number > size_of(words, file)
      and any word in words { names(word, file, number) }
    :repeated(file, number) => any b in 0..words.size {
      any a in 0..b {
        names(words[a], file, number) and names(words[b], file, number)
      }
    }
    :too_large => words.size > max_blocks
  }
}
