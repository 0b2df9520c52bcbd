// A jumbled disk, and how it's written as text: a word for each block in order, which is a piece's
// name or a dot for the free block, as in "B1 A2 . A1".
import ./files { File, Files, letter, max_files }
import ./layout { Layout, max_blocks }

pub data Puzzle { files: Files, layout: Layout }

// Blocks are counted from 0 here, and from 1 wherever a person reads them.
pub type ParseError =
  | bad_word(block: Size)
  | free_blocks(count: Size)
  | out_of_sequence(file: File, number: Int)
  | repeated(file: File, number: Int)
  | too_large

pub fn ParseError.message(self) -> Text {
  match self {
    :bad_word(block) => "block {block + 1} should be a piece such as B3, or a dot if it's free"
    :free_blocks(count) => "a disk needs one free block, written as a dot, but this has {count}"
    :out_of_sequence(file, number) => "a piece before {letter(file)}{number} is missing"
    :repeated(file, number) => "{letter(file)}{number} is in two blocks"
    :too_large => "a disk can have at most {max_blocks} blocks"
  }
}

const words_per_line = 12

pub fn Puzzle.parse(text: [u8]) -> Puzzle {
  // A piece's number depends on the sizes of the files before its own, so count those first.
  var sizes: List<Size> = List.filled(max_files, 0), block_count = 0, free_count = 0
  for word in text.words() {
    if parse_word(word, block_count) is some((file, _)) {
      sizes[file] += 1
    } else {
      free_count += 1
    }

    block_count += 1
  }

  if free_count != 1 { fail ParseError.free_blocks(free_count) }
  if block_count > max_blocks { fail ParseError.too_large }

  files = Files(sizes)
  unlinked = u32(block_count)
  var links = List.filled(block_count, unlinked), block = 0
  for word in text.words() {
    if parse_word(word, block) is some((file, number)) {
      piece = files.find(file, number) else fail ParseError.out_of_sequence(file, number)
      if links[piece] != unlinked { fail ParseError.repeated(file, number) }
      links[piece] = u32(block)
    } else {
      links[block_count - 1] = u32(block)
    }

    block += 1
  }

  Puzzle { files, layout: Layout.of(links) else panic("each word has linked its own block") }
}

// Returns the file and the number in a piece's name, or none for the free block.
fn parse_word(word: [u8], block: Size) -> (File, Int)? {
  if word == "." { return none }
  if word[0] is 'A'..='Z' and word[1..].parse_digits(10) is some(number) and number >= 1 {
    return (word[0] - 'A', number)
  }

  fail ParseError.bad_word(block)
}

pub fn Puzzle.text(self) -> Text {
  var text = ""
  for block, owner in @layout.owners() {
    if owner == @layout.piece_count() { text.push('.') } else { @files.add_name(owner, edit text) }
    ends_line = (block + 1) % words_per_line == 0 or block + 1 == @layout.block_count()
    text.push(if ends_line { '\n' } else { ' ' })
  }

  text
}
