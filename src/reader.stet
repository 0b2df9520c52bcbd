// Reads a disk from its text, which may come in chunks that are cut anywhere.
import parallel
import ./cycles { is_shuffle }
import ./files { File, Files, letter, max_files }
import ./layout { max_blocks }
import ./puzzle { Puzzle }
import ./route { Route }
import ./survey { Tangled }
import ./wording { free_file, is_space_at, words_join }
import ./words { Words, index_bits, is_space, long_index }

// Blocks are counted from 0 here, and from 1 wherever a person reads them.
pub type ParseError =
  | bad_word(block: Size)
  | free_blocks(count: Size)
  | out_of_sequence(file: File, number: Int)
  | repeated(file: File, number: Int)
  | too_large

pub fn ParseError.message(self) -> Text {
  match self {
    :bad_word(block) => "block {block + 1} should be a piece such as B3, or a dot if it's free"
    :free_blocks(count) => "a disk needs one free block, written as a dot, but this has {count}"
    :out_of_sequence(file, number) => "a piece before {letter(file)}{number} is missing"
    :repeated(file, number) => "{letter(file)}{number} is in two blocks"
    :too_large => "a disk can have at most {max_blocks} blocks"
  }
}

// What any core can make of a chunk by itself. The bytes before its first space and after its last
// may be parts of words. If it has no space, it's all head.
pub type Chunk { head: List<u8>, middle: ProofOnly<List<u8>>, words: Words, tail: List<u8>? }
  claim @words.is_right() and @words.source == @middle.word_list()
  claim @tail is none or (is_space_at(@middle, 0) and is_space_at(@middle, @middle.size - 1))

pub spec fn Chunk.text(self) -> List<u8> {
  if @tail is some(tail) { @head + @middle + tail } else { @head }
}

pub fn Chunk.of(text: [u8]) -> Chunk {
  claim result.text() == text

  first = text.find_where(is_space)
    else return Chunk { head: text, middle: proof_only([]), words: Words {}, tail: none }
  last = text.find_last_where(is_space) else first
  middle = text[first..=last]
  Chunk {
    head: text[..first],
    middle: proof_only(copy middle),
    words: Words.of(middle),
    tail: text[last + 1..].list(),
  }
}

// `partial` is the word that the chunks so far have left unfinished, and `done` is what's before
// it.
pub type Reader {
  words: Words = Words {},
  done: ProofOnly<List<u8>> = proof_only([]),
  partial: List<u8> = [],
}
  claim @words.is_right() and @words.source == @done.word_list()
  claim @done.size == 0 or is_space_at(@done, @done.size - 1)

pub spec fn Reader.text(self) -> List<u8> { @done + @partial }

// Knowing the text's size saves growing the list of words. Room that isn't used takes no memory.
pub fn Reader.new(text_size: Size? = none) -> Reader {
  claim result.text() == []

  var reader = Reader {}
  reader.words.codes.reserve((text_size else 0) / 6)
  reader
}

pub fn Reader.add(edit self, take chunk: Chunk) {
  claim @text() == old @text() + (old chunk).text()

  @partial.extend(chunk.head)
  tail = chunk.tail else return
  proof words_join(@done, @partial)
  proof words_join(@done + @partial, chunk.middle)
  @words.add_plainly(@partial)
  @words.append(chunk.words)
  @done = proof_only(@done + @partial + chunk.middle)
  @partial = tail
}

// Planning the route also shows that no piece is in two blocks, so that takes no pass of its own.
pub fn Reader.finish(take self) -> (Puzzle, Route) {
  // A disk that repeats a piece is never accepted, and the route is for the disk that was read.
  claim if succeeds {
    is_shuffle(result.0.owners) and result.1.owners == result.0.owners
  }

  var words = take @words
  words.add_plainly(@partial)
  var owners = words.codes.take()
  if words.has_bad_word { fail ParseError.bad_word(owners.size) }
  if words.counts[free_file] != 1 { fail ParseError.free_blocks(words.counts[free_file]) }
  if owners.size > max_blocks { fail ParseError.too_large }

  files = Files(words.counts[..max_files])
  var starts = [u32(0); 32], sizes = [u32(0); 32]
  for file in 0..=free_file {
    sizes[file] = u32(words.counts[file])
    starts[file + 1] = starts[file] + sizes[file]
  }

  if words.long_numbers.is_empty() and are_all_below(owners, sizes) {
    owners.parallel_chunks(share, (_, edit codes) => number_pieces(edit codes, starts))
  } else {
    number_plainly(edit owners, words.long_numbers, files)
  }

  route = Route.of(owners) catch Tangled {} {
    refuse_repeats(owners, files)
    Route.plainly(owners) catch Tangled {} { never }
  }

  (Puzzle { files, owners }, route)
}

fn refuse_repeats(owners: [u32], files: Files) {
  claim succeeds == is_shuffle(owners)

  var is_seen = List.filled(owners.size, false)
  for block, piece in owners {
    invariant is_seen.size == owners.size
    invariant every other in 0..owners.size {
      is_seen[other] == any k in 0..block { owners[k] == other }
    }

    invariant every k in 0..block {
      owners[k] < owners.size and every j in 0..k { owners[j] != owners[k] }
    }

    note_piece(piece, files, edit is_seen)
  }
}

const share = 1 << 17
const lanes = 16

fn are_all_below(codes: [u32], sizes: [u32; 32]) -> Bool {
  parallel.map(codes.chunks(share).list(), some_codes => are_below(some_codes, sizes)).all(it => it)
}

// Whether each piece's index is below its file's size.
simd fn are_below(codes: [u32], sizes: [u32; 32]) -> Bool {
  var table = sizes, over = [u32(0); lanes]
  for row in 0..codes.size / lanes {
    var code = [u32(0); lanes]
    for k in 0..lanes { code[k] = codes[row * lanes + k] }
    for k in 0..lanes {
      over[k] |= u32(code[k] & long_index >= table[Int(code[k] >> index_bits)])
    }
  }

  not over.has(1)
    and codes.last_items(codes.size % lanes)
      .all(code => code & long_index < sizes[code >> index_bits])
}

// Turns each code into its piece's number on the whole disk.
simd fn number_pieces(edit codes: [u32], starts: [u32; 32]) {
  var table = starts
  for row in 0..codes.size / lanes {
    var code = [u32(0); lanes]
    for k in 0..lanes { code[k] = codes[row * lanes + k] }
    for k in 0..lanes {
      code[k] = table[Int(code[k] >> index_bits)] + (code[k] & long_index)
    }

    for k in 0..lanes { codes[row * lanes + k] = code[k] }
  }

  for edit code in codes.last_items(codes.size % lanes) {
    code = starts[code >> index_bits] + (code & long_index)
  }
}

// Does the same for any codes, and fails at the first that's wrong.
fn number_plainly(edit codes: [u32], long_numbers: [Int], files: Files) {
  var is_seen = List.filled(codes.size, false), long_count = 0
  for edit code in codes {
    file = Int(code >> index_bits)
    var number = Int(code & long_index) + 1
    if number > long_index {
      number = long_numbers[long_count]
      long_count += 1
    }

    piece = if file == free_file {
      files.piece_count()
    } else {
      files.find(file, number) else fail ParseError.out_of_sequence(file, number)
    }

    note_piece(piece, files, edit is_seen)
    code = u32(piece)
  }
}

fn note_piece(piece: Size, files: Files, edit is_seen: [Bool]) {
  if replace(edit is_seen[piece], true) {
    fail ParseError.repeated(files.file_of(piece), files.number_of(piece))
  }
}
