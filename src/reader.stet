// Reads a disk from its text, which may come in chunks that are cut anywhere.
//
// A repeated piece is refused in three places, because one full search would slow every good disk:
//
// 1. `search_for_repeat` looks at a few blocks as the text arrives. It misses most repeats, but
//    it's the only one that can stop a text that has no end.
// 2. `number_plainly` runs only if some number is long, or past the end of its file. It looks for
//    repeats too, so that whichever fault is in the earlier block is the one that's named.
// 3. `refuse_repeats` catches all the rest. It runs only if planning the route has failed, which
//    any repeat makes it do, but without saying which piece is at fault.
part proofs/reader

import ./cycles { is_shuffle }
import ./numbering { number_words, refuse_repeats }
import ./parse_error { ParseError }
import ./puzzle { Puzzle }
import ./route { Route }
import ./survey { Tangled }
import ./word_codes { count_in, file_of, is_long, long_numbers_in, number_of, same_counts }
import ./wording {
  describe, dots_in, free_file, has_mark, has_no_space, is_hopeless, is_space_at, makes_sense,
  number_in, size_of, words_join,
}
import ./words { Words, is_space }

// A text's opening is its first bytes, as many as the longest byte-order mark has.
const opening_size = 3

// What any core can make of a chunk by itself. The bytes before its first space and after its last
// may be parts of words. If it has no space, it's all head.
pub type Chunk {
  opening: List<u8>,
  head: List<u8>,
  middle: ProofOnly<List<u8>>,
  words: Words,
  tail: List<u8>?,
}
  claim @words.is_right() and @words.source == @middle.word_list()
  claim @tail is none or (is_space_at(@middle, 0) and is_space_at(@middle, @middle.size - 1))
  claim has_no_space(@head) and if @tail is some(tail) { has_no_space(tail) }
  claim @opening == @text().first_items(opening_size)

pub spec fn Chunk.text(self) -> List<u8> {
  if @tail is some(tail) { @head + @middle + tail } else { @head }
}

pub fn Chunk.of(text: [u8]) -> Chunk {
  claim result.text() == text

  opening = text.first_items(opening_size)
  first = text.find_where(is_space)
    else return Chunk { opening, head: text, middle: proof_only([]), words: Words {}, tail: none }
  last = text.find_last_where(is_space) else first
  middle = text[first..=last]
  Chunk {
    opening,
    head: text[..first],
    middle: proof_only(copy middle),
    words: Words.of(middle),
    tail: text[last + 1..].list(),
  }
}

// `partial` is the word that the chunks so far have left unfinished, and `done` is what's before
// it.
pub type Reader {
  opening: List<u8> = [],
  words: Words = Words {},
  done: ProofOnly<List<u8>> = proof_only([]),
  partial: List<u8> = [],
}
  claim @words.is_right() and @words.source == @done.word_list()
  claim @done.size == 0 or is_space_at(@done, @done.size - 1)
  claim has_no_space(@partial)
  claim @opening == @text().first_items(opening_size)

pub spec fn Reader.text(self) -> List<u8> { @done + @partial }

// A huge file may not be a disk at all, so past this many words the list grows as they're read.
const max_reserved_words = 1 << 24

// Knowing the text's size saves growing the list of words.
pub fn Reader.new(text_size: Size? = none) -> Reader {
  claim result.text() == []

  var reader = Reader {}
  reader.words.codes.reserve(min((text_size else 0) / 6, max_reserved_words))
  reader
}

// Fails at a fault that's cheap to find, since what isn't a disk may be huge, or have no end.
pub fn Reader.add(edit self, take chunk: Chunk) {
  claim @text() == old @text() + (old chunk).text()
  claim if fails { is_hopeless(@text()) }

  // The message is true however the text goes on.
  claim if fails problem { stays_true(problem, @text()) }
  claim (fails :byte_order_mark) == has_mark(@text())

  // It never reads on past a bad word or a second dot.
  claim if succeeds {
    every word in @done.word_list() { number_in(word) >= 1 }
  }

  claim if succeeds { size_of(@done.word_list(), free_file) <= 1 }

  checked = if chunk.tail is none { @partial.size } else { 0 }
  first_new = @words.codes.size
  @join(chunk)
  match @opening {
    [0xef, 0xbb, 0xbf] | [0xff, 0xfe, ..] | [0xfe, 0xff, ..] => {
      proof mark_stays(@text())
      fail ParseError.byte_order_mark
    }
    [0xef, 0xbb] => return  // Only the next byte can tell a mark from a bad word.
    else => {}
  }

  check_words(@words, first_new) catch problem {
    proof fault_stays(problem, @done, @partial)
    fail problem
  }

  if starts_badly(@partial, checked) {
    proof bad_start_stays(@done, @partial, @words.codes.size)
    fail ParseError.bad_word(@words.codes.size)
  }
}

// Searching every block for a repeat would slow down a good disk. So that's done only for this
// block, counting from 1, and each time the number doubles, and only a sixteenth of the way back.
const first_searched = 4096
const searched_share = 16

// Fails at the first bad word, second dot or searched repeat. The blocks before `first_new` have
// passed. It goes by the blocks' order alone, so that the chunks' cuts can't change the message.
fn check_words(words: Words, first_new: Size) {
  proved require words.is_right()
  claim if succeeds {
    not words.has_bad_word and size_of(words.source, free_file) <= 1
  }

  claim if fails problem { is_early(problem) and problem.is_true_of(words.source) }

  proof if not words.has_bad_word { same_counts(words.codes, words.source, free_file) }
  second_dot = find_second_dot(words)
  var searched = first_searched
  while searched <= (second_dot else words.codes.size) {
    if searched > first_new {
      search_for_repeat(words, searched - 1, searched / searched_share)
    }

    searched *= 2
  }

  if second_dot is some(block) { fail ParseError.second_dot(block) }
  if words.has_bad_word { fail ParseError.bad_word(words.codes.size) }
}

fn find_second_dot(words: Words) -> Size? {
  proved require words.is_right()
  claim if result is some(block) {
    block < words.codes.size and words.source[block] == "." and dots_in(words.source[..block]) == 1
  } else {
    words.counts[free_file] <= 1
  }

  if words.counts[free_file] < 2 { return none }
  var dots = 0
  for block, code in words.codes {
    invariant dots <= 1 and dots == count_in(words.codes[..block], free_file)
    invariant dots == dots_in(words.source[..block])

    if file_of(code) == free_file { dots += 1 }
    if dots == 2 { return block }
  }

  none
}

// Fails if the block's piece is also in one of the `reach` blocks before it.
fn search_for_repeat(words: Words, block: Size, reach: Size) {
  proved require words.is_right()
  require reach <= block < words.codes.size
  claim if fails problem {
    problem is :repeated(_, _) and problem.is_true_of(words.source)
  }

  // It starts from the last word, since that's where the count of long numbers is known.
  var long_count = words.long_numbers.size, wanted = 0
  for at in reverse block - reach..words.codes.size {
    invariant long_numbers_in(words.source[..at]) == words.long_numbers[..long_count]
    invariant if at <= block { wanted == number_in(words.source[block]) }

    code = words.codes[at]
    if is_long(code) { long_count -= 1 }
    number = number_of(code, words.long_numbers, long_count)
    prove number == number_in(words.source[at])
    if at == block { wanted = number }
    if number == wanted and at < block and code == words.codes[block] {
      fail ParseError.repeated(file_of(code), number)
    }
  }
}

// Whether the start of a word already rules it out. Its first `checked` bytes have passed before.
fn starts_badly(word: [u8], checked: Size) -> Bool {
  word.size > 1
    and (word[0] is not 'A'..='Z' or word[max(checked, 1)..].any(byte => not byte.is_digit()))
}

fn Reader.join(edit self, take chunk: Chunk) {
  claim @text() == old @text() + (old chunk).text()

  @opening.extend(chunk.opening.first_items(opening_size - @opening.size))
  @partial.extend(chunk.head)
  tail = chunk.tail else return

  // The first join is beside a space, so it cuts no word.
  proof words_join(@done, @partial)

  // Nor does the second.
  proof words_join(@done + @partial, chunk.middle)
  @words.add_plainly(@partial)
  @words.append(chunk.words)
  @done = proof_only(@done + @partial + chunk.middle)
  @partial = tail
}

// Planning the route also shows that no piece is in two blocks, so that takes no pass of its own.
pub fn Reader.finish(take self) -> (Puzzle, Route) {
  spec all = (old self).text().word_list()

  // Just the texts that make sense are accepted, each as the disk that it describes.
  claim succeeds == makes_sense(all)
  claim if succeeds { describe(all, result.0) }
  claim if fails problem { problem.is_true_of(all) }

  // So no piece is in two blocks. The route is for that disk.
  claim if succeeds {
    is_shuffle(result.0.owners) and result.1.owners == result.0.owners
  }

  var words = take @words
  first_new = words.codes.size
  words.add_plainly(@partial)
  check_words(words, first_new) catch problem {
    proof fault_rules_out(problem, all)
    fail problem
  }

  Puzzle { files, owners } = number_words(words)
  proof wording.homes_differ(all, owners)
  route = Route.of(owners) catch Tangled {} {
    proof numbering.repeats_are_named(all, files)
    refuse_repeats(owners, files)
    Route.plainly(owners) catch Tangled {} { never }
  }

  (Puzzle { files, owners }, route)
}
