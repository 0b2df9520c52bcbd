// Finds the faults that can be known before a text ends, since what isn't a disk may be huge, or
// have no end. It looks only for those that are cheap to find.
part proofs/early_faults

import ./chunks { Earlier, Joined }
import ./marks { begins_with_mark, is_unfinished_mark }
import ./parse_error { ParseError }
import ./word_codes { count_in, file_of, is_long, long_numbers_in, number_of, same_counts }
import ./wording {
  dots_in, free_file, has_mark, has_no_space, is_hopeless, is_space_at, makes_sense, number_in,
  size_of, words_join,
}
import ./words { Words }

// Checks the text's opening, then its finished words, and then the one that's unfinished. The
// earlier part of it has passed before.
pub fn check(joined: Joined, earlier: Earlier) {
  claim if fails problem {
    stays_true(problem, joined.text()) and is_hopeless(joined.text())
  }

  claim (fails :byte_order_mark) == has_mark(joined.text())
  claim if succeeds {
    not joined.words.has_bad_word and size_of(joined.words.source, free_file) <= 1
  }

  check_opening(joined)
  check_words(joined.words, earlier.words) catch problem {
    proof fault_stays(problem, joined.done, joined.partial)
    fail problem
  }

  check_partial(joined, earlier.partial_bytes)
}

fn check_opening(joined: Joined) {
  if begins_with_mark(joined.opening) {
    proof mark_stays(joined.text())
    fail ParseError.byte_order_mark
  }
}

fn check_partial(joined: Joined, checked: Size) {
  proved require not joined.words.has_bad_word

  if starts_badly(joined.partial, checked) and not is_unfinished_mark(joined.opening) {
    proof bad_start_stays(joined.done, joined.partial, joined.words.codes.size)
    fail ParseError.bad_word(joined.words.codes.size)
  }
}

// Whether the start of a word already rules it out. Its first `checked` bytes have passed before.
fn starts_badly(word: [u8], checked: Size) -> Bool {
  word.size > 1
    and (word[0] is not 'A'..='Z' or word[max(checked, 1)..].any(byte => not byte.is_digit()))
}

// Searching every block for a repeat would slow down a good disk. So that's done only for this
// block, counting from 1, and each time the number doubles, and only a sixteenth of the way back.
const first_searched = 4096
const searched_share = 16

// Fails at the first bad word, second dot or searched repeat. The blocks before `first_new` have
// passed. It goes by the blocks' order alone, so that the chunks' cuts can't change the message.
pub fn check_words(words: Words, first_new: Size) {
  proved require words.is_right()
  claim if succeeds {
    not words.has_bad_word and size_of(words.source, free_file) <= 1
  }

  claim if fails problem { is_early(problem) and problem.is_true_of(words.source) }

  proof if not words.has_bad_word { same_counts(words.codes, words.source, free_file) }
  second_dot = find_second_dot(words)
  var searched = first_searched
  while searched <= (second_dot else words.codes.size) {
    if searched > first_new {
      search_for_repeat(words, searched - 1, searched / searched_share)
    }

    searched *= 2
  }

  if second_dot is some(block) { fail ParseError.second_dot(block) }
  if words.has_bad_word { fail ParseError.bad_word(words.codes.size) }
}

fn find_second_dot(words: Words) -> Size? {
  proved require words.is_right()
  claim if result is some(block) {
    block < words.codes.size and words.source[block] == "." and dots_in(words.source[..block]) == 1
  } else {
    words.counts[free_file] <= 1
  }

  if words.counts[free_file] < 2 { return none }
  var dots = 0
  for block, code in words.codes {
    invariant dots <= 1 and dots == count_in(words.codes[..block], free_file)
    invariant dots == dots_in(words.source[..block])

    if file_of(code) == free_file { dots += 1 }
    if dots == 2 { return block }
  }

  none
}

// Fails if the block's piece is also in one of the `reach` blocks before it.
fn search_for_repeat(words: Words, block: Size, reach: Size) {
  proved require words.is_right()
  require reach <= block < words.codes.size
  claim if fails problem {
    problem is :repeated(_, _) and problem.is_true_of(words.source)
  }

  // It starts from the last word, since that's where the count of long numbers is known.
  var long_count = words.long_numbers.size, wanted = 0
  for at in reverse block - reach..words.codes.size {
    invariant long_numbers_in(words.source[..at]) == words.long_numbers[..long_count]
    invariant if at <= block { wanted == number_in(words.source[block]) }

    code = words.codes[at]
    if is_long(code) { long_count -= 1 }
    if code != words.codes[block] { continue }

    // Long numbers can differ though their codes are the same.
    number = number_of(code, words.long_numbers, long_count)
    prove number == number_in(words.source[at])
    if at == block { wanted = number }
    if number == wanted and at < block { fail ParseError.repeated(file_of(code), number) }
  }
}
