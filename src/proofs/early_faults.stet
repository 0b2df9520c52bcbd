// Why a fault that's found early is still there, however the text goes on.
part of early_faults

// The faults that can be known before the text ends.
pub spec fn is_early(problem: ParseError) -> Bool {
  problem is :byte_order_mark | :bad_word(_) | :second_dot(_) | :repeated(_, _)
}

pub spec fn stays_true(problem: ParseError, text: [u8]) -> Bool {
  every rest: List<u8> { problem.is_true_of((text + rest).word_list()) }
}

pub proof fn fault_rules_out(problem: ParseError, words: [List<u8>]) {
  require is_early(problem), problem.is_true_of(words)
  claim not makes_sense(words)
}

// No words that follow can mend a fault in the finished ones.
proof fn fault_stays(problem: ParseError, done: [u8], partial: [u8]) {
  require done.size == 0 or is_space_at(done, done.size - 1)
  require is_early(problem), problem.is_true_of(done.word_list())
  claim stays_true(problem, done + partial) and is_hopeless(done + partial)

  prove every rest: List<u8> {
    problem.is_true_of((done + partial + rest).word_list())
      and not makes_sense((done + partial + rest).word_list())
  } by {
    words_join(done, partial + rest)
    more_words(problem, done.word_list(), (partial + rest).word_list())
    fault_rules_out(problem, (done + partial + rest).word_list())
  }
}

proof fn more_words(problem: ParseError, words: [List<u8>], more: [List<u8>]) {
  require is_early(problem), problem.is_true_of(words)
  claim problem.is_true_of(words + more)
}

// Nor can any bytes mend a word that has started badly.
proof fn bad_start_stays(done: [u8], partial: [u8], block: Size) {
  require done.size == 0 or is_space_at(done, done.size - 1), has_no_space(partial)
  require wording.is_bad_start(partial), block == done.word_list().size
  claim stays_true(:bad_word(block), done + partial) and is_hopeless(done + partial)

  prove every rest: List<u8> {
    ParseError.bad_word(block).is_true_of((done + partial + rest).word_list())
      and not makes_sense((done + partial + rest).word_list())
  } by {
    words_join(done, partial + rest)
    wording.first_word_is_bad(partial, rest)
  }
}

proof fn mark_stays(text: [u8]) {
  require has_mark(text)
  claim stays_true(:byte_order_mark, text) and is_hopeless(text)

  prove every rest: List<u8> {
    ParseError.byte_order_mark.is_true_of((text + rest).word_list())
      and not makes_sense((text + rest).word_list())
  }
}
