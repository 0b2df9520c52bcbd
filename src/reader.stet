// Reads a disk from its text, which may come in chunks that are cut anywhere. As each arrives,
// `chunks` joins it on and `early_faults` checks it. At the end, `numbering` makes the disk.
//
// A repeated piece is refused in three places, because one full search would slow every good disk:
//
// 1. `search_for_repeat` looks at a few blocks as the text arrives. It misses most repeats, but
//    it's the only one that can stop a text that has no end.
// 2. `number_plainly` runs only if some number is long, or past the end of its file. It looks for
//    repeats too, so that whichever fault is in the earlier block is the one that's named.
// 3. `refuse_repeats` catches all the rest. It runs only if planning the route has failed, which
//    any repeat makes it do, but without saying which piece is at fault.
import ./chunks { Chunk, Joined }
import ./cycles { is_shuffle }
import ./early_faults { check_words, stays_true }
import ./numbering { number_words, refuse_repeats }
import ./puzzle { Puzzle }
import ./route { Route }
import ./survey { Tangled }
import ./wording { describe, free_file, has_mark, is_hopeless, makes_sense, number_in, size_of }
import ./words { guess_word_count }

pub type Reader { joined: Joined }

pub spec fn Reader.text(self) -> List<u8> { @joined.text() }

// A huge file may not be a disk at all, so past this many words the list grows as they're read.
const max_reserved_words = 1 << 24

// Knowing the text's size saves growing the list of words.
pub fn Reader.new(text_size: Size? = none) -> Reader {
  claim result.text() == []

  Reader { joined: Joined(min(guess_word_count(text_size else 0), max_reserved_words)) }
}

// Takes the next chunk, and fails if the text so far has a fault that's cheap to find.
pub fn Reader.add(edit self, take chunk: Chunk) {
  claim @text() == old @text() + (old chunk).text()
  claim if fails { is_hopeless(@text()) }

  // The message is true however the text goes on.
  claim if fails problem { stays_true(problem, @text()) }
  claim (fails :byte_order_mark) == has_mark(@text())

  // It never reads on past a bad word or a second dot.
  claim if succeeds {
    every word in @joined.done.word_list() { number_in(word) >= 1 }
  }

  claim if succeeds { size_of(@joined.done.word_list(), free_file) <= 1 }

  earlier = @joined.add(chunk)
  early_faults.check(@joined, earlier)
}

// Planning the route also shows that no piece is in two blocks, so that takes no pass of its own.
pub fn Reader.finish(take self) -> (Puzzle, Route) {
  spec all = (old self).text().word_list()

  // Just the texts that make sense are accepted, each as the disk that it describes.
  claim succeeds == makes_sense(all)
  claim if succeeds { describe(all, result.0) }
  claim if fails problem { problem.is_true_of(all) }

  // So no piece is in two blocks. The route is for that disk.
  claim if succeeds {
    is_shuffle(result.0.owners) and result.1.owners == result.0.owners
  }

  first_new = @joined.words.codes.size
  words = (take @joined).finish()
  check_words(words, first_new) catch problem {
    proof early_faults.fault_rules_out(problem, all)
    fail problem
  }

  Puzzle { files, owners } = number_words(words)
  proof wording.homes_differ(all, owners)
  route = Route.of(owners) catch Tangled {} {
    proof numbering.repeats_are_named(all, files)
    refuse_repeats(owners, files)
    Route.plainly(owners) catch Tangled {} { never }
  }

  (Puzzle { files, owners }, route)
}
