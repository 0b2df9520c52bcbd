// Turns the words of a whole text into a disk, by giving each piece the number of its home block.
part proofs/numbering

import parallel
import ./cycles { is_shuffle }
import ./files { Files, max_files }
import ./layout { max_blocks }
import ./parse_error { ParseError }
import ./puzzle { Puzzle }
import ./word_codes {
  all_are_short, file_of, file_slots, index_of, is_code, is_long, long_numbers_in, number_of,
  same_counts,
}
import ./wording {
  are_numbered, describe, file_in, free_file, have_homes, home_of, is_numbered, makes_sense,
  number_in, size_of, start_of,
}
import ./words { Words }

// Counts the files' pieces, and rewrites each word's code in place as its piece's number. Fails if
// there's no dot, there are too many blocks, or a number is past the end of its file.
//
// The usual disk is numbered in vector lanes on all cores, with no search for a repeat. So the
// caller still has to show that no piece is in two blocks.
pub fn number_words(take words: Words) -> Puzzle {
  proved require words.is_right()
    and not words.has_bad_word
    and size_of(words.source, free_file) <= 1
  spec all = old words.source
  claim if makes_sense(all) { succeeds }
  claim if fails problem { problem.is_true_of(all) }
  claim if succeeds {
    1 <= all.size <= max_blocks
      and size_of(all, free_file) == 1
      and are_numbered(all)
      and describe(all, result)
      and result.files.has_every_letter()
  }

  prove every file in 0..file_slots { words.counts[file] == size_of(all, file) } by {
    same_counts(words.codes, all, file)
  }

  if words.counts[free_file] == 0 { fail ParseError.no_dot }
  if words.codes.size > max_blocks { fail ParseError.too_large }

  proof wording.files_follow_on(all)
  files = Files(words.counts[..max_files])
  prove every file in 0..max_files + 1 { files.start(file) == start_of(all, file) }
  var owners = words.codes.take(), starts = [u32(0); file_slots], sizes = [u32(0); file_slots]
  for file in 0..free_file + 1 {
    invariant every k in 0..file { sizes[k] == size_of(all, k) }
    invariant every k in 0..file + 1 { starts[k] == start_of(all, k) }

    sizes[file] = u32(words.counts[file])
    starts[file + 1] = starts[file] + sizes[file]
  }

  spec codes = owners
  if words.long_numbers.is_empty() and are_all_below(owners, sizes) {
    proof all_are_short(all)
    prove every at, code in codes {
      is_code(code, all[at]) and index_of(code) == number_in(all[at]) - 1
    }

    number_all(edit owners, starts)
  } else {
    number_plainly(edit owners, words.long_numbers, files, proof_only(all))
  }

  Puzzle { files, owners }
}

// Fails at the first block whose piece is in an earlier one too.
pub fn refuse_repeats(owners: [u32], files: Files) {
  proved require files.has_every_letter()
  claim succeeds == is_shuffle(owners)
  claim if fails problem {
    any b in 0..owners.size {
      names_repeat(problem, files, owners[b]) and any a in 0..b { owners[a] == owners[b] }
    }
  }

  var is_seen = List.filled(owners.size, false)
  for block, piece in owners {
    invariant is_seen.size == owners.size and every seen in 0..owners.size {
      is_seen[seen] == any at in 0..block { owners[at] == seen }
    }

    note_piece(piece, files, edit is_seen)
  }
}

const share = 1 << 17
const lanes = 16

fn are_all_below(codes: [u32], sizes: [u32; file_slots]) -> Bool {
  claim if result {
    every code in codes { index_of(code) < sizes[file_of(code)] }
  }

  answers = parallel.filled_by(codes.size.ceil_div(share), number => {
    are_below(codes.chunk_up_to(number, share), sizes)
  })

  prove every at, code in codes {
    if answers[at / share] { index_of(code) < sizes[file_of(code)] }
  }

  answers.all(it => it)
}

// Whether each piece's index is below its file's size.
simd fn are_below(codes: [u32], sizes: [u32; file_slots]) -> Bool {
  claim if result {
    every code in codes { index_of(code) < sizes[file_of(code)] }
  }

  var table = sizes, over = [u32(0); lanes]
  for row in 0..codes.size / lanes {
    invariant every at in 0..row * lanes {
      over[at % lanes] != 0 or index_of(codes[at]) < sizes[file_of(codes[at])]
    }

    invariant every k in 0..lanes { over[k] <= 1 }

    var code = [u32(0); lanes]
    for k in 0..lanes { code[k] = codes[row * lanes + k] }
    for k in 0..lanes { over[k] |= u32(index_of(code[k]) >= table[file_of(code[k])]) }
  }

  not over.has(1)
    and codes.last_items(codes.size % lanes).all(code => index_of(code) < sizes[file_of(code)])
}

spec fn piece_for(code: u32, starts: [u32; file_slots]) -> Int {
  starts[file_of(code)] + index_of(code)
}

// Turns each code into its piece's number on the whole disk. No number may be long.
fn number_all(edit codes: [u32], starts: [u32; file_slots]) {
  claim every at, code in old codes { codes[at] == piece_for(code, starts) }

  codes.parallel_chunks(share, (first, edit some_codes) => {
    invariant every at, code in old codes {
      codes[at] == if at < first { piece_for(code, starts) } else { code }
    }

    number_pieces(edit some_codes, starts)
  })
}

simd fn number_pieces(edit codes: [u32], starts: [u32; file_slots]) {
  claim every at, code in old codes { codes[at] == piece_for(code, starts) }

  var table = starts
  for row in 0..codes.size / lanes {
    invariant every at, code in old codes {
      codes[at] == if at < row * lanes { piece_for(code, starts) } else { code }
    }

    var code = [u32(0); lanes]
    for k in 0..lanes { code[k] = codes[row * lanes + k] }
    for k in 0..lanes { code[k] = table[file_of(code[k])] + index_of(code[k]) }
    for k in 0..lanes { codes[row * lanes + k] = code[k] }
  }

  for done in codes.size.round_down(lanes)..codes.size {
    codes[done] = starts[file_of(codes[done])] + index_of(codes[done])
  }
}

// Numbers any codes, a block at a time, including long numbers and those past their file's end.
// Fails at the first block that's past the end or repeats a piece.
fn number_plainly(
  edit codes: [u32],
  long_numbers: [Int],
  files: Files,
  words: ProofOnly<List<List<u8>>>,
) {
  proved require codes.size == words.size and every at, code in codes { is_code(code, words[at]) }
  proved require long_numbers == long_numbers_in(words) and size_of(words, free_file) == 1
  proved require files.has_every_letter()
  proved require every file in 0..max_files + 1 { files.start(file) == start_of(words, file) }
  claim if makes_sense(words) { succeeds }
  claim if fails problem { problem.is_true_of(words) }
  claim if succeeds { are_numbered(words) and have_homes(words, codes) }

  proof wording.files_follow_on(words)
  proof repeats_are_named(words, files)
  var is_seen = List.filled(codes.size, false), long_count = 0
  for block in 0..codes.size {
    invariant long_count == long_numbers_in(words[..block]).size and is_seen.size == codes.size

    // The codes are rewritten in place, and those from here on are still as they were read.
    invariant every at in block..codes.size { is_code(codes[at], words[at]) }
    invariant every at in 0..block {
      is_numbered(words, words[at]) and codes[at] == home_of(words, words[at])
    }

    invariant every piece in 0..codes.size {
      if is_seen[piece] {
        any at in 0..block { codes[at] == piece }
      }
    }

    code = codes[block]
    (file, number) = (file_of(code), number_of(code, long_numbers, long_count))
    if is_long(code) { long_count += 1 }
    prove file == file_in(words[block]) and number == number_in(words[block])
    piece = if file == free_file {
      files.piece_count()
    } else {
      files.find(file, number) else fail ParseError.out_of_sequence(file, number)
    }

    prove is_numbered(words, words[block]) and piece == home_of(words, words[block])

    // On a good disk, no earlier block has this piece.
    prove every at in 0..block {
      if makes_sense(words) { codes[at] != piece }
    } by {
      // Two words have the same home only if they name the same piece.
      wording.same_home(words, words[at], words[block])
    }

    note_piece(piece, files, edit is_seen)
    codes[block] = u32(piece)
  }
}

fn note_piece(piece: Size, files: Files, edit is_seen: [Bool]) {
  proved require files.has_every_letter()
  claim fails == (old is_seen)[piece]
  claim if fails problem { names_repeat(problem, files, piece) }

  if replace(edit is_seen[piece], true) {
    fail ParseError.repeated(files.file_of(piece), files.number_of(piece))
  }
}
