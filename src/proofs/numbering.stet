// Why a repeated piece is reported by the name that the text gives it.
part of numbering

pub spec fn names_repeat(problem: ParseError, files: Files, piece: Int) -> Bool {
  problem is :repeated(file, number)
    and files.start(file) <= piece < files.start(file + 1)
    and number == piece - files.start(file) + 1
}

// The name that's given to a repeated piece is that of any word with its home.
pub proof fn repeats_are_named(words: [List<u8>], files: Files) {
  require every file in 0..max_files + 1 { files.start(file) == start_of(words, file) }
  claim every word in words {
    every file in 0..max_files {
      if is_numbered(words, word)
          and files.start(file) <= home_of(words, word) < files.start(file + 1) {
        file_in(word) == file
      }
    }
  }
}
