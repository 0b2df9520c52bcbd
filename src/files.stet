// The files on a disk, and the names of their pieces. B3 is the third piece of file B.

pub const max_files = 26  // Each is named by a letter.

pub type File = Size where it < max_files

// Pieces are numbered from 0 across all the files, in alphabetical order. A file's pieces run from
// its entry in `starts` to the next one, and a letter that isn't used has none.
pub type Files { starts: List<Size> }

// `sizes` has the number of pieces in A, in B, and so on.
pub fn Files.new(sizes: [Size]) -> Files {
  require sizes.size <= max_files

  var starts: List<Size> = [0]
  for file, size in sizes { starts.push(starts[file] + size) }
  Files { starts }
}

// The number of files that have any pieces.
pub fn Files.count(self) -> Size {
  var count = 0
  for file in 1..@starts.size {
    if @starts[file] > @starts[file - 1] { count += 1 }
  }

  count
}

pub fn Files.file_of(self, piece: Size) -> File {
  @starts.partition_point(start => start <= piece) - 1
}

// Returns the piece that has this number in the file, counting from 1.
pub fn Files.find(self, file: File, number: Int) -> Size? {
  end = try @starts.get(file + 1)
  if 1 <= number <= end - @starts[file] { @starts[file] + number - 1 } else { none }
}

pub fn Files.name(self, piece: Size) -> Text {
  var name = ""
  @add_name(piece, edit name)
  name
}

pub fn Files.add_name(self, piece: Size, edit out: Text) {
  file = @file_of(piece)
  out.add("{letter(file)}{piece - @starts[file] + 1}")
}

pub fn letter(file: File) -> Char { Char(u8(file) + 'A') }

test "pieces are named by their files, and unused letters are skipped" {
  files = Files([2, 0, 1])
  expect [0, 1, 2].map(piece => files.name(piece)) == ["A1", "A2", "C1"]
  expect files.count() == 2
  expect files.find(0, 2) == 1 and files.find(2, 1) == 2
  expect [(0, 0), (0, 3), (1, 1), (3, 1)].all(((file, number)) => files.find(file, number) is none)
}
