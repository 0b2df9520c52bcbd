// The files on a disk, and the names of their pieces. B3 is the third piece of file B.
import ./numerals { Numerals, batch, max_short }

pub const max_files = 26  // Each is named by a letter.

pub type File = Size where it < max_files

// Pieces are numbered from 0 across all the files, in alphabetical order. A file's pieces run from
// its entry in `starts` to the next one, and a letter that isn't used has none.
pub type Files { starts: List<Size>, largest_size: Size }

// `sizes` has the number of pieces in A, in B, and so on.
pub fn Files.new(sizes: [Size]) -> Files {
  require sizes.size <= max_files
  claim result.starts.size == sizes.size + 1 and result.starts[0] == 0
  claim every file, size in sizes { result.starts[file + 1] == result.starts[file] + size }

  var starts: List<Size> = [0]
  for file, size in sizes { starts.push(starts[file] + size) }
  Files { starts, largest_size: sizes.max() else 0 }
}

// The number of the file's first piece.
pub spec fn Files.start(self, file: Int) -> Int { @starts.get(file) else @starts.last() else 0 }

pub spec fn Files.has_every_letter(self) -> Bool { @starts.size == max_files + 1 }

// The number of files that have any pieces.
pub fn Files.count(self) -> Size {
  var count = 0
  for file in 1..@starts.size {
    if @starts[file] > @starts[file - 1] { count += 1 }
  }

  count
}

pub fn Files.file_of(self, piece: Size) -> File {
  @starts.partition_point(start => start <= piece) - 1
}

// Whether the piece begins a file. The free block, which follows the last piece, stands alone too.
pub fn Files.is_first(self, piece: Size) -> Bool { @starts.has(piece) }

// Returns the piece that has this number in the file, counting from 1.
pub fn Files.find(self, file: File, number: Int) -> Size? {
  end = try @starts.get(file + 1)
  if 1 <= number <= end - @starts[file] { @starts[file] + number - 1 } else { none }
}

pub fn Files.piece_count(self) -> Size { @starts[@starts.size - 1] }

// The piece's number in its file, counting from 1.
pub fn Files.number_of(self, piece: Size) -> Int { piece - @starts[@file_of(piece)] + 1 }

pub fn Files.name(self, piece: Size) -> Text { "{letter(@file_of(piece))}{@number_of(piece)}" }

pub fn Files.add_name(self, piece: Size, edit out: List<u8>) {
  file = @file_of(piece)
  out.push(u8(file) + 'A')
  out.extend_number(piece - @starts[file] + 1, 10)
}

pub fn Files.longest_name(self) -> Size { 1 + "{@largest_size}".size }

pub fn Files.has_short_names(self) -> Bool { @largest_size <= max_short }

const lanes = 16

// A byte, in a lane of 32 bits.
pub type Letter = u32 where it < 256

// The names of a batch of pieces.
pub data Names { letters: [Letter; batch] = [0; batch], numbers: Numerals = Numerals {} }

// The free block's name is a dot.
pub simd fn Names.set(edit self, files: Files, pieces: [u32]) {
  require pieces.size == batch, files.has_short_names()

  // Each lane does a binary search of this table, in which the free block follows the last letter.
  // Its size is the power of two that the search's five levels cover.
  var starts = [u32.max_value(); 32], indexes = [u32(0); batch], has_free: u32 = 0
  for file in 0..=max_files {
    starts[file] = u32(files.starts[min(file, files.starts.size - 1)])
  }

  for row in 0..batch / lanes {
    var piece = [u32(0); lanes], file = [u32(0); lanes]
    for k in 0..lanes { piece[k] = pieces[row * lanes + k] }
    for level in 0..5 {
      for k in 0..lanes {
        later = file[k] | (u32(16) >> level)
        file[k] = if starts[Int(later)] <= piece[k] { later } else { file[k] }
      }
    }

    for k in 0..lanes { piece[k] -= starts[Int(file[k])] }
    for k in 0..lanes { indexes[row * lanes + k] = piece[k] }
    for k in 0..lanes { @letters[row * lanes + k] = file[k] + 'A' }
  }

  @numbers.set(indexes)
  for letter in @letters { has_free |= u32(letter > 'Z') }
  if has_free != 0 {
    for at in 0..batch {
      if @letters[at] > 'Z' { (@letters[at], @numbers.sizes[at]) = ('.', 0) }
    }
  }
}

// Returns the name's size. It may write over the bytes after the name.
pub inline fn Names.write(self, at: Size, edit out: [u8]) -> Size {
  require at < batch, out.size >= 9

  out[0] = u8(@letters[at])
  out.store_le64(1, @numbers.digits[at])
  1 + Int(@numbers.sizes[at])
}

pub fn letter(file: File) -> Char { Char(u8(file) + 'A') }

test "pieces are named by their files, and unused letters are skipped" {
  files = Files([2, 0, 1])
  expect [0, 1, 2].map(piece => files.name(piece)) == ["A1", "A2", "C1"]
  expect files.count() == 2
  expect files.find(0, 2) == 1 and files.find(2, 1) == 2
  expect [(0, 0), (0, 3), (1, 1), (3, 1)].all(((file, number)) => files.find(file, number) is none)
}
