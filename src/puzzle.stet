// A jumbled disk, and how it's written as text: a word for each block in order, which is a piece's
// name or a dot for the free block, as in "B1 A2 . A1".
import ./cycles { is_shuffle }
import ./files { Files, Names }
import ./layout { Layout }
import ./numerals { batch }
import ./page { Page }

// `owners` has the piece in each block. The free block has the number after the last piece's.
pub data Puzzle { files: Files, owners: List<u32> }

const words_per_line = 12

pub fn Puzzle.of(take files: Files, layout: Layout) -> Puzzle {
  Puzzle { files, owners: layout.owners() }
}

pub fn Puzzle.layout(self) -> Layout {
  claim result.links.size == @owners.size
  claim if is_shuffle(@owners) {
    every block, owner in @owners { result.links[owner] == block }
  }

  var links = List.filled(@owners.size, u32(0))
  for block, owner in @owners { links[owner] = u32(block) }
  Layout.of(links) else panic("each piece is in one block")
}

// The text is made a page at a time, so that cores can share the work and none of it is kept.
const blocks_per_page = 32 * batch

pub fn Puzzle.page_count(self) -> Size { @owners.size.ceil_div(blocks_per_page) }

// A page past the last is empty.
pub fn Puzzle.write_page(self, number: Size, edit page: Page) {
  if number < @page_count() {
    add_text(@files, @owners.chunk_up_to(number, blocks_per_page), edit page)
  }
}

pub fn Puzzle.text(self) -> Text {
  var page = Page()
  add_text(@files, @owners, edit page)
  page.text().utf8_lossy()
}

// The room that a word needs, if its digits are stored eight at a time.
const word_room = 17

fn add_text(files: Files, owners: [u32], edit page: Page) {
  var names = Names {}
  is_short = files.has_short_names()
  page.reserve(owners.size * (files.longest_name() + 1) + batch * word_room)
  for some_owners in owners.chunks(batch) {
    if is_short and some_owners.size == batch {
      names.set(files, some_owners)
      page.write(batch * word_room, (edit out) => write_lines(names, edit out))
    } else {
      var text = List<u8>()
      add_lines(files, some_owners, edit text)
      page.add(text)
    }
  }
}

// Returns the size of the text.
fn write_lines(names: Names, edit out: [u8]) -> Size {
  require out.size == batch * word_room

  var size = 0
  for line in 0..batch / words_per_line {
    edit words = out[size..][..words_per_line * word_room]
    var end = 0
    for word in 0..words_per_line {
      end += names.write(line * words_per_line + word, edit words[end..])
      words[end] = if word + 1 == words_per_line { '\n' } else { ' ' }
      end += 1
    }

    size += end
  }

  size
}

fn add_lines(files: Files, owners: [u32], edit out: List<u8>) {
  for at, owner in owners {
    if owner == files.piece_count() { out.push('.') } else { files.add_name(owner, edit out) }
    out.push(if (at + 1) % words_per_line == 0 or at + 1 == owners.size { '\n' } else { ' ' })
  }
}
