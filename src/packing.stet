// Packed layouts, in which each file's pieces lie side by side, and the orders that name them.
import ./files { Files, letter }
import ./layout { Layout }

// Each piece but a file's first is in the block after the one before it. That leaves no room for
// the free block inside a file.
pub spec fn is_packed(files: Files, links: [u32]) -> Bool {
  every piece in 1..links.size {
    files.is_first(piece) or links[piece] == links[piece - 1] + 1
  }
}

// The files' letters and a dot for the free block, as in "B . A".
pub fn order_of(files: Files, packed: Layout) -> Text {
  packed.owners()
    .filter(piece => files.is_first(piece))
    .map(piece => {
      if piece == packed.piece_count() { "." } else { "{letter(files.file_of(piece))}" }
    })
    .join(" ")
}

pub type Side = left | right

// Swaps the file, or the free block, that has this block with its neighbour. Returns none if it has
// no neighbour on that side.
pub fn swapped(files: Files, packed: Layout, block: Size, side: Side) -> Layout? {
  require block < packed.links.size
  proved require is_packed(files, packed.links)
  claim if result is some(after) {
    after.links.size == packed.links.size and is_packed(files, after.links)
  }

  owners = packed.owners()
  (start, end) = (start_of(files, owners, block), end_of(files, owners, block))
  match side {
    :left if start > 0 => exchanged(packed, start_of(files, owners, start - 1), start, end)
    :right if end < owners.size => exchanged(packed, start, end, end_of(files, owners, end))
    else => none
  }
}

// The first block of the file that has this one.
fn start_of(files: Files, owners: [u32], block: Size) -> Size {
  var start = block
  while not files.is_first(owners[start]) { start -= 1 }
  start
}

// The block after that file's last.
fn end_of(files: Files, owners: [u32], block: Size) -> Size {
  var end = block + 1
  while end < owners.size and not files.is_first(owners[end]) { end += 1 }
  end
}

// What lies from `start` up to `middle` trades places with what lies from there up to `end`.
fn exchanged(layout: Layout, start: Size, middle: Size, end: Size) -> Layout {
  links = layout.links.map(block => {
    if start <= block < middle { return u32(block + end - middle) }
    if middle <= block < end { u32(block - middle + start) } else { block }
  })

  Layout.of(links) else panic("each block still has one piece")
}
