// Packed layouts, in which each file's pieces lie side by side, and the orders that name them.
import ./files { Files, letter }
import ./layout { Layout }

// Each piece but a file's first is in the block after the one before it. That leaves no room for
// the free block inside a file.
pub spec fn is_packed(files: Files, links: [u32]) -> Bool {
  every piece in 1..links.size {
    files.is_first(piece) or links[piece] == links[piece - 1] + 1
  }
}

// The files' letters and a dot for the free block, as in "B . A".
pub fn order_of(files: Files, packed: Layout) -> Text {
  packed.owners()
    .filter(piece => files.is_first(piece))
    .map(piece => {
      if piece == packed.piece_count() { "." } else { "{letter(files.file_of(piece))}" }
    })
    .join(" ")
}
