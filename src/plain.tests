// The first, plain versions of the code that has been tuned, for tests to compare it with.
import random { Rng }
import ./files { Files }
import ./layout { Layout }
import ./puzzle { Puzzle }

pub fn shuffled(start: Rng, blocks: Size) -> Puzzle {
  var rng = start, links = List.filled_by(blocks, block => u32(block))
  var sizes: List<Size> = List.filled(min((blocks - 1).isqrt(), 26), 1)
  for _ in sizes.size..blocks - 1 { sizes[rng.below(sizes.size)] += 1 }
  rng.shuffle(edit links)
  Puzzle.of(Files(sizes), Layout.of(links) else panic("a shuffle keeps every block"))
}

pub fn text(files: Files, owners: [u32]) -> Text {
  var text = ""
  for block, owner in owners {
    text.add(if owner == files.piece_count() { "." } else { files.name(owner) })
    ends_line = (block + 1) % 12 == 0 or block + 1 == owners.size
    text.push(if ends_line { '\n' } else { ' ' })
  }

  text
}
