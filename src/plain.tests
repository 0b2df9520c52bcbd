// The first, plain versions of the code that has been tuned, for tests to compare it with.
import ./files { Files }

pub fn text(files: Files, owners: [u32]) -> Text {
  var text = ""
  for block, owner in owners {
    text.add(if owner == files.piece_count() { "." } else { files.name(owner) })
    ends_line = (block + 1) % 12 == 0 or block + 1 == owners.size
    text.push(if ends_line { '\n' } else { ' ' })
  }

  text
}
