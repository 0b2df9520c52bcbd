// The transcript's line for each move and each strike.
import arrays
import ./files { Files, Names }
import ./forecast { Event }
import ./numerals { Numerals, batch, max_short }
import ./page { Page }

table opening(event: Event) -> Str {
  :moved or :moved_in_time => ""
  :spoiled                 => "! lightning spoiled the copy of "
  :before_relink           => "! lightning struck before the relink of "
  :after_relink            => "! lightning struck just after the relink of "
}

// Move k takes `pieces[k]` from `blocks[k + 1]` to `blocks[k]`. The last move may not be made. Both
// lists go on for more than a batch after that, with any blocks and pieces of this disk.
pub fn add_lines(files: Files, events: [u8], blocks: [u32], pieces: [u32], edit page: Page) {
  if files.piece_count() >= max_short {
    return add_plainly(files, events, blocks, pieces, edit page)
  }

  var names = Names {}, numbers = Numerals {}, done = 0, first = 0
  while done < events.size {
    names.set(files, pieces[first..][..batch])
    numbers.set(blocks[first..][..batch])

    // No event finishes more than one move, so this many can't run past the batch.
    var move = 0
    while done < events.size and move < moves_per_batch {
      some_events = events[done..].first_items(moves_per_batch - move)
      page.write(some_events.size * line_room, (edit out) => {
        write_lines(some_events, names, numbers, edit move, edit out)
      })

      done += some_events.size
    }

    first += moves_per_batch
  }
}

// A move has two blocks.
const moves_per_batch = batch - 1

const opening_room = 48
const line_room = 160

data Style { opening: [u8; opening_room], opening_size: u8, is_move: Bool, finishes: Bool }

const styles: [Style; 8] = arrays.map([0, 1, 2, 3, 4, 0, 0, 0], code => {
  event = Event.all[code]
  var bytes = [u8(0); opening_room]
  bytes[..opening(event).size].copy_from(opening(event))
  Style {
    opening: bytes,
    opening_size: u8(opening(event).size),
    is_move: event.is_move,
    finishes: event.finishes,
  }
})

// A branch can't foresee lightning. So each line is written with both a strike's opening and a
// move's blocks, and whichever it doesn't have is written over. Returns the size of the text.
simd fn write_lines(
  events: [u8],
  names: Names,
  numbers: Numerals,
  edit next_move: Int,
  edit out: [u8],
) -> Size {
  var size = 0, move = next_move
  for code in events {
    style = styles[code & 7]
    edit line = out[size..][..line_room]
    line[..opening_room].copy_from(style.opening)
    opening_end = Int(style.opening_size & 63)
    name_end = opening_end + names.write(move, edit line[opening_end..])
    line[name_end] = ' '
    line.store_le64(name_end + 1, numbers.digits[move + 1])
    arrow = name_end + 1 + numbers.size(move + 1)
    line[arrow..arrow + 4].copy_from(" -> ")
    line.store_le64(arrow + 4, numbers.digits[move])
    end = name_end + ((arrow + 4 + numbers.size(move) - name_end) & -Int(style.is_move))
    line[end] = '\n'
    size += end + 1
    move += Int(style.finishes)
  }

  next_move = move
  size
}

fn add_plainly(files: Files, events: [u8], blocks: [u32], pieces: [u32], edit page: Page) {
  var move = 0, text = List<u8>()
  for code in events {
    event = Event.all[code]
    text.extend(opening(event))
    files.add_name(pieces[move], edit text)
    if event.is_move {
      text.extend(" {Int(blocks[move + 1]) + 1} -> {Int(blocks[move]) + 1}")
    }

    text.push('\n')
    move += Int(event.finishes)
  }

  page.add(text)
}
