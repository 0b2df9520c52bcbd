// The transcript's line for each move and each strike.
import ./files { Files, Names }
import ./forecast { Outcome, Strike, move_of, moves_before, outcome_number }
import ./game { Attempt }
import ./numerals { Numerals, batch, max_short }
import ./page { Page }

table opening(outcome: Outcome) -> Str {
  :calm          => ""
  :spoiled       => "! lightning spoiled the copy of "
  :before_relink => "! lightning struck before the relink of "
  :after_relink  => "! lightning struck just after the relink of "
}

// The lines for one attempt of a game.
pub fn add_attempt(files: Files, attempt: Attempt, edit text: Text) {
  name = files.name(attempt.piece)
  if attempt.has_moved { text.add("{name} {attempt.from + 1} -> {attempt.to + 1}\n") }
  if attempt.cut is not none {
    text.add("{opening(forecast.outcome_of(attempt.cut))}{name}\n")
  }
}

// Move k takes `pieces[k]` from `blocks[k + 1]` to `blocks[k]`. Both lists go on for a batch after
// the last move, with any blocks and pieces of this disk.
pub data Moves { count: Size, blocks: [u32], pieces: [u32] }

// A move has two blocks.
const moves_per_batch = batch - 1

// The room that a line needs, if its digits are stored eight at a time.
const move_room = 32
const strike_room = 64

pub fn add_lines(files: Files, moves: Moves, strikes: [Strike], edit page: Page) {
  if files.piece_count() >= max_short { return add_plainly(files, moves, strikes, edit page) }
  page.reserve(likely_size(files, moves.count, strikes.size) + batch * strike_room)
  var names = Names {}, blocks = Numerals {}, rest = strikes
  for first in 0..moves.count by moves_per_batch {
    count = min(moves_per_batch, moves.count - first)
    names.set(files, moves.pieces[first..][..batch])
    blocks.set(moves.blocks[first..][..batch])
    some_strikes = rest[..rest.partition_point(strike => move_of(strike) < first + count)]
    rest = rest[some_strikes.size..]

    // A branch can't foresee lightning. So the moves are written first, with gaps for the strikes.
    var gaps = [u32(0); batch]
    origin = forecast.strike(first, :calm)
    measure_gaps(some_strikes, origin, names, edit gaps)
    page.write(count * move_room + (some_strikes.size + 1) * strike_room, (edit out) => {
      size = write_moves(count, names, blocks, edit gaps, edit out)
      write_strikes(some_strikes, origin, names, edit gaps, edit out)
      size
    })
  }
}

fn likely_size(files: Files, moves: Size, strikes: Size) -> Size {
  name = files.longest_name()
  block = "{files.piece_count() + 1}".size
  moves * (name + 2 * block + "  -> \n".size) + strikes * (opening(:before_relink).size + name + 1)
}

// Takes numbers of any size.
fn add_plainly(files: Files, moves: Moves, strikes: [Strike], edit page: Page) {
  var text = List<u8>(), done = 0
  for move in 0..=moves.count {
    while done < strikes.size and moves_before(strikes[done]) == move {
      text.extend(opening(Outcome.all[outcome_number(strikes[done])]))
      files.add_name(moves.pieces[move_of(strikes[done])], edit text)
      text.push('\n')
      done += 1
    }

    if move == moves.count { break }
    files.add_name(moves.pieces[move], edit text)
    text.push(' ')
    text.extend_number(Int(moves.blocks[move + 1]) + 1, 10)
    text.extend(" -> ")
    text.extend_number(Int(moves.blocks[move]) + 1, 10)
    text.push('\n')
  }

  page.add(text)
}

type OpeningSize = Int where 32 <= it <= 48

// An opening is written as its first 32 bytes and its last 16, which may overlap. `unused` pads
// it to 64 bytes.
data Opening { start: [u8; 32], end: [u8; 16], size: OpeningSize, unused: Int = 0 }

// They're in the order of the outcomes. A calm attempt has no line, so its place is only filled.
const openings = [
  parts_of(:spoiled),
  parts_of(:spoiled),
  parts_of(:before_relink),
  parts_of(:after_relink),
]

fn parts_of(outcome: Outcome) -> Opening {
  text = opening(outcome).bytes
  var parts = Opening { start: [0; 32], end: [0; 16], size: text.size }
  parts.start.copy_from(text.first_items(32))
  parts.end.copy_from(text.last_items(16))
  parts
}

// Adds up the size of the strikes' lines that come before each move.
fn measure_gaps(strikes: [Strike], origin: Strike, names: Names, edit gaps: [u32; batch]) {
  for later in strikes {
    strike = later - origin
    size = openings[outcome_number(strike)].size + Int(names.numbers.sizes[move_of(strike)]) + 2
    edit gap = gaps[moves_before(strike)]
    gap += u32(size)
  }
}

// Replaces each gap's size with its position, and returns the size of the whole text.
fn write_moves(
  count: Size,
  names: Names,
  blocks: Numerals,
  edit gaps: [u32; batch],
  edit out: [u8],
) -> Size {
  require count <= moves_per_batch

  var size: Size = 0, target = blocks.digits[0], target_size = Int(blocks.sizes[0])
  for move in 0..count {
    start = size + replace(edit gaps[move], u32(size))
    out.prefetch(start + 1024)
    edit line = out[start..start + move_room]
    name_end = names.write(move, edit line)
    (source, source_size) = (blocks.digits[move + 1], Int(blocks.sizes[move + 1]))
    line[name_end] = ' '
    line.store_le64(name_end + 1, source)
    arrow = name_end + 1 + source_size
    line.store_le32(arrow, arrow_bytes)
    line.store_le64(arrow + 4, target)
    line[arrow + 4 + target_size] = '\n'
    (size, target, target_size) = (start + arrow + 5 + target_size, source, source_size)
  }

  size + replace(edit gaps[count], u32(size))
}

const arrow_bytes = " -> ".bytes.load_le32(0)

// The next line is there already, so each line is written from its end, and nothing goes past that.
fn write_strikes(
  strikes: [Strike],
  origin: Strike,
  names: Names,
  edit gaps: [u32; batch],
  edit out: [u8],
) {
  for later in strikes {
    strike = later - origin
    move = move_of(strike)
    parts = openings[outcome_number(strike)]
    (digits, digit_count, letter) =
      (names.numbers.digits[move], Int(names.numbers.sizes[move]), names.letters[move])
    end = parts.size + 1 + digit_count
    edit gap = gaps[moves_before(strike)]
    edit line = out[gap..Int(gap) + strike_room]
    gap += u32(end + 1)
    line[end] = '\n'
    line.store_le64(end - 8, digits.rotate_right(8 * digit_count))
    line[parts.size] = u8(letter)
    line[parts.size - 16..parts.size].copy_from(parts.end)
    line[..32].copy_from(parts.start)
  }
}
