// Draws the disk in bands of twelve blocks, each above the piece that belongs there.
import extra/tui { Color, Frame, Style }
import ./app { App }
import ./files { Files }
import ./playback { Playback }

pub const blocks_per_band = 12

const band_height = 4
const block_width = 4
const block_pitch = 6  // This leaves room for the cursor on each side.
const margin = 6

pub const width = margin + blocks_per_band * block_pitch

// One for each file of the largest level. They're all light, so black text shows on them.
const file_colors: [u8; 8] = [203, 75, 221, 114, 177, 215, 80, 218]

const unlit: Color = :numbered(240)
const faint = Style { color: :numbered(244) }

pub fn height(app: App) -> Size {
  app.layout().block_count().ceil_div(blocks_per_band) * band_height
}

// The column and row of a block's top left corner, on a board that starts at the row `top`.
pub fn corner(block: Size, top: Int) -> (Int, Int) {
  (margin + 1 + block % blocks_per_band * block_pitch, top + block / blocks_per_band * band_height)
}

// What a block looks like. A copy that's under way or spoiled has filled only its first columns.
type Face = free | whole(piece: Size) | partial(piece: Size, columns: Size, filler: Str)

pub fn draw(edit frame: Frame, top: Int, app: App, playback: Playback?) {
  is_dark = playback is some(shown) and shown.is_dark()
  wanted = app.plan.owners()
  for block, owner in app.layout().owners() {
    (column, row) = corner(block, top)
    if block % blocks_per_band == 0 {
      for line, label in ["block", "holds", "goal"] { frame.put(0, row + line, label, faint) }
    }

    settled: Face = if block == app.layout().free_block() { :free } else { :whole(owner) }
    face = if playback is some(shown) { face_during(shown, block) else settled } else { settled }
    draw_block(edit frame, (column, row), block, face, app.files, is_dark)
    draw_goal(edit frame, column, row + 2, wanted[block], app, is_dark)

    is_home = if face is :whole(piece) { app.plan.links[piece] == block } else { false }
    if is_home and not is_dark {
      frame.put(column + block_width, row + 2, "✓", Style { color: :green, bold: true })
    }
  }

  if not app.game.is_won() { draw_cursor(edit frame, corner(app.cursor, top)) }
}

// Returns none if the block already looks as it will when the playback ends.
fn face_during(playback: Playback, block: Size) -> Face? {
  attempt = playback.attempt
  if playback.phase is :copying(percent) {
    if block == attempt.from { return :whole(attempt.piece) }
    if block == attempt.to {
      return :partial(attempt.piece, percent * block_width / 100, "·")
    }
  } else if block == attempt.to and not attempt.has_moved {
    copied = if attempt.cut is some(:during_copy(bytes, _)) { bytes } else { 8 }
    return :partial(attempt.piece, copied * block_width / 8, "▒")
  }

  none
}

// With the power off, only the block that was being written keeps its color.
fn draw_block(
  edit frame: Frame,
  at: (Int, Int),
  block: Size,
  face: Face,
  files: Files,
  is_dark: Bool,
) {
  (column, row) = at
  number = cell("{block + 1}")
  match face {
    :free => {
      frame.put(column, row, number, faint)
      frame.put(column, row + 1, "free", Style { bold: true })
    }
    :whole(piece) => {
      color: Color = if is_dark { unlit } else { color_of(files, piece) }
      draw_tile(edit frame, at, number, cell(files.name(piece)), color)
    }
    :partial(piece, columns, filler) => {
      color = color_of(files, piece)
      for line in 0..2 {
        frame.put(column, row + line, filler.repeat(block_width), Style { color })
      }

      draw_tile(edit frame, at, number[..columns], cell(files.name(piece))[..columns], color)
    }
  }
}

fn draw_tile(edit frame: Frame, at: (Int, Int), number: Str, name: Str, background: Color) {
  (column, row) = at
  frame.put(column, row, number, Style { color: :numbered(237), background })
  frame.put(column, row + 1, name, Style { color: :numbered(16), background, bold: true })
}

fn draw_goal(edit frame: Frame, column: Int, row: Int, piece: Size, app: App, is_dark: Bool) {
  if piece == app.layout().piece_count() { return frame.put(column, row, "free", faint) }
  color: Color = if is_dark { unlit } else { color_of(app.files, piece) }
  frame.put(column, row, cell(app.files.name(piece)), Style { color })
}

fn draw_cursor(edit frame: Frame, at: (Int, Int)) {
  (column, row) = at
  for line, (left, right) in [("┏", "┓"), ("┗", "┛")] {
    frame.put(column - 1, row + line, left, Style { bold: true })
    frame.put(column + block_width, row + line, right, Style { bold: true })
  }
}

fn cell(text: Str) -> Text { " {text}".pad_end(block_width) }

fn color_of(files: Files, piece: Size) -> Color { :numbered(file_colors[files.file_of(piece)]) }
