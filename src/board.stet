// Draws the disk in bands of twelve blocks, each above the piece that belongs there.
import extra/tui { Color, Frame, Style }
import ./app { App }
import ./files { Files }

pub const blocks_per_band = 12

const band_height = 4
const block_width = 4
const block_pitch = 6  // This leaves room for the cursor on each side.
const margin = 6

pub const width = margin + blocks_per_band * block_pitch

// One for each file of the largest level. They're all light, so black text shows on them.
const file_colors: [u8; 8] = [203, 75, 221, 114, 177, 215, 80, 218]

const faint = Style { color: :numbered(244) }

pub fn height(app: App) -> Size {
  app.layout().block_count().ceil_div(blocks_per_band) * band_height
}

// The column and row of a block's top left corner, on a board that starts at the row `top`.
pub fn corner(block: Size, top: Int) -> (Int, Int) {
  (margin + 1 + block % blocks_per_band * block_pitch, top + block / blocks_per_band * band_height)
}

pub fn draw(edit frame: Frame, top: Int, app: App) {
  for block, owner in app.layout().owners() {
    (column, row) = corner(block, top)
    if block % blocks_per_band == 0 {
      for line, label in ["block", "holds", "goal"] { frame.put(0, row + line, label, faint) }
    }

    if block == app.layout().free_block() {
      draw_free(edit frame, column, row, block)
    } else {
      draw_piece(edit frame, column, row, block, app.files, owner)
    }

    draw_goal(edit frame, column, row + 2, block, app)
  }

  if not app.game.is_won() { draw_cursor(edit frame, corner(app.cursor, top)) }
}

fn draw_free(edit frame: Frame, column: Int, row: Int, block: Size) {
  frame.put(column, row, cell("{block + 1}"), faint)
  frame.put(column, row + 1, "free", Style { bold: true })
}

fn draw_piece(edit frame: Frame, column: Int, row: Int, block: Size, files: Files, piece: Size) {
  style = Style { color: :numbered(16), background: color_of(files, piece) }
  frame.put(column, row, cell("{block + 1}"), Style { ..style, color: :numbered(238) })
  frame.put(column, row + 1, cell(files.name(piece)), Style { ..style, bold: true })
}

fn draw_goal(edit frame: Frame, column: Int, row: Int, block: Size, app: App) {
  if block == app.layout().piece_count() {
    frame.put(column, row, "free", faint)
  } else {
    frame.put(column, row, cell(app.files.name(block)), Style { color: color_of(app.files, block) })
  }

  if app.layout().links[block] == block {
    frame.put(column + block_width, row, "✓", Style { color: :green, bold: true })
  }
}

fn draw_cursor(edit frame: Frame, at: (Int, Int)) {
  (column, row) = at
  for line, (left, right) in [("┏", "┓"), ("┗", "┛")] {
    frame.put(column - 1, row + line, left, Style { bold: true })
    frame.put(column + block_width, row + line, right, Style { bold: true })
  }
}

fn cell(text: Str) -> Text { " {text}".pad_end(block_width) }

fn color_of(files: Files, piece: Size) -> Color { :numbered(file_colors[files.file_of(piece)]) }
