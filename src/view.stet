// The game's screen and its keys.
import extra/term_ui as ui
import extra/tui { Frame, Run, Style }
import ./app { App }
import ./board
import ./game { Attempt }
import ./keys
import ./levels { last_level }
import ./packing
import ./playback { Playback }
import ./sky

// The title, the score, the news and the help.
const rows_of_text = 7

const max_sky_rows = 6
const frame_time = 60ms

const bold = Style { bold: true }

pub fn show(edit state: App) {
  ui.with_size((columns, rows) => {
    needed = (board.width + 2, board.height(state) + rows_of_text)
    if columns < needed.0 or rows < needed.1 {
      ui.text("This level needs a terminal of {needed.0} by {needed.1}. Enlarge it, or press q.")
    } else {
      sky_rows = min(rows - needed.1, max_sky_rows)
      ui.column(width: :fixed(needed.0), padding: (1, 0), () => page(state, sky_rows))
      handle_keys(edit state)
    }
  })

  if ui.is_pressed(:char('q')) { ui.quit() }
}

fn page(state: App, sky_rows: Size) {
  // The timer's only job is to make the view run again.
  _ = ui.every("frame", frame_time)
  now = ui.elapsed()
  playing = state.playback(now)
  ui.row(() => {
    ui.label(
      "Level {state.level} of {last_level}: {levels.recipe_for(state.level).name}",
      style: bold,
    )
    ui.spacer()
    ui.label("seed {state.seed}", style: Style { dim: true })
  })

  ui.canvas(height: :fixed(sky_rows + 1 + board.height(state)), (edit frame) => {
    draw_scene(edit frame, sky_rows, state, playing, now)
  })

  ui.styled_text(score(state), wraps: false)
  ui.column(height: :fixed(3), () => ui.text(news(state, playing)))
  ui.label(help(state), style: Style { dim: true })
}

fn draw_scene(edit frame: Frame, sky_rows: Size, state: App, playing: Playback?, now: Duration) {
  top = sky_rows + 1
  is_flash = playing?.phase == :flash
  rain = if state.game.is_won() and playing is none { 0 } else { state.game.storm.chance }
  sky.draw(edit frame, sky_rows, rain, now, is_flash)
  board.draw(edit frame, top, state, playing)
  if is_flash and playing is some(shown) {
    (column, row) = board.corner(shown.attempt.to, top)
    sky.draw_bolt(edit frame, column, row)
  }
}

fn handle_keys(edit state: App) {
  if ui.is_pressed(:char('r')) { state.restart() }
  if state.game.is_won() {
    if ui.is_pressed(:char('n')) { state.next_level() }
    return
  }

  if ui.is_pressed(:left) { state.step_cursor(-1) }
  if ui.is_pressed(:right) { state.step_cursor(1) }
  if ui.is_pressed(:up) { state.step_cursor(-board.blocks_per_band) }
  if ui.is_pressed(:down) { state.step_cursor(board.blocks_per_band) }
  for digit in 0..=9 {
    if ui.is_pressed(:char(Char(u8(digit) + '0'))) { state.type_digit(digit) }
  }

  if keys.is_backspace_pressed() { state.clear_typed() }
  keys.drop_line_feed_after_return()
  if keys.is_enter_pressed() or ui.is_pressed(:char(' ')) { state.move_chosen(ui.elapsed()) }
  if ui.is_pressed(:char('u')) { state.undo() }
  if ui.is_pressed(:char('h')) { state.hint() }
  if ui.is_pressed(:char('[')) { state.swap_in_plan(:left) }
  if ui.is_pressed(:char(']')) { state.swap_in_plan(:right) }
}

fn help(state: App) -> Text {
  if state.game.is_won() {
    next = if state.level < last_level { "next level" } else { "new storm" }
    return "n {next}   r replay   q quit"
  }

  if state.typed?.number is some(number) {
    return "Block {number}_   Enter move   Backspace cancel"
  }

  plan = if state.is_any_order() { "[ ] plan  " } else { "" }
  "Arrows/number choose  Enter move  u undo  {plan}h hint  r restart  q quit"
}

fn score(state: App) -> List<Run> {
  game = state.game
  wasted = game.wasted_moves()
  pace = if wasted == 0 {
    Run { text: "on par", style: Style { color: :green } }
  } else {
    Run { text: "{wasted} over", style: Style { color: :red } }
  }

  [
    Run { text: "Moves {game.moves}   Par {game.par}   ", style: bold },
    pace,
    Run { text: "   Strikes {game.strikes}   Lightning {game.storm.chance}%" },
  ]
}

fn news(state: App, playing: Playback?) -> Text {
  match state.news {
    :attempt(_) if playing is some(shown) => playback_news(state, shown)
    _ if state.game.is_won() => victory(state)
    :instructions => instructions(state)
    :attempt(attempt) => attempt_news(state, attempt)
    :hint(piece, has_changed_plan) => hint_news(state, piece, has_changed_plan)
    :chose_free_block => "That's the free block. Choose the piece to copy into it."
    :no_such_block(number) => "There's no block {number}."
    :went_back(piece, to) => "{state.files.name(piece)} went back to block {to + 1}."
    :nothing_to_undo => "There's no move to take back."
  }
}

fn instructions(state: App) -> Text {
  if state.is_any_order() {
    return "Pack each file's pieces side by side, from 1 up, with the files in any order.\n"
      + "A move copies a piece into the free block. The goal row is only your plan:\n"
      + "[ and ] swap its file or free block at the cursor to the left or right."
  }

  "Get each piece above its goal. A move copies one piece into the free block, "
    + "and frees its old place. A move that lightning interrupts isn't counted."
}

fn hint_news(state: App, piece: Size, has_changed_plan: Bool) -> Text {
  name = state.files.name(piece)
  advice = if state.plan.links[piece] == state.layout().free_block() {
    "{name} belongs in the free block, so bring it home."
  } else {
    "Nothing belongs in the free block. Park {name} there to open its cycle."
  }

  if not has_changed_plan { return advice }
  "Changed your plan to the nearest order: {packing.order_of(state.files, state.plan)}\n{advice}"
}

fn playback_news(state: App, shown: Playback) -> Text {
  if shown.is_dark() { return "CRACK! The power is out." }
  "Copying {state.files.name(shown.attempt.piece)} to block {shown.attempt.to + 1}."
}

fn attempt_news(state: App, attempt: Attempt) -> Text {
  name = state.files.name(attempt.piece)
  cut = attempt.cut else return "{name} moved from block {attempt.from + 1} to {attempt.to + 1}."
  what = match cut {
    :during_copy(_, _) => "Lightning spoiled the copy of {name}! No move counted, so try again."
    :before_relink => "Lightning struck before {name} was relinked! No move counted, so try again."
    :after_relink => "Lightning struck, but {name} had just been relinked. The move stands."
  }

  "{what}\nAfter recovery, {read_back(state)}."
}

fn victory(state: App) -> Text {
  stars = "★".repeat(state.stars()) + "☆".repeat(3 - state.stars())
  over_par = state.game.moves - state.game.par
  result = if over_par == 0 { "at par" } else { "{over_par.with_noun("move", "moves")} over par" }
  help = if state.had_help { ", with help" } else { "" }
  ending = if state.level == last_level {
    "\nThat was the last level. The storm has passed."
  } else {
    ""
  }

  "{stars} Sorted {result}{help}, and {read_back(state)}.{ending}"
}

fn read_back(state: App) -> Text {
  "{state.game.disk.count_whole_pieces()} of {state.layout().piece_count()} pieces read back whole"
}
