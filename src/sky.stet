// Draws the clouds, the rain and the lightning. It's only decoration, and has no say in the storm.
import random
import extra/tui { Frame, Style }
import ./storm { Percent }

const cloud_tops = "  ▁▂▄▅▆▆▅▄▃▄▆▇██▇▆▄▃▂▁▁▂▃▅▆▆▅▃▂▁   ▁▃▄▅▅▄▄▅▇███▇▅▄▄▅▅▄▂▁▁▂▃▄▄▃▁"
const cloud_bases = "▀▀▀██████▀▀███████████▀▀▀███████▀▀▀▀▀████████▀▀██████████▀▀▀███▀"
const cloud_rows = 2

const drift_time = 700ms
const fall_time = 120ms

// Fills the first `rows` of the frame. A worse storm has heavier rain.
pub fn draw(edit frame: Frame, rows: Size, chance: Percent, now: Duration, is_lit: Bool) {
  cloud = Style { color: :numbered(if is_lit { 253 } else { 240 }) }
  drift = now.ms() / drift_time.ms()
  for row, pattern in [cloud_tops, cloud_bases].first_items(rows) {
    frame.put(-(drift % pattern.char_count()), row, pattern.repeat(3), cloud)
  }

  // Each row shows what the one above it showed a moment ago, blown one column to the left.
  fallen = now.ms() / fall_time.ms()
  for row in cloud_rows..rows {
    var rng = random.new(fallen - row)
    for column in 0..frame.columns + row {
      if rng.below(250) < chance {
        frame.put(column - row, row, "/", Style { color: :numbered(67) })
      }
    }
  }
}

// A zigzag from the clouds to just above this cell. Each stroke slants left, and then kicks back.
pub fn draw_bolt(edit frame: Frame, column: Int, row: Int) {
  style = Style { color: :numbered(227) }
  frame.put(column + 1, row - 1, "▟▘", style)
  for step in 1..row - 1 {
    (indent, stroke) = [(2, "▟▛"), (0, "▟███▛"), (1, "▟█▛")][(step - 1) % 3]
    frame.put(column + indent + (step - 1) / 3, row - 1 - step, stroke, style)
  }
}
