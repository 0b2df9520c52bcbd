// The keys that terminals send in more than one way.
import bytes
import extra/term_ui as ui

// Some terminals send Backspace as byte 8, which is Ctrl-H.
pub fn is_backspace_pressed() -> Bool {
  ui.is_pressed(:backspace) or ui.is_pressed(:char('h'), mods: :ctrl)
}

// Enter may come as a return (byte 13), a line feed (byte 10, which is Ctrl-J), or both together.
// Both together count twice, unless `drop_line_feed_after_return` has been called first.
pub fn is_enter_pressed() -> Bool {
  ui.is_pressed(:enter) or ui.is_pressed(:char('j'), mods: :ctrl)
}

// A slow link may part the two bytes of one press, but a hand takes longer than this to press
// another Enter.
const max_gap_in_press = 100ms

// When the last key came, if it was a return.
type ReturnTime = Duration?

// Notes the time of each return, and swallows a line feed that ends the same press.
pub fn drop_line_feed_after_return() {
  ui.with_state<ReturnTime>(
    "keys",
    "return",
    none,
    bytes.try_decode<ReturnTime>,
    bytes.encode_to<ReturnTime>,
    (edit return_time) => ui.intercept_keys(event => {
      now = ui.elapsed()
      follows_return = return_time is some(time) and now - time <= max_gap_in_press
      return_time = if event is :key(:enter, _) { now } else { none }
      follows_return and event == :key(:char('j'), :ctrl)
    }),
  )
}
