// A move is decided at once, and then played back slowly enough to watch. Keys work meanwhile, and
// the next move cuts the playback short, so it never holds the player up.
import ./game { Attempt }

pub type Phase =
  | copying(percent: Int)
  | flash     // The bolt is on the screen.
  | blackout  // The power is off, and the disk is as the cut left it.

pub data Playback { attempt: Attempt, phase: Phase }

const copy_time = 240ms
const flash_time = 300ms
const blackout_time = 700ms

// Returns what to show this long after the move began, or none once it's all over.
pub fn at(attempt: Attempt, age: Duration) -> Playback? {
  copy_end = if attempt.cut is some(:during_copy(bytes, _)) {
    copy_time * bytes / 8
  } else {
    copy_time
  }

  if age < copy_end {
    return Playback { attempt, phase: :copying(100 * age.ms() / copy_time.ms()) }
  }

  if attempt.cut is none or age >= copy_end + flash_time + blackout_time { return none }
  Playback { attempt, phase: if age < copy_end + flash_time { :flash } else { :blackout } }
}

pub fn Playback.is_dark(self) -> Bool { @phase is :flash | :blackout }

test "a copy runs as far as its cut, and only a cut puts the lights out" {
  calm = Attempt { piece: 0, from: 1, to: 2, cut: none, has_moved: true }
  expect at(calm, 180ms)?.phase == :copying(75) and at(calm, 240ms) is none

  struck = Attempt { ..calm, cut: :during_copy(4, 0), has_moved: false }
  expect [60ms, 120ms, 420ms, 1120ms].map(age => at(struck, age)?.phase)
    == [:copying(25), :flash, :blackout, none]
}
