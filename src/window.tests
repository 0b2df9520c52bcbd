// Pieces 4 and 7 go home, and then piece 2 is parked in the last block, which is 9.
const pieces: [u32; 3] = [4, 7, 2]
const blocks: [u32; 4] = [4, 7, 9, 3]

fn reading_of(window: Window, stops: [u32]) -> Reading {
  window.read_back(stops, 9, proof_only([]))
}

// Goes on in another window, which brings piece 2 home from the last block.
fn count_whole(first: Window) -> Int {
  var second = Window([2]), reading = reading_of(first, blocks)
  second.play([])
  reading.add(reading_of(second, [2, 9]))
  reading.whole
}

test "wherever the power fails, the pieces are whole and only relinks count" (
  outcomes: List<Outcome>,
) {
  var window = Window(pieces), relinks = 0
  for outcome in outcomes {
    if relinks == 3 { break }
    window.attempt(outcome)
    if outcome is :calm | :after_relink { relinks += 1 }
    var expected = pieces.map(contents)
    expected.insert(relinks, blank)
    expect window.moves == relinks and window.slots == expected
  }

  var played = Window(pieces)
  played.play(outcomes)
  expect played.moves == 3 and count_whole(played) == 3
}

test "a strike in the copy spoils it, and no other does" {
  outcome = each(Outcome.all)
  expect (noise[Int(outcome)] != 0) == (outcome == :spoiled)
}

test "the count falls if a spoiled copy is linked, at home or parked" {
  var window = Window(pieces)
  window.play([])
  window.slots[each(0..3)] ^= noise[Int(Outcome.spoiled)]
  expect count_whole(window) == 2
}

test "the count falls if a move copies from the wrong block" {
  copied: [u32; 3] = each([4, 5, 2], [4, 7, 5])
  var window = Window(copied)
  window.play([])
  expect count_whole(window) == 2
}

test "the count falls if a move isn't made" {
  var window = Window(pieces[..2])
  window.attempt(:calm)
  window.attempt(each(Outcome.spoiled, Outcome.before_relink))
  expect reading_of(window, blocks[..3]).whole == 1
}

test "pieces can be told from each other and from a blank block" (a: u32, b: u32) {
  expect (contents(a) == contents(b)) == (a == b)
  expect contents(a) != blank or a == u32.max_value()  // No disk has room for that piece.
}
