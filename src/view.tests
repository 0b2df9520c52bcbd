// A Session runs the view with no terminal.
import random
import ./levels { Level }
import ./orders

type Player { state: App, session: ui.Session }

fn Player.new(
  seed: u64,
  level: Level,
  size: (Int, Int) = (80, 24),
  is_any_order: Bool = false,
) -> Player {
  Player { state: App(seed, level, is_any_order), session: ui.Session.new(size) }
}

fn Player.screen(edit self) -> Text {
  edit state = @state
  @session.render((edit provider) => with ui.View = edit provider { show(edit state) }).text()
}

fn Player.wait(edit self, time: Duration) -> Text {
  @session.advance(time)
  @screen()
}

// Types the keys, and returns the screen before any time has passed.
fn Player.tap(edit self, keys: Str) -> Text {
  @session.send_keys(keys)
  @screen()
}

// Types the keys, and returns the screen once any move has been played back.
fn Player.press(edit self, keys: Str) -> Text {
  _ = @tap(keys)
  @wait(2s)
}

// Moves the piece in this block, however many tries that takes.
fn Player.insist(edit self, block: Size) {
  moves = @state.game.moves
  while @state.game.moves == moves { _ = @press("{block + 1}\r") }
}

// Lightning strikes the third attempt, whose bolt is due from 180 ms after it until 480 ms.
fn struck_player() -> Player {
  var player = Player(2, 1)
  _ = player.tap("3\r1\r5\r")
  player
}

// The words on the screen's lines that have this label.
fn words_after(screen: Str, label: Str) -> List<Str> {
  screen.lines().filter_map(line => line.trim().strip_prefix(label)).flat_map(line => {
    line.split_in(" ").list().filter(word => not word.is_empty())
  })
}

fn without_marks(screen: Str) -> Text {
  screen.replace("┗", " ").replace("┛", " ").replace("✓", " ").replace("free", ".")
}

fn row(screen: Str, label: Str) -> List<Text> {
  words_after(without_marks(screen), label).map(word => "{word}")
}

fn disk_on(screen: Str) -> Text { row(screen, "holds").join(" ") }

const no_move = "There's no move to take back."

// The ways that terminals send each key, with the usual one first.
table Press | sent_as: [Str] {
  backspace | ["\x7f", "\x08"]
  enter     | ["\r", "\n", "\r\n", "\x1bOM"]
  left      | ["\x1b[D", "\x1bOD"]
  hint      | ["h"]
}

// The screen, and playing a level through.

test "every level fits 80 by 24, and shows its disk and its goal" (seed: u64, level: Level) {
  var player = Player(seed, level, is_any_order: each(false, true))
  screen = without_marks(player.screen())
  disk = levels.level_puzzle(seed, level).text()
  expect words_after(screen, "holds") == disk.words().list()

  goal = disk.words().list().sorted_by(word => (word == ".", word[0], word.size, word))
  expect words_after(screen, "goal") == goal
  expect screen.contains("q quit") and not screen.contains("…")
  expect screen.contains("u undo")
}

test "a terminal that's too small says so, and takes no moves" {
  var player = Player(1, 1, (60, 20))
  expect player.press("h\r").contains("needs a terminal of 80 by")
  expect player.state.news == :instructions
  _ = player.press("q")
  expect player.session.has_quit()
}

test "no keys panic, or push text off the screen" (seed: u64, level: Level, choices: List<u8>) {
  var player = Player(seed, level, is_any_order: each(false, true))
  _ = player.screen()
  for choice in choices.first_items(30) {
    events = player.session.active_events()
    player.session.send_event(events[choice % events.size])
    expect not player.screen().contains("…")
    expect not player.wait(5ms * choice).contains("…")
  }
}

test "a level is played to its end, through strikes, and the next one begins" {
  var player = Player(1, 10), screen = player.press("n"), recoveries = 0
  while not player.state.game.is_won() {
    screen = player.press("h\r")
    if screen.contains("After recovery, 35 of 35 pieces read back whole.") { recoveries += 1 }
  }

  expect recoveries > 0
  expect screen.contains("Moves 39   Par 39   on par")
  expect screen.contains("★★☆ Sorted at par, with help, and 35 of 35 pieces read back whole.")
  expect player.press("n").contains("Level 1 of 10")
}

test "a win says how many moves it was over par" {
  var player = Player(1, 1)
  for _ in 0..2 { player.insist(player.state.layout().links[0]) }
  while not player.state.game.is_won() { _ = player.press("h\r") }
  expect player.screen().contains("★★☆ Sorted 2 moves over par, with help, and 5 of 5 pieces")
}

// Choosing a block, and typing its number.

test "a block is chosen by its number or by the arrows" {
  var player = Player(1, 10)
  expect player.press("14").contains("Block 14_") and player.state.cursor == 13
  _ = player.press("\x1b[B\x1b[C\x1b[C\x1b[A\x1b[A\x1b[D")
  expect player.state.cursor == 2
  expect player.press("40\r").contains("There's no block 40.")
}

test "a number of three digits isn't taken for its last one" {
  var player = Player(7, 10)
  screen = player.press("101\r")
  expect player.state.game.moves == 0
  expect screen.contains("There's no block 101.")
}

test "Enter or Space after a refused number refuses it again, and a digit starts a new one" {
  var player = Player(7, 1)
  screen = player.press("12\r\r ")
  expect disk_on(screen) == "A2 B3 . B2 B1 A1"
  expect screen.contains("Moves 0 ") and screen.contains("Strikes 0 ")
  expect screen.contains("There's no block 12.") and screen.contains("Block 12_")
  expect player.press("5\r").contains("B1 moved from block 5 to 3.")
}

test "Backspace cancels a refused number, and a u with no move to take back leaves it" {
  var player = Player(7, 1)
  expect player.press("12\r\x7f\r").contains("A2 moved from block 1 to 3.")

  screen = player.press("r12\ru\r")
  expect screen.contains("There's no block 12.") and screen.contains("Moves 0 ")
  expect player.press("u5\r").contains("B1 moved from block 5 to 3.")
}

// Keys that terminals send in more than one way.

test "a Backspace that's sent as byte 8 cancels the number, and gives no hint" {
  var player = Player(7, 4)
  screen = player.press("1\x082\r")
  expect screen.contains("C2 moved from block 2 to 8.")
  expect screen.contains("Moves 1 ") and screen.contains("on par")
  expect not player.state.had_help
}

test "an Enter that's sent as byte 10 makes the move" {
  var player = Player(7, 1)
  screen = player.press("5\n")
  expect screen.contains("B1 moved from block 5 to 3.") and screen.contains("Moves 1 ")
}

test "bytes 13 and 10 together are one Enter, and a later byte 10 is another" {
  var player = Player(2, 1)
  struck = player.press("3\r\n1\r\n5\r\n")
  expect struck.contains("Lightning spoiled the copy of A1")
  expect struck.contains("Moves 2 ") and struck.contains("Strikes 1 ")

  screen = player.press("\n")
  expect screen.contains("A1 moved from block 5 to 1.") and screen.contains("Moves 3 ")
}

test "a key does the same thing, once, however the terminal sends it" (seed: u64, level: Level) {
  set_time_limit(120s)
  var usual = Player(seed, level), other = Player(seed, level), rng = random.new(seed)
  for _ in 0..30 {
    number = if rng.below(2) == 0 { "" } else { "{rng.below(14)}" }
    ways = Press.all[rng.below(Press.all.size)].sent_as
    expect other.press(number + ways[rng.below(ways.size)]) == usual.press(number + ways[0])
    expect other.state.had_help == usual.state.had_help
  }
}

// An Enter too many would try a struck move again, or choose the block that a move has just freed.
test "each Enter counts once, whatever bytes and pauses a run of them arrives in" (seed: u64) {
  set_time_limit(120s)
  var usual = Player(seed, 10), other = Player(seed, 10), rng = random.new(seed), last = ""
  for _ in 0..30 {
    key = ["\r", "\n", "\r\n", " ", "x", "h"][rng.below(6)]

    // Only a pause can tell a byte 10 that's a press of its own from the end of the last.
    _ = other.wait(if last == "\r" and key == "\n" { 150ms } else { 150ms * rng.below(2) })
    for byte in key.chars {
      _ = other.tap("{byte}")
      _ = other.wait(20ms * rng.below(2))
    }

    _ = usual.tap(if key.is_blank() { "\r" } else { key })
    expect score(other.state) == score(usual.state)
    expect (other.state.news is :chose_free_block) == (usual.state.news is :chose_free_block)
    last = key
  }
}

// Playing a move back, and which keys end that.

test "a strike shows the bolt and the spoiled copy, and then the disk as it was" {
  var player = Player(1, 10), before = ""
  loop {
    before = player.press("h")
    player.session.send_keys("\r")
    _ = player.screen()
    if player.state.news is :attempt(attempt) and attempt.cut is some(:during_copy(_, _)) { break }
  }

  flash = player.wait(250ms)
  expect flash.contains("CRACK!") and flash.contains("▟▘") and flash.contains("▒")
  blackout = player.wait(500ms)
  expect blackout.contains("▒") and not blackout.contains("▟▘")
  recovered = player.wait(500ms)
  expect recovered.contains("No move counted")
  expect words_after(recovered, "holds") == words_after(before, "holds")
}

test "an arrow, a digit or Backspace lets a strike's playback go on" {
  var player = struck_player()
  _ = player.tap(each("\x1b[D", "2", "\x7f"))
  flash = player.wait(470ms)
  expect flash.contains("▟▘") and flash.contains("CRACK! The power is out.")
  expect player.wait(30ms).contains("CRACK! The power is out.")
}

test "a change of plan lets a move's playback go on" {
  var player = Player(7, 2, is_any_order: true)
  screen = player.tap("2\r]")
  expect screen.contains("Copying A2") and row(screen, "goal")[0] == "B1"
}

test "with no move to take back, a half-typed number stays and a strike's playback goes on" {
  var player = Player(2, 1)
  expect player.tap("3\ru3\ru1\r5uu").contains(no_move)
  screen = player.wait(250ms)
  expect screen.contains(no_move) and screen.contains("▟▘")
  expect screen.contains("Block 5_") and screen.contains("┏ 5  ┓")
}

test "a hint or a refused Enter ends a strike's playback" {
  for (keys, message) in [
    ("h", "A1 belongs in the free block, so bring it home."),
    ("9\r", "There's no block 9."),
    ("1\r", "That's the free block. Choose the piece to copy into it."),
  ] {
    var player = struck_player()
    _ = player.tap(keys)
    for time in [470ms, 30ms] {
      screen = player.wait(time)
      expect not screen.contains("▟▘") and not screen.contains("▒") and screen.contains(message)
    }
  }
}

test "an undo cuts a playback short" {
  var player = Player(7, 1)
  expect player.tap("4\r").contains("Copying B2")
  screen = player.tap("u")
  expect disk_on(screen) == "A2 B3 . B2 B1 A1" and screen.contains("B2 went back to block 4.")
}

// Taking back a move.

test "a slip that's taken back still wins three stars, and a win can't be taken back" {
  var player = Player(7, 1)
  expect player.press("4\r").contains("Moves 1   Par 4   2 over")
  screen = player.press("u")
  expect disk_on(screen) == "A2 B3 . B2 B1 A1" and screen.contains("Moves 0   Par 4   on par")
  expect screen.contains("┏ 4  ┓") and screen.contains("B2 went back to block 4.")

  won = player.press("5\r2\r1\r6\r")
  expect won.contains("★★★ Sorted at par, and 5 of 5 pieces read back whole.")
  expect player.tap("u") == won
}

test "an undo goes back one move only" {
  var player = Player(7, 1)
  expect player.press("u").contains(no_move)
  for (keys, message) in [("5\r2\ru", "B3 went back to block 2."), ("u", no_move)] {
    screen = player.press(keys)
    expect disk_on(screen) == "A2 B3 B1 B2 . A1"
    expect screen.contains("Moves 1 ") and screen.contains(message)
  }

  expect player.press("2\r1\r6\r").contains("★★★")
}

test "a second undo counts as help, until a restart" {
  var player = Player(7, 1)
  expect player.press("4\ru1\ru5\r2\r1\r6\r").contains("★★☆ Sorted at par, with help,")
  expect player.press("r4\ru5\r2\r1\r6\r").contains("★★★ Sorted at par, and")
}

test "an undo leaves the storm alone, and reaches past an interrupted move" {
  var player = Player(2, 1)
  expect player.press("3\ru3\r").contains("Moves 1   Par 4   on par   Strikes 0")
  expect player.press("1\r").contains("No move counted")

  // That strike destroyed the old copy of A2.
  screen = player.press("u")
  expect disk_on(screen) == "A3 . A2 B1 A1 B2" and screen.contains("A2 went back to block 3.")
  expect screen.contains("Moves 0   Par 4   on par   Strikes 1")
  expect player.state.game.disk.blocks[2] == App(2, 1).game.disk.blocks[2]
}

test "an undo keeps the plan, and cancels a half-typed number" {
  var player = Player(7, 2, is_any_order: true)
  expect player.press("2\r").contains("Par 4   2 over")
  expect player.press("]7").contains("Block 7_")
  screen = player.press("u")
  expect disk_on(screen) == "A4 A2 B2 . A3 B1 A1 B3" and screen.contains("Moves 0   Par 4   on par")
  expect row(screen, "goal").join(" ") == "B1 B2 B3 A1 A2 A3 A4 ."
  expect screen.contains("┏ 2  ┓") and player.state.typed is none
}

// Any order.

test "the brackets are explained and change the goal row, but only in any order" {
  is_any_order = each(false, true)
  var player = Player(7, 4, is_any_order: is_any_order)
  screen = player.screen()
  for words in ["files in any order.", "[ and ] swap", "to the left or right.", "[ ] plan"] {
    expect screen.contains(words) == is_any_order
  }

  for (keys, order) in [("[", "ABC."), ("]", "BAC."), ("]]]", "BC.A"), ("9[", "B.CA")] {
    expect row(player.press(keys), "goal")
      == orders.packed(row(screen, "holds"), if is_any_order { order } else { "ABC." })
  }
}

test "a hint shows the model's nearest order, its ticks and its first move" (seed: u64) {
  var player = Player(seed, each(1, 5), is_any_order: true)
  before = player.screen()
  disk = row(before, "holds")
  order = orders.nearest(disk)
  goal = orders.packed(disk, order)

  screen = player.press("h")
  expect row(screen, "goal") == goal and row(screen, "holds") == disk
  expect screen.contains("Changed your plan to the nearest order: {orders.name(order)}")
    == (goal != row(before, "goal"))
  for block, word in goal {
    expect screen.contains("{word.pad_end(3)}✓") == (word != "." and word == disk[block])
  }

  first_move = orders.moves(disk, goal)[0]
  (name, _) = first_move.cut(' ')
  is_parked = disk.find(".") == goal.find(".")
  expect disk[player.state.cursor] == name
  expect screen.contains(if is_parked { "Park {name} there" } else { "{name} belongs in the free" })
  expect not player.press("h").contains("Changed your plan")
}

test "a hint's advice goes when the plan changes" {
  var player = Player(7, 4, is_any_order: true)
  expect player.press("h").contains("belongs in the free block")
  expect not player.press("1]").contains("belongs in the free block")
}

test "packing in an order that takes one more move wins 1 move over par" {
  var wins = 0
  for seed in 0..20 {
    var player = Player(u64(seed), 1, is_any_order: true)
    disk = row(player.screen(), "holds")
    for line in orders.moves(disk, orders.packed(disk, ".BA")) {
      from = line.words().list()[1].to_int() else panic("not a move")
      if not player.state.game.is_won() { player.insist(from - 1) }
    }

    screen = player.press("[]]")
    expect row(screen, "goal") == row(screen, "holds")
    if player.state.game.moves == player.state.game.par + 1 {
      wins += 1
      expect screen.contains("1 over") and screen.contains("★★☆ Sorted 1 move over par, and 5 of")
    }
  }

  expect wins > 0
}
