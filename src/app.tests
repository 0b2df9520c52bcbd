import ./packing

fn App.enter(edit self, number: Int) {
  for digit in "{number}".bytes { @type_digit(digit - '0') }
  @move_chosen(0s)
}

fn App.finish(edit self) {
  while solver.best_move(@layout(), @plan) is some(piece) { @enter(@layout().links[piece] + 1) }
}

// Moves the piece, however many tries that takes.
fn App.insist(edit self, piece: Size) {
  moves = @game.moves
  while @game.moves == moves { @enter(@layout().links[piece] + 1) }
}

test "typing the best moves wins any level at par, with three stars" (seed: u64, level: Level) {
  var app = App(seed, level)
  app.finish()
  expect app.game.is_won() and app.game.moves == app.game.par and app.stars() == 3

  // A sorted disk can't be disturbed.
  app.enter(1)
  expect app.game.is_won() and app.game.moves == app.game.par
}

test "following the hints wins at par, with two stars" (seed: u64, level: Level) {
  var app = App(seed, level)
  while not app.game.is_won() {
    app.hint()
    app.move_chosen(0s)
  }

  expect app.game.moves == app.game.par and app.stars() == 2
}

test "wasted moves cost stars" {
  (wasted, stars) = each((2, 2), (4, 1))
  var app = App(1, 3)
  for _ in 0..wasted { app.insist(0) }
  app.finish()
  expect app.game.moves == app.game.par + wasted and app.stars() == stars
}

test "choosing the free block, or one that isn't there, costs nothing" {
  var app = App(1, 1)
  app.enter(app.layout().free_block() + 1)
  expect app.news == :chose_free_block
  for number in [0, 7, 19] {
    app.enter(number)
    expect app.news == :no_such_block(number)
  }

  expect app.game.moves == 0 and app.game.strikes == 0
}

type Digit = Int where 0 <= it <= 9

test "Enter tries the block that all the typed digits name, or none" (
  seed: u64,
  level: Level,
  first: Digit,
  rest: List<Digit>,
) {
  var app = App(seed, level), keys = ""
  for digit in [first] + rest {
    app.type_digit(digit)
    keys.add("{digit}")
  }

  named = keys.to_int().map(number => number - 1)
  has_piece = named is some(block)
    and 0 <= block < app.layout().block_count()
    and block != app.layout().free_block()
  app.move_chosen(0s)
  if has_piece {
    expect app.news is :attempt(attempt, _) and named == attempt.from
  } else {
    expect app.game.moves == 0 and app.game.strikes == 0
  }
}

test "the cursor follows the digits, and stays on the disk" {
  var app = App(1, 10)
  for (digit, cursor) in [(2, 1), (7, 26), (3, 26), (6, 26)] {
    app.type_digit(digit)
    expect app.cursor == cursor
  }

  app.clear_typed()
  for (digit, cursor) in [(3, 2), (6, 35)] {
    app.type_digit(digit)
    expect app.cursor == cursor
  }

  app.step_cursor(1)
  expect app.cursor == 35 and app.typed is none
  app.step_cursor(-12)
  expect app.cursor == 23
}

test "a restart deals the same disk, and the last level leads to a new seed" {
  var app = App(5, 9)
  app.insist(0)
  app.restart()
  expect app.layout() == App(5, 9).layout() and app.game.moves == 0
  app.next_level()
  expect (app.seed, app.level) == (5, 10)
  app.next_level()
  expect (app.seed, app.level) == (6, 1)
}

fn App.order(self) -> Text { packing.order_of(@files, @plan) }

test "in any order, the disk and the storm are the same, and the hints win at par" (
  seed: u64,
  level: Level,
) {
  var app = App(seed, level, true)
  usual = App(seed, level)
  expect app.layout() == usual.layout() and app.plan == usual.plan
  expect app.game.storm.chance == usual.game.storm.chance
  expect app.game.storm.rng.stand_in() == usual.game.storm.rng.stand_in()
  while not app.game.is_won() {
    app.hint()
    app.move_chosen(0s)
  }

  expect app.game.moves == app.game.par and app.stars() == 2
}

test "any packed disk wins whatever the plan, and becomes the plan" (seed: u64, level: Level) {
  var app = App(seed, level, true)
  (goal, plan) = (app.game.nearest, app.plan)
  while solver.best_move(app.layout(), goal) is some(piece) {
    expect app.plan == plan and app.game.wasted_moves() == 0
    app.insist(piece)
  }

  expect app.game.is_won() and app.plan == goal and app.stars() == 3
}

test "after any moves, the hints finish just as far over par as was shown" (
  seed: u64,
  level: Level,
  blocks: [u8; 6],
) {
  var app = App(seed, level, true)
  for block in blocks {
    app.enter(1 + block % app.layout().block_count())
    expect app.game.nearest == app.game.aim.nearest(app.layout())
  }

  wasted = app.game.wasted_moves()
  app.hint()
  app.finish()
  expect app.game.is_won() and app.game.moves == app.game.par + wasted
}

test "a restart resets the plan, and it and the next level keep the option" {
  var app = App(5, 9, true)
  app.hint()
  expect app.order() != "A B C D E F G ."
  app.restart()
  expect app.is_any_order() and app.order() == "A B C D E F G ."
  for order in ["A B C D E F G H .", "A B ."] {
    app.next_level()
    expect app.is_any_order() and app.order() == order
  }
}
