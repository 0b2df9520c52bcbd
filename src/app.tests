import ./orders

type Digit = Int where 0 <= it <= 9

type MissingBlock = Int where it == 0 or 37 <= it <= 999
type OtherKey = arrow(i8) | backspace | undo | hint | bracket(Side) | restart

type Swap { block: u8, side: Side }

fn App.type_number(edit self, number: Int) {
  for digit in "{number}".bytes { @type_digit(digit - '0') }
}

fn App.enter(edit self, number: Int) {
  @type_number(number)
  @move_chosen(0s)
}

fn App.finish(edit self) {
  while solver.best_move(@layout(), @plan) is some(piece) { @enter(@layout().links[piece] + 1) }
}

// Moves the piece, however many tries that takes.
fn App.insist(edit self, piece: Size) {
  moves = @game.moves
  while @game.moves == moves { @enter(@layout().links[piece] + 1) }
}

fn App.slip_and_undo(edit self) {
  @insist(0)
  @undo()
}

fn App.press(edit self, key: OtherKey) {
  match key {
    :arrow(step) => @step_cursor(step)
    :backspace => @clear_typed()
    :undo => @undo()
    :hint => @hint()
    :bracket(side) => @swap_in_plan(side)
    :restart => @restart()
  }
}

fn App.order(self) -> Text { packing.order_of(@files, @plan) }

fn App.goal_row(self) -> List<Text> {
  @plan.owners().map(piece => if piece == @plan.piece_count() { "." } else { @files.name(piece) })
}

// Winning, stars and the way through the levels.

test "typing the best moves wins any level at par, with three stars" (seed: u64, level: Level) {
  var app = App(seed, level)
  app.finish()
  expect app.game.is_won() and app.game.moves == app.game.par and app.stars() == 3

  // A sorted disk can't be disturbed.
  app.enter(1)
  expect app.game.is_won() and app.game.moves == app.game.par
}

test "following the hints wins at par, with two stars" (seed: u64, level: Level) {
  var app = App(seed, level)
  while not app.game.is_won() {
    app.hint()
    app.move_chosen(0s)
  }

  expect app.game.moves == app.game.par and app.stars() == 2
}

test "wasted moves cost stars" {
  (wasted, stars) = each((2, 2), (4, 1))
  var app = App(1, 3)
  for _ in 0..wasted { app.insist(0) }
  app.finish()
  expect app.game.moves == app.game.par + wasted and app.stars() == stars
}

test "a restart deals the same disk, and the last level leads to a new seed" {
  var app = App(5, 9)
  app.insist(0)
  app.restart()
  expect app.layout() == App(5, 9).layout() and app.game.moves == 0
  app.next_level()
  expect (app.seed, app.level) == (5, 10)
  app.next_level()
  expect (app.seed, app.level) == (6, 1)
}

// Choosing a block, and typing its number.

test "the cursor follows the digits, and stays on the disk" {
  var app = App(1, 10)
  for (digit, cursor) in [(2, 1), (7, 26), (3, 26), (6, 26)] {
    app.type_digit(digit)
    expect app.cursor == cursor
  }

  app.clear_typed()
  for (digit, cursor) in [(3, 2), (6, 35)] {
    app.type_digit(digit)
    expect app.cursor == cursor
  }

  app.step_cursor(1)
  expect app.cursor == 35 and app.typed is none
  app.step_cursor(-12)
  expect app.cursor == 23
}

test "Enter tries the block that all the typed digits name, or none" (
  seed: u64,
  level: Level,
  first: Digit,
  rest: List<Digit>,
) {
  var app = App(seed, level), keys = ""
  for digit in [first] + rest {
    app.type_digit(digit)
    keys.add("{digit}")
  }

  named = keys.to_int().map(number => number - 1)
  has_piece = named is some(block)
    and 0 <= block < app.layout().block_count()
    and block != app.layout().free_block()
  app.move_chosen(0s)
  if has_piece {
    expect app.news is :attempt(attempt) and named == attempt.from
  } else {
    expect app.game.moves == 0 and app.game.strikes == 0
  }
}

test "choosing the free block, or one that isn't there, costs nothing" {
  var app = App(1, 1)
  app.enter(app.layout().free_block() + 1)
  expect app.news == :chose_free_block
  for number in [0, 7, 19] {
    app.enter(number)
    expect app.news == :no_such_block(number)
  }

  expect app.game.moves == 0 and app.game.strikes == 0
}

test "a refused number lasts as long as a half-typed one, and Enter moves nothing meanwhile" (
  seed: u64,
  level: Level,
  number: MissingBlock,
  keys: List<OtherKey>,
) {
  var half_typed = App(seed, level, each(false, true))
  if each(false, true) { half_typed.insist(0) }
  if half_typed.game.is_won() { return }
  half_typed.type_number(number)
  var refused = copy half_typed
  for key in keys {
    refused.move_chosen(0s)
    expect refused.news == :no_such_block(number)
    expect refused.game.moves == half_typed.game.moves
    expect refused.game.strikes == half_typed.game.strikes

    half_typed.press(key)
    refused.press(key)
    expect (refused.typed is none) == (half_typed.typed is none)
    if refused.typed is none { return }

    var retyped = copy refused
    retyped.enter(retyped.layout().links[0] + 1)
    expect retyped.news is :attempt(attempt) and attempt.piece == 0
  }
}

// Taking back a move.

test "each level has one free undo" {
  var app = App(5, 9, each(false, true))
  for _ in 0..2 {
    app.slip_and_undo()
    expect not app.had_help
    app.slip_and_undo()
    expect app.had_help
    app.next_level()
  }
}

test "a free undo doesn't forget a hint" {
  var app = App(5, 9)
  app.hint()
  app.slip_and_undo()
  app.finish()
  expect app.game.moves == app.game.par and app.stars() == 2
}

// Any order.

test "in any order, the disk and the storm are the same, and the hints win at par" (
  seed: u64,
  level: Level,
) {
  var app = App(seed, level, true)
  usual = App(seed, level)
  expect app.layout() == usual.layout() and app.plan == usual.plan
  expect app.game.storm.chance == usual.game.storm.chance
  expect app.game.storm.rng.stand_in() == usual.game.storm.rng.stand_in()
  while not app.game.is_won() {
    app.hint()
    app.move_chosen(0s)
  }

  expect app.game.moves == app.game.par and app.stars() == 2
}

test "any packed disk wins whatever the plan, and becomes the plan" (seed: u64, level: Level) {
  var app = App(seed, level, true)
  (goal, plan) = (app.game.nearest, app.plan)
  while solver.best_move(app.layout(), goal) is some(piece) {
    expect app.plan == plan and app.game.wasted_moves() == 0
    app.insist(piece)
  }

  expect app.game.is_won() and app.plan == goal and app.stars() == 3
}

test "after any moves, the hints finish just as far over par as was shown" (
  seed: u64,
  level: Level,
  blocks: [u8; 6],
) {
  var app = App(seed, level, true)
  for block in blocks {
    app.enter(1 + block % app.layout().block_count())
    expect app.game.nearest == app.game.aim.nearest(app.layout())
  }

  wasted = app.game.wasted_moves()
  app.hint()
  app.finish()
  expect app.game.is_won() and app.game.moves == app.game.par + wasted
}

test "a hint keeps a plan that ties with the nearest, and changes a worse one" {
  var ties = 0
  for seed in 0..40 {
    var app = App(u64(seed), 1, true)
    for block in [0, 0, 5, 2, 0, 3] {
      app.step_cursor(block - app.cursor)
      app.swap_in_plan(if block == 0 { :right } else { :left })
      is_best = app.layout().distance_to(app.plan) == app.game.par
      if is_best and app.plan != app.game.nearest { ties += 1 }

      var helped = copy app
      helped.hint()
      expect helped.plan == if is_best { app.plan } else { app.game.nearest }
      expect helped.news is :hint(_, has_changed_plan) and has_changed_plan != is_best
      helped.finish()
      expect helped.game.moves == helped.game.par
    }
  }

  expect ties > 0
}

test "a swap changes the plan as the model does, takes the cursor along, and leaves the game" (
  seed: u64,
  level: Level,
  swaps: List<Swap>,
) {
  var app = App(seed, level, true)
  (game, pieces) = (app.game, app.goal_row())
  var order = app.order().bytes.filter(letter => letter != ' ')
  for step in swaps {
    app.step_cursor(step.block % pieces.size - app.cursor)
    app.type_digit(0)
    chosen = app.goal_row()[app.cursor]
    at = order.find(chosen[0]) else panic("not in the order")
    neighbour = if step.side is :left { at - 1 } else { at + 1 }
    has_neighbour = 0 <= neighbour < order.size
    if has_neighbour { order.swap(at, neighbour) }

    app.swap_in_plan(step.side)
    expect app.goal_row() == orders.packed(pieces, order) and app.goal_row()[app.cursor] == chosen
    expect (app.typed is none) == has_neighbour
    expect app.game.disk == game.disk and app.game.moves == 0 and app.game.par == game.par
    expect app.game.storm.rng.stand_in() == game.storm.rng.stand_in()
    expect app.game.wasted_moves() == 0
  }
}

test "the plan can't be changed without the option, or after a win" {
  is_any_order = each(false, true)
  var app = App(3, 4, is_any_order)
  if is_any_order { app.finish() }
  app.type_digit(6)
  before = (app.plan, app.cursor, app.typed)
  app.swap_in_plan(each(Side.all))
  expect (app.plan, app.cursor, app.typed) == before
}

test "a restart resets the plan, and it and the next level keep the option" {
  var app = App(5, 9, true)
  app.hint()
  expect app.order() != "A B C D E F G ."
  app.restart()
  expect app.is_any_order() and app.order() == "A B C D E F G ."
  for order in ["A B C D E F G H .", "A B ."] {
    app.next_level()
    expect app.is_any_order() and app.order() == order
  }
}
