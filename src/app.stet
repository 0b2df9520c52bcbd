// A player's way through the levels, and what each key does. It knows nothing about the screen.
import ./aim { Aim }
import ./fewest { moved }
import ./files { Files }
import ./game { Attempt, Game }
import ./goals { distance }
import ./layout { Layout }
import ./levels { Level, last_level }
import ./packing { Side }
import ./playback { Playback }
import ./solver

// The latest thing that the player should be told.
pub type News =
  | instructions
  | attempt(Attempt)
  | hint(piece: Size, has_changed_plan: Bool)
  | chose_free_block
  | no_such_block(number: Int)
  | went_back(piece: Size, to: Size)
  | nothing_to_undo

// An attempt to play back, and when it was made, counting from the program's start.
data Showing { attempt: Attempt, started: Duration }

// A block's number, counting from 1. Once it's refused it stays, but takes no more digits.
pub data Typed { number: Int, is_refused: Bool = false }

// `plan` is the layout that the goal row shows, and `cursor` is a block.
pub type App {
  pub readonly seed: u64,
  pub readonly level: Level,
  pub readonly files: Files,
  pub readonly game: Game,
  pub readonly plan: Layout,
  pub readonly cursor: Size = 0,
  pub readonly typed: Typed? = none,
  pub readonly news: News = :instructions,
  showing: Showing? = none,
  pub readonly had_help: Bool = false,
  pub readonly has_undone: Bool = false,
}
  claim @plan.links.size == @game.disk.layout.links.size and @game.aim.accepts(@plan.links)

pub fn App.new(seed: u64, level: Level, is_any_order: Bool = false) -> App {
  puzzle = levels.level_puzzle(seed, level)
  aim: Aim = if is_any_order { :any_order(puzzle.files) } else { :alphabetical }
  game = Game(puzzle.layout(), levels.level_storm(seed, level), aim)

  // By a remote chance, a disk may be dealt packed.
  plan = if game.is_won() { game.nearest } else { Layout.sorted(puzzle.owners.size) }
  App { seed, level, files: puzzle.files, game, plan }
}

pub fn App.is_any_order(self) -> Bool { @game.aim is :any_order(_) }

pub fn App.layout(self) -> read Layout { @game.disk.layout }

// The move that's still being shown, if there is one.
pub fn App.playback(self, now: Duration) -> Playback? {
  showing = try @showing
  playback.at(showing.attempt, now - showing.started)
}

// A playback is cut short by the next attempt, by a new or restarted level, and by the keys that
// call this: a hint, an undo that takes a move back, and an Enter that's refused. After any other
// key, it goes on.
fn App.end_playback_with(edit self, news: News) {
  @news = news
  @showing = none
}

pub fn App.restart(edit self) { self = App(@seed, @level, @is_any_order()) }

// After the last level, the next seed's first one follows.
pub fn App.next_level(edit self) {
  (seed, level) = if @level < last_level { (@seed, @level + 1) } else { (@seed +% 1, 1) }
  self = App(seed, level, @is_any_order())
}

// The cursor stays where it is if the step would take it off the disk.
pub fn App.step_cursor(edit self, step: Int) {
  @typed = none
  if 0 <= @cursor + step < @layout().block_count() { @cursor += step }
}

// A number of three digits is past the end of every level's disk, so any more are ignored.
pub fn App.type_digit(edit self, digit: Int) {
  so_far = if @typed is some(typed) and not typed.is_refused { typed.number } else { 0 }
  if so_far >= 100 { return }
  number = 10 * so_far + digit
  @typed = Typed { number }
  if @has_block(number) { @cursor = number - 1 }
}

pub fn App.clear_typed(edit self) { @typed = none }

// Tries to move the piece under the cursor, and uses up any typed number. If that number isn't on
// the disk, it's refused instead, and stays typed. The cursor stays either way, so after a strike
// the same key tries again.
pub fn App.move_chosen(edit self, now: Duration) {
  spec before = old @game.disk.layout
  spec is_move = not (old @game.aim).accepts(before.links)
    and old @cursor != before.free_block()
    and 1 <= ((old @typed)?.number else 1) <= before.links.size

  // The news and the playback are of the piece under the cursor, and tell what became of it.
  claim if is_move {
    @news is :attempt(told)
      and @showing?.attempt == told
      and told.from == old @cursor
      and told.from == before.links[told.piece]
      and told.to == before.free_block()
      and @game.moves == old @game.moves + Int(told.has_moved)
      and if told.has_moved {
        @game.disk.layout.is_one_move_after(before, told.piece) and @game.last_moved == told.piece
      } else {
        @game.disk.layout.links == before.links
      }
  } else {
    @game.moves == old @game.moves and @game.disk.layout.links == before.links
  }

  // A number that isn't on the disk stays typed, so the next Enter moves nothing either.
  claim if (old @typed)?.number is some(number) and not 1 <= number <= before.links.size {
    @typed?.number == number and identical(@game, old @game)
  }

  // Only a move that counts changes which one would be taken back.
  claim if @game.moves == old @game.moves { @game.last_moved == old @game.last_moved }

  if @game.is_won() { return }
  if @typed?.number is some(number) and not @has_block(number) {
    @typed = Typed { number, is_refused: true }
    return @end_playback_with(:no_such_block(number))
  }

  @typed = none
  if @cursor == @layout().free_block() { return @end_playback_with(:chose_free_block) }

  attempt = @game.play(@layout().owners()[@cursor])
  @news = :attempt(attempt)
  @showing = Showing { attempt, started: now }
  if @game.is_won() { @plan = @game.nearest }
}

// Takes back the last move that counted, and puts the cursor on its piece. The first one is free.
pub fn App.undo(edit self) {
  spec before = old @game.disk.layout
  claim identical(@game.storm, old @game.storm) and @game.strikes == old @game.strikes
  claim @game.par == old @game.par and @plan == old @plan
  claim if (old @game.aim).accepts(before.links) {
    identical(self, old self)
  } else if old @game.last_moved is some(piece) {
    @game.disk.layout.is_one_move_after(before, piece)
      and @game.moves == old @game.moves - 1
      and @game.last_moved is none
      and @cursor == @game.disk.layout.links[piece]
      and @typed is none
      and @news == :went_back(piece, @cursor)
      and @showing is none
      and @has_undone
      and @had_help == (old @had_help or old @has_undone)
  } else {
    identical(self, App { ..old self, news: :nothing_to_undo })
  }

  if @game.is_won() { return }
  piece = @game.undo() else {
    @news = :nothing_to_undo
    return
  }

  @cursor = @layout().links[piece]
  @typed = none
  @end_playback_with(:went_back(piece, @cursor))
  if @has_undone { @had_help = true }
  @has_undone = true
}

// Swaps the file, or the free block, that the plan has at the cursor with its neighbour. The cursor
// stays on its goal piece.
pub fn App.swap_in_plan(edit self, side: Side) {
  // The disk, the score, par and the storm are all in the game.
  claim identical(@game, old @game) and @had_help == old @had_help
  claim if @game.aim.accepts(@game.disk.layout.links) { @plan == old @plan }

  if @game.is_won() { return }
  :any_order(files) = @game.aim else return
  piece = @plan.owners()[@cursor]
  @plan = packing.swapped(files, @plan, @cursor, side) else return
  @cursor = @plan.links[piece]
  @typed = none

  // A hint's advice was for the old plan.
  if @news is :hint(_, _) { @news = :instructions }
}

// Puts the cursor on a piece that's best to move. It changes the plan only if another is nearer.
pub fn App.hint(edit self) {
  spec links = old @game.disk.layout.links
  claim identical(@game, old @game)
  spec fewest = distance(links, old @game.nearest.links)
  claim if not (old @game.aim).accepts(links) {
    @news is :hint(piece, has_changed_plan)
      and @showing is none
      and @cursor == links[piece]
      and distance(moved(links, piece), @plan.links) == fewest - 1
      and has_changed_plan == (distance(links, old @plan.links) > fewest)
      and @plan == if has_changed_plan { @game.nearest } else { old @plan }
  }

  is_detour = @layout().distance_to(@plan) > @layout().distance_to(@game.nearest)
  if is_detour { @plan = @game.nearest }
  piece = solver.best_move(@layout(), @plan) else return
  @cursor = @layout().links[piece]
  @typed = none
  @end_playback_with(:hint(piece, is_detour))
  @had_help = true
}

// Three stars are for reaching par without help.
pub fn App.stars(self) -> Int {
  over_par = @game.moves - @game.par
  if over_par == 0 and not @had_help { 3 } else if over_par <= 2 { 2 } else { 1 }
}

fn App.has_block(self, number: Int) -> Bool { 1 <= number <= @layout().block_count() }
