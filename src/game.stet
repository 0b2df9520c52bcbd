// One disk being sorted in one storm, and the score so far. The player and the plain solver both
// move through this.
import ./aim { Aim }
import ./disk { Cut, Disk, contents }
import ./fewest { moved }
import ./goals { distance, is_best_for }
import ./layout { Layout }
import ./par { par_of }
import ./storm { Storm }

// `nearest` is the sorted layout that takes the fewest moves from here. `last_moved` is the piece
// of the last move that counted, until that's taken back.
pub type Game {
  pub readonly disk: Disk,
  pub readonly storm: Storm,
  pub readonly aim: Aim,
  pub readonly nearest: Layout,
  pub readonly par: Int,
  pub readonly moves: Int = 0,
  pub readonly strikes: Int = 0,
  pub readonly last_moved: Size? = none,
}
  claim @aim.is_nearest(@disk.layout.links, @nearest.links)
  // Nobody can finish under par, however they play and wherever lightning strikes.
  claim @moves + distance(@disk.layout.links, @nearest.links) >= @par
  // Nor can they by taking back a move.
  claim if @last_moved is some(piece) {
    piece < @disk.layout.piece_count() and every goal: List<u32> {
      if goal.size == @disk.layout.links.size and @aim.accepts(goal) {
        @moves - 1 + distance(moved(@disk.layout.links, piece), goal) >= @par
      }
    }
  }
  claim every method { @par == old @par and @aim == old @aim }

// What happened to one move. `from` and `to` are blocks.
pub data Attempt { piece: Size, from: Size, to: Size, cut: Cut?, has_moved: Bool }

pub fn Game.new(take layout: Layout, take storm: Storm, take aim: Aim = :alphabetical) -> Game {
  claim result.disk.layout.links == old layout.links and result.aim == old aim
  claim result.par == distance(old layout.links, result.nearest.links)
  claim if result.aim is :alphabetical { result.par == par_of(old layout.links) }
  claim result.moves == 0 and result.strikes == 0
  claim result.last_moved is none

  nearest = aim.nearest(layout)
  prove if aim is :alphabetical {
    distance(layout.links, nearest.links) == par_of(layout.links)
  } by {
    goals.sorted_is_par_away(layout.links, nearest.links)
  }

  Game { par: layout.distance_to(nearest), disk: Disk(layout), storm, aim, nearest }
}

// Tries to move the piece into the free block, and recovers if the power fails.
pub fn Game.play(edit self, piece: Size) -> Attempt {
  require piece < @disk.layout.piece_count()

  // A move that's finished counts once, and one that's interrupted costs and changes nothing.
  claim if result.has_moved {
    @moves == old @moves + 1 and @disk.layout.is_one_move_after(old @disk.layout, piece)
  } else {
    @moves == old @moves and @disk.layout.links == old @disk.layout.links
  }

  // The move to take back is the last one that counted.
  claim if result.has_moved { @last_moved == piece } else { @last_moved == old @last_moved }

  // Unless lightning strikes, the piece's old copy stays in the block that it freed.
  claim if result.cut is none { @disk.blocks[result.from] == contents(piece) }

  // The report names the piece, the block that it was in, and the block that was free.
  claim result.piece == piece
  claim result.from == (old @disk.layout.links)[piece]
    and result.to == old @disk.layout.free_block()

  // Only lightning before the relink interrupts a move. Each strike is counted.
  claim result.has_moved == (result.cut is none or result.cut == :after_relink)
  claim @strikes == old @strikes + Int(result.cut is not none)

  // Only a move that strays from the nearest layout can make another one the nearest.
  claim if not result.has_moved or is_best_for(old @disk.layout.links, old @nearest.links, piece) {
    @nearest.links == old @nearest.links
  }

  spec before = @disk.layout.links
  proof @aim.stays_nearest(before, @nearest.links, piece)
  is_on_course = @disk.layout.is_best_move(@nearest, piece)
  from = @disk.layout.links[piece]
  to = @disk.layout.free_block()
  cut = @storm.next_cut()
  has_moved = @disk.move(piece, cut)
  if has_moved {
    @moves += 1
    @last_moved = piece
  }

  if has_moved and not is_on_course { @nearest = @aim.nearest(@disk.layout) }
  proof goals.move_gains(before, @nearest.links, piece)
  if cut is not none {
    @strikes += 1
    @disk.recover()
  }

  Attempt { piece, from, to, cut, has_moved }
}

// Takes back the last move that counted, and returns its piece. It goes back one move only.
pub fn Game.undo(edit self) -> Size? {
  claim result == old @last_moved and @last_moved is none
  claim if result is some(piece) {
    @moves == old @moves - 1 and @disk.layout.is_one_move_after(old @disk.layout, piece)
  } else {
    identical(self, old self)
  }

  claim identical(@storm, old @storm) and @strikes == old @strikes

  // It copies nothing while the old copy is there.
  spec left_behind = (old @disk.blocks)[old @disk.layout.free_block()]
  claim if result is some(piece) and left_behind == contents(piece) {
    @disk.blocks == old @disk.blocks
  }

  piece = try @last_moved
  @disk.move_back(piece)
  @moves -= 1
  @last_moved = none
  @nearest = @aim.nearest(@disk.layout)
  piece
}

// Only the claim below calls this.
fn undone(game: Game) -> Game {
  var after = game
  _ = after.undo()
  after
}

// An undo puts every piece back where it was before the move, and the score too. What's required
// here is what `play` claims of a move that counts, and an interrupted one changes none of it.
pub proof fn undo_restores(start: Game, later: Game, piece: Size) {
  require later.disk.layout.is_one_move_after(start.disk.layout, piece), later.last_moved == piece
  require later.moves == start.moves + 1, later.par == start.par, later.aim == start.aim
  claim if undone(later) returns back {
    back.disk.layout.links == start.disk.layout.links
      and back.moves == start.moves
      and back.par == start.par
      and distance(back.disk.layout.links, back.nearest.links)
        == distance(start.disk.layout.links, start.nearest.links)
  }
}

pub fn Game.is_won(self) -> Bool {
  claim result == @aim.accepts(@disk.layout.links)
  claim if result { @moves >= @par }

  proof @aim.is_met_at_nearest(@disk.layout.links, @nearest.links)
  @disk.layout.links == @nearest.links
}

// How far over par the player will finish, with perfect play from here.
pub fn Game.wasted_moves(self) -> Int { @moves + @disk.layout.distance_to(@nearest) - @par }
