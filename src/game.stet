// One disk being sorted in one storm, and the score so far. The player and the plain solver both
// move through this.
import ./disk { Cut, Disk }
import ./fewest { moved }
import ./layout { Layout }
import ./par { par_of }
import ./storm { Storm }

pub type Game {
  pub readonly disk: Disk,
  pub readonly storm: Storm,
  pub readonly par: Int,
  pub readonly moves: Int = 0,
  pub readonly strikes: Int = 0,
}
  // Nobody can finish under par, however they play and wherever lightning strikes.
  claim @moves + par_of(@disk.layout.links) >= @par
  claim every method { @par == old @par }

// What happened to one move. `from` and `to` are blocks.
pub data Attempt { piece: Size, from: Size, to: Size, cut: Cut?, has_moved: Bool }

pub fn Game.new(take layout: Layout, take storm: Storm) -> Game {
  claim result.disk.layout.links == old layout.links and result.par == par_of(old layout.links)
  claim result.moves == 0 and result.strikes == 0

  Game { par: layout.par(), disk: Disk(layout), storm }
}

// Tries to move the piece into the free block, and recovers if the power fails.
pub fn Game.play(edit self, piece: Size) -> Attempt {
  require piece < @disk.layout.piece_count()

  // A move that's finished counts once, and one that's interrupted costs and changes nothing.
  claim if result.has_moved {
    @moves == old @moves + 1 and @disk.layout.is_one_move_after(old @disk.layout, piece)
  } else {
    @moves == old @moves and @disk.layout.links == old @disk.layout.links
  }

  // The report names the piece, the block that it was in, and the block that was free.
  claim result.piece == piece
  claim result.from == (old @disk.layout.links)[piece]
    and result.to == old @disk.layout.free_block()

  // Only lightning before the relink interrupts a move. Each strike is counted.
  claim result.has_moved == (result.cut is none or result.cut == :after_relink)
  claim @strikes == old @strikes + Int(result.cut is not none)

  spec before = @disk.layout.links
  proof fewest.move_gains_at_most_one(before, piece)
  from = @disk.layout.links[piece]
  to = @disk.layout.free_block()
  cut = @storm.next_cut()
  has_moved = @disk.move(piece, cut)
  if has_moved { @moves += 1 }
  if cut is not none {
    @strikes += 1
    @disk.recover()
  }

  Attempt { piece, from, to, cut, has_moved }
}

pub fn Game.is_won(self) -> Bool { @disk.layout.is_sorted() }

// How far over par the player will finish, with perfect play from here.
pub fn Game.wasted_moves(self) -> Int { @moves + @disk.layout.par() - @par }
