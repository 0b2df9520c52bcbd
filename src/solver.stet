// Sorts a disk in the fewest moves, by following its permutation.
import ./fewest { is_best, is_sorted, moved }
import ./game { Attempt, Game }
import ./layout { Layout }
import ./par { par_of }

// Returns a piece whose move is a step of a shortest solution, or none if the disk is sorted.
pub fn best_move(layout: Layout) -> Size? {
  claim (result is none) == is_sorted(layout.links)
  claim if result is some(piece) {
    par_of(moved(layout.links, piece)) == par_of(layout.links) - 1
  }

  claim terminates

  var settled: Size = 0
  next_move(layout, edit settled)
}

// Plays until the disk is sorted, and shows `watch` each attempt. This is the plain solver, which
// the tests compare the solve command with.
pub fn solve<E>(edit game: Game, watch: fn(Attempt) fails E) {
  claim if succeeds { are_home(game.disk.layout, game.disk.layout.piece_count()) }
  claim if succeeds {
    game.moves == old game.moves + par_of(old game.disk.layout.links)
  }

  // It makes no attempt past par, so only lightning that never lets up could keep it going.
  claim before Game.play(now, _) {
    now.moves < old game.moves + par_of(old game.disk.layout.links)
  }

  var settled: Size = 0
  spec goal = game.moves + par_of(game.disk.layout.links)
  loop {
    // Neither a move nor a strike disturbs the pieces that have settled.
    invariant are_home(game.disk.layout, settled)
    invariant game.moves + par_of(game.disk.layout.links) == goal

    spec before = game.disk.layout.links
    proof fewest.sorted_is_zero(before)
    piece = next_move(game.disk.layout, edit settled) else return
    attempt = game.play(piece)
    prove if attempt.has_moved { game.disk.layout.links == moved(before, piece) }
    watch(attempt)
  }
}

// The first `count` pieces are where they belong.
spec fn are_home(layout: Layout, count: Int) -> Bool {
  count <= layout.piece_count() and every piece in 0..count { layout.links[piece] == piece }
}

// `settled` counts the first pieces, which are known to be home. They never move again, so a whole
// solution passes over each just once, and takes linear time.
fn next_move(layout: Layout, edit settled: Size) -> Size? {
  proved require are_home(layout, settled)
  claim are_home(layout, settled)
  claim if result is some(piece) {
    settled <= piece < layout.piece_count()
  } else {
    settled == layout.piece_count()
  }

  claim if result is some(piece) {
    is_best(layout.links, piece) and par_of(moved(layout.links, piece)) == par_of(layout.links) - 1
  }

  prove every piece in 0..layout.piece_count() {
    if is_best(layout.links, piece) {
      par_of(moved(layout.links, piece)) == par_of(layout.links) - 1
    }
  } by {
    fewest.best_move_gains_one(layout.links, piece)
  }

  // If a piece belongs in the free block, bring it home.
  free = layout.free_block()
  if free < layout.piece_count() { return free }

  // Otherwise open the next cycle, by parking one of its pieces in the last block.
  while settled < layout.piece_count() {
    if layout.links[settled] != settled { return settled }
    settled += 1
  }

  none
}
