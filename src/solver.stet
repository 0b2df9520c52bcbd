// Brings a disk to its goal in the fewest moves, by following its permutation.
import ./fewest { moved }
import ./game { Attempt, Game }
import ./goals { distance }
import ./layout { Layout }

// Returns a piece whose move is a step of a shortest way to the goal, or none if the disk is there.
pub fn best_move(layout: Layout, goal: Layout) -> Size? {
  require goal.links.size == layout.links.size
  claim (result is none) == (layout.links == goal.links)
  claim if result is some(piece) { is_next(layout, goal, piece) }
  claim terminates

  var settled: Size = 0
  next_move(layout, goal, goal.owners(), edit settled)
}

// Plays to the nearest sorted layout, and shows `watch` each attempt. This is the plain solver,
// which `solve --any-order` uses, and the tests compare the fast one with.
pub fn solve<E>(edit game: Game, watch: fn(Attempt) fails E) {
  spec end = old game.moves + distance(old game.disk.layout.links, old game.nearest.links)
  claim if succeeds {
    game.disk.layout.links == old game.nearest.links
      and (old game.aim).accepts(game.disk.layout.links)
  }

  claim if succeeds { game.moves == end and game.par == old game.par }

  // It makes no attempt past par, so only lightning that never lets up could keep it going.
  claim before Game.play(now, _) { now.moves < end }

  goal = game.nearest
  wanted = goal.owners()
  var settled: Size = 0
  loop {
    // Neither a move nor a strike disturbs the pieces that have settled.
    invariant are_home(game.disk.layout, goal, settled)
    invariant game.moves + distance(game.disk.layout.links, goal.links) == end

    // Its moves never stray, so the game never searches for another goal.
    invariant game.nearest.links == goal.links

    spec before = game.disk.layout.links
    proof goals.only_the_goal_is_zero(before, goal.links)
    piece = next_move(game.disk.layout, goal, wanted, edit settled) else return
    attempt = game.play(piece)
    prove if attempt.has_moved { game.disk.layout.links == moved(before, piece) }
    watch(attempt)
  }
}

// The pieces that belong in the first `count` blocks are there.
pub spec fn are_home(layout: Layout, goal: Layout, count: Int) -> Bool {
  layout.links.size == goal.links.size and every piece in 0..goal.piece_count() {
    if goal.links[piece] < count { layout.links[piece] == goal.links[piece] }
  }
}

// The piece belongs in the free block, or if none does, it's the misplaced one whose home is
// lowest. Moving it brings the goal one move nearer.
pub spec fn is_next(layout: Layout, goal: Layout, piece: Int) -> Bool {
  goals.is_best_for(layout.links, goal.links, piece)
    and (goal.links[piece] == layout.free_block() or are_home(layout, goal, goal.links[piece]))
    and distance(moved(layout.links, piece), goal.links) == distance(layout.links, goal.links) - 1
}

// `wanted` has the piece that belongs in each block. `settled` counts the first blocks, whose
// pieces are known to be home. They never move again, so a whole solution passes over each just
// once, and takes linear time.
fn next_move(layout: Layout, goal: Layout, wanted: [u32], edit settled: Size) -> Size? {
  proved require wanted.size == goal.links.size
    and every block, piece in wanted { piece < wanted.size and goal.links[piece] == block }
  proved require are_home(layout, goal, settled)
  claim are_home(layout, goal, settled)
  claim if result is some(piece) {
    is_next(layout, goal, piece)
  } else {
    layout.links == goal.links
  }

  prove every piece in 0..layout.piece_count() {
    if goals.is_best_for(layout.links, goal.links, piece) {
      distance(moved(layout.links, piece), goal.links) == distance(layout.links, goal.links) - 1
    }
  } by {
    goals.move_gains(layout.links, goal.links, piece)
  }

  // If a piece belongs in the free block, bring it home.
  due = wanted[layout.free_block()]
  if due < layout.piece_count() { return due }

  // Otherwise open the next cycle, by parking one of its pieces there.
  while settled < layout.block_count() {
    piece = wanted[settled]
    if layout.links[piece] != settled { return piece }
    settled += 1
  }

  none
}
