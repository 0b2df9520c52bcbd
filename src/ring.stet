// One cycle of a disk, pieced together from a survey's walks and from single steps.
//
// A ring starts at the cycle's root, which is the last block if the cycle has it, and otherwise its
// lowest. It refuses any part that doesn't fit, so it needn't trust whoever chose the parts.
import ./cycles { cycle_size, follow, in_cycle, is_shuffle }
import ./legs { Leg, backward, stops_join, stops_of }
import ./par { is_all_from }
import ./survey { Tangled, Walk, longest_walk }

// It has `size` blocks so far, and `next` comes after them. Its legs are in the order of walking.
pub type Ring {
  pub readonly owners: [u32],
  pub readonly root: u32 = 0,
  pub readonly next: u32 = 0,
  pub readonly size: Size = 0,
  pub readonly legs: List<Leg> = [],
}
  claim @next == follow(@owners, @root, @size)
  claim @size <= @owners.size and is_arc(@owners, @root, @size)
  claim stops_of(@owners, @legs.reversed()) == backward(@owners, @root, @size)

// The first blocks from the root could all be in its cycle, and it's there only once.
pub spec fn is_arc(owners: [u32], root: Int, size: Int) -> Bool {
  every steps in 1..size {
    block = follow(owners, root, steps)
    0 <= block < owners.size - 1 and (root == owners.size - 1 or root < block)
  }
}

pub spec fn is_root(owners: [u32], block: Int) -> Bool {
  is_shuffle(owners)
    and 0 <= block < owners.size
    and (block == owners.size - 1 or is_all_from(owners, block, block))
}

pub fn Ring.new(owners: [u32]) -> Ring {
  claim result.owners == owners

  Ring { owners }
}

pub spec fn Ring.is_closed(self) -> Bool { @size >= 1 and @next == @root }

pub fn Ring.restart(edit self, root: u32) {
  claim @owners == old @owners and @root == root and @size == 0

  @legs.clear()
  (@root, @next, @size) = (root, root, 0)
}

// Takes a step, and then more until it's at this block.
pub inline fn Ring.walk_to(edit self, end: u32) {
  claim @owners == old @owners and @root == old @root
  claim if succeeds { @next == end and @size > old @size }
  claim if old @size == 0 and end == @root and is_root(@owners, @root) { succeeds }
  claim terminates

  spec is_lap = @size == 0 and end == @root and is_root(@owners, @root)
  spec lap = cycle_size(@owners, @root)
  prove if is_lap { lap <= @owners.size and is_arc(@owners, @root, lap) } by {
    root_has_arc(@owners, @root)
  }

  loop {
    decreases @owners.size - @size

    var block = @next, size: u32 = 0
    loop {
      invariant size < longest_walk and block == follow(@owners, @root, @size + size)
      invariant is_arc(@owners, @root, @size + size)
      invariant if is_lap { @size + size < lap }
      decreases longest_walk - size

      if @size + size > 0 and not @may_have(block, block) { fail Tangled {} }
      block = @owners[block]
      size += 1
      if block == end or size == longest_walk { break }
    }

    @push(size, block)
    if block == end { return }
  }
}

pub fn Ring.add(edit self, walk: Walk) {
  proved require walk.is_on(@owners) and @size >= 1
  claim @owners == old @owners and @root == old @root and @size >= old @size

  if walk.size == 0 or walk.first != @next or not @may_have(walk.first, walk.lowest) {
    fail Tangled {}
  }

  prove every steps in @size..@size + walk.size + 1 {
    follow(@owners, @root, steps) == follow(@owners, walk.first, steps - @size)
  }

  @push(walk.size, walk.end)
}

// Whether a walk from this block can follow the root, if that's its lowest.
inline fn Ring.may_have(self, first: u32, lowest: u32) -> Bool {
  last = @owners.size - 1
  first != last and (@root == last or lowest > @root)
}

inline fn Ring.push(edit self, size: u32, next: u32) {
  require size >= 1
  proved require next == follow(@owners, @root, @size + size)
  proved require is_arc(@owners, @root, @size + size)
  claim @owners == old @owners and @root == old @root
  claim @size == old @size + (if succeeds { size } else { 0 }) and (fails or @next == next)
  claim fails == (old @size + size > @owners.size)

  if @size + size > @owners.size { fail Tangled {} }
  leg = Leg { last: @next, size }
  proof goes_on(@owners, @legs, @root, @size, leg)
  @legs.push(leg)
  (@next, @size) = (next, @size + size)
}

proof fn goes_on(owners: [u32], legs: [Leg], root: u32, size: Int, leg: Leg) {
  require size >= 0, leg.last == follow(owners, root, size)
  require stops_of(owners, legs.reversed()) == backward(owners, root, size)
  claim stops_of(owners, (legs + [leg]).reversed()) == backward(owners, root, size + leg.size)

  prove every steps in 0..leg.size {
    follow(owners, leg.last, steps) == follow(owners, root, size + steps)
  }
}

proof fn root_has_arc(owners: [u32], root: Int) {
  require is_root(owners, root)
  claim cycle_size(owners, root) <= owners.size and is_arc(owners, root, cycle_size(owners, root))

  cycles.comes_back(owners, root)
  prove every steps in 1..cycle_size(owners, root) {
    0 <= follow(owners, root, steps) < owners.size
      and in_cycle(owners, root, follow(owners, root, steps))
  }
}
