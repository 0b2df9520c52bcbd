// The part of a large disk that some of a route's moves use, and those moves made on it under
// lightning. It's what `Disk` is to the game, but each core can have its own.
//
// It has a slot for each stop, which starts with what that stop's block holds. Move k copies slot
// k + 1 into slot k. So the free slot's number is the number of moves so far, the pieces that have
// moved are linked to the slots before it, and a relink only has to add one to that.
import ./forecast { Outcome }

// `pieces` has the piece that each move takes.
pub type Window { pub readonly pieces: [u32], slots: List<u32>, pub readonly moves: Size = 0 }
  claim @slots.size == @pieces.size + 1 and @moves <= @pieces.size
  // Every piece reads back as it was first written, from a slot of its own that isn't the free one.
  claim every k in 0..@pieces.size {
    @slots[if k < @moves { k } else { k + 1 }] == contents(@pieces[k])
  }

const blank: u32 = 0

// What a piece holds. The factor is odd, so no two pieces are alike, and none is blank.
inline fn contents(piece: u32) -> u32 { (piece +% 1) *% 0x9e37_79b9 }

pub simd fn Window.new(pieces: [u32]) -> Window {
  claim result.pieces == pieces and result.moves == 0

  var slots = List<u32>()
  slots.reserve_exact(pieces.size + 1)
  slots.push(blank)
  for piece in pieces { slots.push(contents(piece)) }
  Window { pieces, slots }
}

// Makes all the moves, whose first attempts end as these say.
pub fn Window.play(edit self, outcomes: [Outcome]) {
  claim @pieces == old @pieces and @moves == @pieces.size
  claim terminates

  // No strike is skipped: each outcome gets its attempt, in order, until the moves run out.
  claim before Window.attempt(_, outcome) { outcomes.get(Window.attempt.calls.size) == outcome }
  claim Window.attempt.calls.size == outcomes.size
    or outcomes[..Window.attempt.calls.size].count(outcome => outcome.has_moved)
      == @pieces.size - old @moves

  for done, outcome in outcomes {
    invariant @moves == old @moves + outcomes[..done].count(earlier => earlier.has_moved)

    if @moves + 1 >= @slots.size { return }
    @attempt(outcome)
  }

  // The rest are calm, and can be made together.
  @slots.copy_items(@moves + 1, @moves, @pieces.size - @moves)
  @moves = @pieces.size
}

// Copies the next piece into the free slot and relinks it, as far as the power lasts. Nothing here
// needs a branch, which couldn't foresee lightning.
inline fn Window.attempt(edit self, outcome: Outcome) {
  proved require @moves < @pieces.size
  claim @pieces == old @pieces

  // A move that's finished counts once, and one that's interrupted doesn't count.
  claim @moves == old @moves + Int(outcome is :calm | :after_relink)

  @write_free_slot(@slots[@moves + 1] ^ noise[Int(outcome)])
  @relink_if(outcome.has_moved)

  // Recovery erases what a strike has left in the free slot. With no strike, that's a stale copy.
  @write_free_slot(blank)
}

// The bits of the copy that go wrong, for each outcome.
const noise: [u32; 4] = [0, 0xffff_0000, 0, 0]

inline fn Window.write_free_slot(edit self, data: u32) {
  claim @pieces == old @pieces and @moves == old @moves and @slots[@moves] == data

  @slots[@moves] = data
}

inline fn Window.relink_if(edit self, has_power: Bool) {
  proved require @moves < @pieces.size
  proved require if has_power { @slots[@moves] == contents(@pieces[@moves]) }
  claim @pieces == old @pieces and @moves == old @moves + Int(has_power)

  @moves += Int(has_power)
}

// What reading back some moves has found. `whole` counts the pieces that are whole at home.
//
// A piece may be parked in the last block by one window and taken from it by a later one, which
// can't wait to see it there. So `taken` is what the moves supposed that block to hold at first,
// and `left` is what they left in it. A piece isn't whole unless those agree.
pub type Reading { pub readonly whole: Int = 0, taken: u32? = none, left: u32? = none }

pub fn Reading.new(first_in_last_block: u32) -> Reading {
  claim result.is_perfect(0, first_in_last_block, first_in_last_block)

  Reading { left: contents(first_in_last_block) }
}

pub fn Reading.add(edit self, later: Reading) {
  @whole += later.whole
  if later.taken is some(data) {
    if @left is some(held) { @whole -= Int(held != data) } else { @taken = data }
  }

  if later.left is not none { @left = later.left }
}

// This many pieces came home, and the latest to be parked was `before` and is now `after`.
pub spec fn Reading.is_perfect(self, home: Int, before: u32, after: u32) -> Bool {
  @whole == home
    and (@taken is none or @taken == contents(before))
    and if @left is some(held) { held == contents(after) } else { after == before }
}

// Each move parks its piece or brings it home, and takes from the last block only what was parked.
pub spec fn are_orderly(blocks: [u32], pieces: [u32], parked: [u32], last: u32) -> Bool {
  blocks.size == pieces.size + 1 and parked.size == blocks.size and every k in 0..pieces.size {
    if blocks[k] == last {
      parked[k + 1] == pieces[k] and blocks[k + 1] != last
    } else {
      parked[k + 1] == parked[k]
        and pieces[k] == blocks[k]
        and (blocks[k + 1] != last or pieces[k] == parked[k])
    }
  }
}

// `blocks` has the block of each slot, and `parked` the latest piece to be parked before each stop.
pub fn Window.read_back(self, blocks: [u32], last: u32, parked: ProofOnly<List<u32>>) -> Reading {
  proved require @moves == @pieces.size and are_orderly(blocks, @pieces, parked, last)
  claim result.is_perfect(blocks[..@moves].count(block => block != last), parked[0], parked[@moves])
  claim terminates

  var reading = Reading { whole: count_home(blocks[..@moves], @slots[..@moves], last) }
  if not blocks.has(last) {
    prove every k in 0..@moves + 1 { parked[k] == parked[0] }
    return reading
  }

  spec home = reading.whole
  for k in 0..@moves {
    invariant reading.is_perfect(home, parked[0], parked[k])

    if blocks[k] == last { reading.add(Reading { left: @slots[k] }) }
    if blocks[k + 1] == last { reading.add(Reading { taken: contents(@pieces[k]) }) }
  }

  reading
}

simd fn count_home(blocks: [u32], slots: [u32], last: u32) -> Size {
  require blocks.size == slots.size, blocks.size < 1 << 32
  claim if every k, block in blocks { block == last or slots[k] == contents(block) } {
    result == blocks.count(block => block != last)
  }

  var count: u32 = 0
  for k in 0..blocks.size {
    count += u32((blocks[k] != last) & (slots[k] == contents(blocks[k])))
  }

  count
}
