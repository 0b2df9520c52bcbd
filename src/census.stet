// Finds the few blocks that a survey has missed, without keeping a bit for each block.
//
// Blocks are dealt in rows to buckets that fit the fastest cache. Each bucket counts its blocks and
// adds up their rows, so if it has just one block, the sum says which.

const buckets = 2048

// There are at most 2^21 rows, so their sum fits below the count, and the count fits the word.
const one: u64 = 1 << 42

// A set of blocks. The totals wrap if blocks are removed before the disk's are added.
pub type Census { totals: [u64; buckets] = [0; buckets] }

pub fn Census.new() -> Census { Census {} }

pub fn Census.add_disk(edit self, blocks: Size) {
  for bucket in 0..min(buckets, blocks) {
    rows = u64((blocks - bucket).ceil_div(buckets))
    @totals[bucket] = @totals[bucket] +% (rows * one + rows * (rows - 1) / 2)
  }
}

pub fn Census.add(edit self, other: Census) {
  for bucket in 0..buckets { @totals[bucket] = @totals[bucket] +% other.totals[bucket] }
}

pub inline fn Census.remove(edit self, block: u32) {
  @totals[block % buckets] = @totals[block % buckets] -% (one + u64(block / buckets))
}

pub fn Census.size(self) -> Size { @totals.sum(total => Int(total / one)) }

// Returns a block that's alone in its bucket, if there is one.
pub fn Census.any_block(self) -> u32? {
  bucket = try @totals.find_where(total => total / one == 1)
  u32(Int(@totals[bucket] - one) * buckets + bucket)
}

test "the last block that's left is found, on a disk of any size" (blocks: u16, left: u16) {
  var census = Census()
  for block in 0..=blocks {
    if block != left { census.remove(u32(block)) }
  }

  census.add_disk(Int(blocks) + 1)
  expect census.size() == Int(left <= blocks)
  expect census.any_block() == if left <= blocks { u32(left) } else { none }
}

test "the largest disk fits the buckets" {
  var census = Census()
  census.add_disk(u32.max_value())
  expect census.size() == u32.max_value()
}
