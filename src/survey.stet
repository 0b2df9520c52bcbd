// Follows all of a disk's long cycles at once.
//
// Each step along a cycle has to wait for memory. So the cycles are cut at landmarks, which are
// evenly spaced blocks, and every core walks from many landmarks side by side. A step goes from a
// block to the home of the piece that it holds.
import parallel
import ./census { Census }
import ./cycles { follow }

pub const landmark_spacing = 256

// No walk is longer than this, so that any part of a cycle can later be walked side by side too.
pub const longest_walk = 128

// How many walks a core keeps going.
const lanes = 64

// Each share ends with its lanes half empty, so there aren't many. Their number is a power of two.
const max_shares = 8
const min_landmarks_per_share = 12 * lanes

// `size` blocks, starting with `first`, that lead to the block `end`. `next` is the walk from
// there.
pub data Walk { first: u32 = 0, size: u32 = 0, lowest: u32 = 0, end: u32 = 0, next: u32 = 0 }

// All that a route takes on trust from a survey. A walk of no blocks says nothing.
pub spec fn Walk.is_on(self, owners: [u32]) -> Bool {
  @size == 0 or is_path(owners, @first, @size, @lowest, @end)
}

// No block is below `lowest`, and only the first can be the disk's last.
pub spec fn is_path(owners: [u32], first: Int, size: Int, lowest: Int, end: Int) -> Bool {
  size >= 0 and follow(owners, first, size) == end and every steps in 0..size {
    block = follow(owners, first, steps)
    lowest <= block < owners.size and (steps == 0 or block != owners.size - 1)
  }
}

// The walks from the landmarks come first, and the very first is from the disk's last block.
// `missed` has the blocks that are in no walk.
pub data Survey { walks: List<Walk>, missed: Census }

// A walk that never comes back to a landmark has met a piece that's in two blocks.
pub data Tangled {}

pub fn Survey.of(owners: [u32]) -> Survey {
  claim if succeeds {
    every walk in result.walks { walk.is_on(owners) }
  }

  landmarks = owners.size.ceil_div(landmark_spacing)
  shares = 1 << u64(min(landmarks / min_landmarks_per_share, max_shares) / 2).bit_width()
  parts = parallel.filled_by(shares, share => {
    walk_from(owners, landmarks * share / shares, landmarks * (share + 1) / shares)
  })

  prove every part in parts {
    every walk in part.walks { walk.is_on(owners) }
  }

  // Each part has numbered its later walks as if they came straight after the landmarks'.
  var walks = List<Walk>(), offset: u32 = 0
  walks.reserve_exact(parts.sum(part => part.walks.size))
  walks.grow_to(landmarks, Walk {})
  for part in parts {
    for at, walk in part.walks {
      moved = Walk { ..walk, next: walk.next + (if walk.next < landmarks { 0 } else { offset }) }
      if at < part.landmarks { walks[part.start + at] = moved } else { walks.push(moved) }
    }

    offset = u32(walks.size - landmarks)
  }

  var missed = Census()
  missed.add_disk(owners.size)
  for part in parts { missed.add(part.missed) }
  Survey { walks, missed }
}

type Part { start: Size, landmarks: Size, walks: List<Walk>, missed: Census }

// `began` is the round after which the lane took up its walk.
type Lane { block: u32 = 0, lowest: u32 = 0, walk: u32 = 0, began: u32 = 0 }

spec fn Lane.is_on(self, owners: [u32], walks: [Walk], round: Int) -> Bool {
  @walk < walks.size
    and is_path(owners, walks[@walk].first, round - @began, @lowest, @block)
    and (round == @began or @block != owners.size - 1)
}

// On a shuffled disk, the way from one landmark to the next averages `landmark_spacing` blocks, and
// is cut after every `longest_walk` rounds. The extra sixteenth is a guess, to allow for chance. It
// only saves growing the list.
fn guess_walk_count(landmarks: Size) -> Size {
  average = landmarks * (1 + landmark_spacing / longest_walk)
  average + average / 16
}

// Walks from each of these landmarks, which count down from the last block, to the next one.
fn walk_from(owners: [u32], start: Size, end: Size) -> Part {
  claim if succeeds {
    every walk in result.walks { walk.is_on(owners) }
  }

  claim terminates

  last = u32(owners.size - 1)
  all_landmarks = owners.size.ceil_div(landmark_spacing)
  var missed = Census(), walks = List<Walk>()
  walks.reserve_exact(guess_walk_count(end - start))
  for landmark in start..end {
    invariant every walk in walks { walk.size == 0 }

    walks.push(Walk { first: last - u32(landmark * landmark_spacing) })
  }

  var walkers = [Lane {}; lanes], active = min(lanes, end - start), started = active, steps = 0
  for at in 0..active {
    invariant every k in 0..at { walkers[k].is_on(owners, walks, 0) }

    walkers[at] = lane_for(walks, at, 0)
  }

  while active > 0 {
    invariant active <= lanes and every walk in walks { walk.is_on(owners) }
    invariant every k in 0..active { walkers[k].is_on(owners, walks, 0) }
    decreases owners.size - steps

    spec earlier = steps
    for round in 1..longest_walk + 1 {
      invariant active <= lanes and every walk in walks { walk.is_on(owners) }
      invariant every k in 0..active { walkers[k].is_on(owners, walks, round - 1) }
      invariant active > 0 and steps >= earlier + round - 1

      steps += active
      for at in reverse 0..active {
        invariant at <= active <= lanes and every walk in walks { walk.is_on(owners) }
        invariant every k in 0..at { walkers[k].is_on(owners, walks, round - 1) }
        invariant every k in at..active { walkers[k].is_on(owners, walks, round) }

        edit lane = walkers[at]
        missed.remove(lane.block)
        lane.lowest = min(lane.lowest, lane.block)
        lane.block = owners[lane.block]
        owners.prefetch(lane.block)
        if lane.block % landmark_spacing == last % landmark_spacing {
          end_walk(edit walks, lane, round, (last - lane.block) / landmark_spacing)
          if started < end - start {
            lane = lane_for(walks, started, round)
            owners.prefetch(lane.block)
            started += 1
          } else {
            active -= 1
            walkers[at] = walkers[active]
          }
        }
      }

      if active == 0 { break }
    }

    if steps > owners.size { fail Tangled {} }
    for at in 0..active {
      invariant every k in 0..at { walkers[k].is_on(owners, walks, 0) }
      invariant every k in at..active { walkers[k].is_on(owners, walks, longest_walk) }

      edit lane = walkers[at]
      if lane.began < longest_walk {
        end_walk(edit walks, lane, longest_walk, u32(all_landmarks + walks.size - (end - start)))
        walks.push(Walk { first: lane.block })
        lane = lane_for(walks, walks.size - 1, 0)
      }

      lane.began = 0
    }
  }

  Part { start, landmarks: end - start, walks, missed }
}

fn lane_for(walks: [Walk], walk: Size, round: Size) -> Lane {
  Lane { block: walks[walk].first, lowest: walks[walk].first, walk: u32(walk), began: u32(round) }
}

fn end_walk(edit walks: [Walk], lane: Lane, round: Size, next: u32) {
  edit walk = walks[lane.walk]
  (walk.size, walk.lowest) = (u32(round) - lane.began, lane.lowest)
  (walk.end, walk.next) = (lane.block, next)
}
