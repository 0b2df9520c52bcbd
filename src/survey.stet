// Follows all of a disk's long cycles at once.
//
// Each step along a cycle has to wait for memory. So the cycles are cut at landmarks, which are
// evenly spaced blocks, and every core walks from many landmarks side by side. A step goes from a
// block to the home of the piece that it holds.
import parallel
import ./census { Census }

const landmark_spacing = 256

// No walk is longer than this, so that any part of a cycle can later be walked side by side too.
pub const longest_walk = 128

// How many walks a core keeps going.
const lanes = 64

// Each share ends with its lanes half empty, so there aren't many. Their number is a power of two.
const max_shares = 8
const min_landmarks_per_share = 12 * lanes

// `size` blocks, starting with `first`. `next` is the walk that goes on from there.
pub data Walk { first: u32 = 0, size: u32 = 0, lowest: u32 = 0, next: u32 = 0 }

// The walks from the landmarks come first, and the very first is from the disk's last block.
// `missed` has the blocks that are in no walk.
pub data Survey { walks: List<Walk>, missed: Census }

// A walk that never comes back to a landmark has met a piece that's in two blocks.
pub data Tangled {}

pub fn Survey.of(owners: [u32]) -> Survey {
  landmarks = owners.size.ceil_div(landmark_spacing)
  shares = 1 << u64(min(landmarks / min_landmarks_per_share, max_shares) / 2).bit_width()
  parts = parallel.filled_by(shares, share => {
    walk_from(owners, landmarks * share / shares, landmarks * (share + 1) / shares)
  })

  // Each part has numbered its later walks as if they came straight after the landmarks'.
  var walks = List<Walk>(), offset: u32 = 0
  walks.reserve_exact(parts.sum(part => part.walks.size))
  walks.grow_to(landmarks, Walk {})
  for part in parts {
    for at, walk in part.walks {
      moved = Walk { ..walk, next: walk.next + (if walk.next < landmarks { 0 } else { offset }) }
      if at < part.landmarks { walks[part.start + at] = moved } else { walks.push(moved) }
    }

    offset = u32(walks.size - landmarks)
  }

  var missed = Census()
  missed.add_disk(owners.size)
  for part in parts { missed.add(part.missed) }
  Survey { walks, missed }
}

type Part { start: Size, landmarks: Size, walks: List<Walk>, missed: Census }

// `began` is the round after which the lane took up its walk.
type Lane { block: u32 = 0, lowest: u32 = 0, walk: u32 = 0, began: u32 = 0 }

// Walks from each of these landmarks, which count down from the last block, to the next one.
fn walk_from(owners: [u32], start: Size, end: Size) -> Part {
  last = u32(owners.size - 1)
  all_landmarks = owners.size.ceil_div(landmark_spacing)
  var missed = Census(), walks = List<Walk>()
  walks.reserve_exact((end - start) * (1 + landmark_spacing / longest_walk) * 17 / 16)
  for landmark in start..end {
    walks.push(Walk { first: last - u32(landmark * landmark_spacing) })
  }

  var walkers = [Lane {}; lanes], active = min(lanes, end - start), started = active, steps = 0
  for at in 0..active { walkers[at] = lane_for(walks, at, 0) }
  while active > 0 {
    for round in 1..=longest_walk {
      steps += active
      for at in reverse 0..active {
        edit lane = walkers[at]
        missed.remove(lane.block)
        lane.lowest = min(lane.lowest, lane.block)
        lane.block = owners[lane.block]
        owners.prefetch(lane.block)
        if lane.block % landmark_spacing == last % landmark_spacing {
          end_walk(edit walks, lane, round, (last - lane.block) / landmark_spacing)
          if started < end - start {
            lane = lane_for(walks, started, round)
            owners.prefetch(lane.block)
            started += 1
          } else {
            active -= 1
            walkers[at] = walkers[active]
          }
        }
      }

      if active == 0 { break }
    }

    if steps > owners.size { fail Tangled {} }
    for edit lane in walkers[..active] {
      if lane.began < longest_walk {
        end_walk(edit walks, lane, longest_walk, u32(all_landmarks + walks.size - (end - start)))
        walks.push(Walk { first: lane.block })
        lane = lane_for(walks, walks.size - 1, 0)
      }

      lane.began = 0
    }
  }

  Part { start, landmarks: end - start, walks, missed }
}

fn lane_for(walks: [Walk], walk: Size, round: Size) -> Lane {
  Lane { block: walks[walk].first, lowest: walks[walk].first, walk: u32(walk), began: u32(round) }
}

fn end_walk(edit walks: [Walk], lane: Lane, round: Size, next: u32) {
  edit walk = walks[lane.walk]
  (walk.size, walk.lowest, walk.next) = (u32(round) - lane.began, lane.lowest, next)
}
