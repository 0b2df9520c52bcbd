// Follows all of a disk's long cycles at once.
//
// Each step along a cycle has to wait for memory. So the cycles are cut at landmarks, which are
// evenly spaced blocks, and every core walks from many landmarks side by side. A step goes from a
// block to the home of the piece that it holds.
import hint
import parallel

const landmark_spacing = 256

// No walk is longer than this, so that any part of a cycle can later be walked side by side too.
pub const longest_walk = 128

// How many walks a core keeps going.
const lanes = 64

// Each share needs its own bit for every block, so more of them would cost memory.
const max_shares = 4
const min_landmarks_per_share = 4 * lanes

// `size` blocks, starting with `first`. `next` is the walk that goes on from there.
pub data Walk { first: u32 = 0, size: u32 = 0, lowest: u32 = 0, next: u32 = 0 }

// The walks from the landmarks come first, and the very first is from the disk's last block.
// `visited` has a bit for each block that's in a walk.
pub data Survey { walks: List<Walk>, visited: List<u64> }

// A walk that never comes back to a landmark has met a piece that's in two blocks.
pub data Tangled {}

pub fn Survey.of(owners: [u32]) -> Survey {
  landmarks = owners.size.ceil_div(landmark_spacing)
  shares = (landmarks / min_landmarks_per_share).clamp(1, max_shares)
  var parts = parallel.filled_by(shares, share => {
    walk_from(owners, landmarks * share / shares, landmarks * (share + 1) / shares)
  })

  // Each part has numbered its later walks as if they came straight after the landmarks'.
  var walks = List<Walk>(), offset: u32 = 0
  walks.reserve_exact(parts.sum(part => part.walks.size))
  walks.grow_to(landmarks, Walk {})
  for part in parts {
    for at, walk in part.walks {
      moved = Walk { ..walk, next: walk.next + (if walk.next < landmarks { 0 } else { offset }) }
      if at < part.landmarks { walks[part.start + at] = moved } else { walks.push(moved) }
    }

    offset = u32(walks.size - landmarks)
  }

  var visited = parts[0].visited.take()
  for part in parts[1..] { add_bits(edit visited, part.visited) }
  Survey { walks, visited }
}

simd fn add_bits(edit bits: [u64], more: [u64]) {
  require bits.size == more.size

  for at in 0..bits.size { bits[at] |= more[at] }
}

type Part { start: Size, landmarks: Size, walks: List<Walk>, visited: List<u64> }

// `began` is the round after which the lane took up its walk.
type Lane { block: u32 = 0, lowest: u32 = 0, walk: u32 = 0, began: u32 = 0 }

// Walks from each of these landmarks, which count down from the last block, to the next one.
fn walk_from(owners: [u32], start: Size, end: Size) -> Part {
  last = u32(owners.size - 1)
  all_landmarks = owners.size.ceil_div(landmark_spacing)
  var visited = List.filled(owners.size.ceil_div(64), u64(0)), walks = List<Walk>()
  walks.reserve((end - start) * (2 + landmark_spacing / longest_walk))
  for landmark in start..end {
    walks.push(Walk { first: last - u32(landmark * landmark_spacing) })
  }

  var walkers = [Lane {}; lanes], active = min(lanes, end - start), started = active, steps = 0
  for at in 0..active { walkers[at] = lane_for(walks, at, 0) }
  while active > 0 {
    for round in 1..=longest_walk {
      steps += active
      for at in reverse 0..active {
        edit lane = walkers[at]
        visited[lane.block / 64] |= u64(1) << (lane.block % 64)
        lane.lowest = min(lane.lowest, lane.block)
        lane.block = owners[lane.block]
        owners.prefetch(lane.block)
        if (last -% lane.block) % landmark_spacing == 0 {
          hint.cold_path()
          end_walk(edit walks, lane, round, (last - lane.block) / landmark_spacing)
          if started < end - start {
            lane = lane_for(walks, started, round)
            owners.prefetch(lane.block)
            started += 1
          } else {
            active -= 1
            walkers[at] = walkers[active]
          }
        }
      }

      if active == 0 { break }
    }

    if steps > owners.size { fail Tangled {} }
    for edit lane in walkers[..active] {
      if lane.began < longest_walk {
        end_walk(edit walks, lane, longest_walk, u32(all_landmarks + walks.size - (end - start)))
        walks.push(Walk { first: lane.block })
        lane = lane_for(walks, walks.size - 1, 0)
      }

      lane.began = 0
    }
  }

  Part { start, landmarks: end - start, walks, visited }
}

fn lane_for(walks: [Walk], walk: Size, round: Size) -> Lane {
  Lane { block: walks[walk].first, lowest: walks[walk].first, walk: u32(walk), began: u32(round) }
}

fn end_walk(edit walks: [Walk], lane: Lane, round: Size, next: u32) {
  edit walk = walks[lane.walk]
  (walk.size, walk.lowest, walk.next) = (u32(round) - lane.began, lane.lowest, next)
}
