// Disks of awkward shapes, as the piece in each block.
import random
import ./survey { landmark_spacing }

pub type Shape = shuffled | sorted | short_cycles | one_cycle | few_landmarks | nearly_sorted

pub fn disk_of(shape: Shape, blocks: Size, seed: u64) -> List<u32> {
  var rng = random.new(seed), owners = List.filled_by(blocks, block => u32(block))
  match shape {
    :shuffled => rng.shuffle(edit owners)
    :sorted => {}
    :short_cycles => for start in 0..blocks by 7 {
      rng.shuffle(edit owners[start..].first_items(7))
    }
    :one_cycle => owners.rotate_left(1)
    :few_landmarks => for block in 0..blocks {
      other = rng.below(block + 1)
      if [block, other].all(each => (blocks - 1 - each) % landmark_spacing != 0) or block == 300 {
        owners.swap(block, other)
      }
    }
    :nearly_sorted => for _ in 0..9 { owners.swap(rng.below(blocks), rng.below(blocks)) }
  }

  owners
}
