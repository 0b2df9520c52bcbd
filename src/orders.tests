// A slow model of --any-order, as README.md describes it. A disk is its words, such as "B2" or
// ".", and an order is its letters and dot. It calls none of the program's code.
import random

// A shuffled disk, whose files have these sizes. It skips every other letter.
pub fn shuffled(sizes: [Size], seed: u64) -> List<Text> {
  var disk: List<Text> = ["."], rng = random.new(seed)
  for file, size in sizes {
    for number in 1..=size { disk.push("{Char(u8(2 * file) + 'B')}{number}") }
  }

  rng.shuffle(edit disk)
  disk
}

// Every order of the disk, in dictionary order with the dot after Z.
pub fn all(disk: [Text]) -> List<List<u8>> {
  arrangements(
    "ABCDEFGHIJKLMNOPQRSTUVWXYZ.".bytes.filter(name => disk.any(word => word[0] == name))
  )
}

fn arrangements(names: [u8]) -> List<List<u8>> {
  if names.is_empty() { return [[]] }
  names.flat_map(first => {
    arrangements(names.filter(name => name != first)).map(rest => [first] + rest)
  })
}

pub fn name(order: [u8]) -> Text { order.map(letter => "{Char(letter)}").join(" ") }

// The disk's pieces, packed in this order.
pub fn packed(disk: [Text], order: [u8]) -> List<Text> {
  order.flat_map(letter => List.filled_by(disk.count(word => word[0] == letter), index => {
    if letter == '.' { "." } else { "{Char(letter)}{index + 1}" }
  }))
}

// The lines of the moves that lead to the goal.
pub fn moves(start: [Text], goal: [Text]) -> List<Text> {
  var disk = copy start, lines = List<Text>()
  while disk != goal {
    free = block_of(disk, ".")
    misplaced = goal.filter(word => word != "." and block_of(disk, word) != block_of(goal, word))
    piece = if goal[free] != "." { goal[free] } else { misplaced[0] }
    from = block_of(disk, piece)
    lines.push("{piece} {from + 1} -> {free + 1}")
    disk.swap(from, free)
  }

  lines
}

pub fn nearest(disk: [Text]) -> List<u8> {
  orders = all(disk)
  counts = orders.map(order => moves(disk, packed(disk, order)).size)
  orders[counts.find_where(count => count == counts.min()) else panic("no order")]
}

fn block_of(disk: [Text], word: Text) -> Size { disk.find(word) else panic("no such piece") }
