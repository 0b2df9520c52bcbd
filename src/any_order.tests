import random
import ./orders
import ./plain
import ./storm { Percent }

type FileSize = Size where it <= 5

fn lines_for(disk: [Text], storm: Storm) -> List<Text> {
  transcript(plain.parse(disk.join(" ")), storm, false).lines().map(line => "{line}")
}

test "the goal, the moves and the summary are the model's, in any storm" (
  sizes: [FileSize; 4],
  chance: Percent,
  seed: u64,
) {
  disk = orders.shuffled(sizes.map(size => size), seed)
  order = orders.nearest(disk)
  moves = orders.moves(disk, orders.packed(disk, order))
  printed = lines_for(disk, Storm(chance, random.new(seed)))
  strikes = printed.count(line => line.starts_with("!"))
  summary = "Sorted in {moves.size.with_noun("move", "moves")} (par {moves.size}), "
    + "through {strikes.with_noun("strike", "strikes")}. "
    + "Pieces that read back whole: {disk.size - 1} of {disk.size - 1}."
  expect printed.filter(line => not line.starts_with("!"))
    == ["Goal: {orders.name(order)}"] + moves + [summary]
}

test "if the nearest order is alphabetical, the moves and strikes are those without the option" (
  chance: Percent,
  seed: u64,
) {
  puzzle = plain.parse("A1 A3 A2 A4 A5 . B2 B3 B5 B4 B1")
  storm = Storm(chance, random.new(seed))
  expect transcript(puzzle, storm, false)
    == "Goal: A B .\n" + plain.transcript(puzzle, storm, false)
  expect transcript(puzzle, storm, true) == plain.transcript(puzzle, storm, true)
}
