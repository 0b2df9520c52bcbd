import random
import ./disks { Shape }
import ./files { Files }
import ./plain
import ./search
import ./storm { Percent }

fn check_transcript(owners: [u32], chance: Percent, seed: u64, is_quiet: Bool = false) {
  pieces = owners.size - 1
  puzzle = Puzzle { files: Files([pieces / 3, 0, pieces - pieces / 3]), owners }
  route = Route.of(owners)
  storm = Storm(chance, random.new(seed))
  var transcript = Transcript(puzzle, route, storm, is_quiet), text = List<u8>(), has_more = true
  while has_more {
    var pages = List.filled(2, Page())
    has_more = transcript.write(edit pages)
    for page in pages { text.extend(page.text()) }
  }

  expect text.utf8_lossy() == plain.transcript(puzzle, storm, is_quiet)
}

test "every disk of up to 6 blocks has the plain version's transcript" {
  chance: Percent = each(0, 60)
  for owners, fewest in search.fewest_moves(each(1..=6)) {
    check_transcript(owners, chance, u64(fewest))
  }
}

test "so does a disk of any shape, in any storm" (
  shape: Shape,
  chance: Percent,
  seed: u64,
  is_quiet: Bool,
) {
  check_transcript(disks.of_shape(shape, 1 + Int(seed % 2500), seed), chance, seed, is_quiet)
}

test "so does one that takes many episodes" {
  (blocks, chance) = each((40_000, 0), (30_000, 30), (5000, 100))
  check_transcript(disks.of_shape(each(Shape.shuffled, Shape.short_cycles), blocks, 1), chance, 2)
}

test "a piece only counts as whole if a move has copied it home" {
  moves = Moves {
    count: 3,
    blocks: [4, 5, 6],
    pieces: List.filled_by(batch, at => u32([4, 9, 6, 0][at % 4])),
  }

  contents = make_moves(moves, [forecast.strike(0, :spoiled), forecast.strike(2, :after_relink)])
  expect contents == [4, 9, 6] and count_home(moves.blocks, contents) == 2
}
