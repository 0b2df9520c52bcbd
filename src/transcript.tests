import random
import ./shapes { Shape }
import ./files { Files }
import ./plain
import ./search
import ./storm { Percent }

fn check_transcript(owners: [u32], chance: Percent, seed: u64, is_quiet: Bool = false) {
  pieces = owners.size - 1
  puzzle = Puzzle { files: Files([pieces / 3, 0, pieces - pieces / 3]), owners }
  route = Route.of(owners)
  storm = Storm(chance, random.new(seed))
  var transcript = Transcript(puzzle, route, storm, is_quiet), text = List<u8>(), has_more = true
  while has_more {
    var pages = List.filled(2, Page())
    has_more = transcript.write(edit pages)
    for page in pages { text.extend(page.text()) }
  }

  expect text.utf8_lossy() == plain.transcript(puzzle, storm, is_quiet)
}

test "every disk of up to 6 blocks has the plain version's transcript" {
  chance: Percent = each(0, 60)
  for owners, fewest in search.fewest_moves(each(1..=6)) {
    check_transcript(owners, chance, u64(fewest))
  }
}

test "a disk of any shape has the plain version's transcript, in any storm" (
  shape: Shape,
  chance: Percent,
  seed: u64,
  is_quiet: Bool,
) {
  check_transcript(shapes.disk_of(shape, 1 + Int(seed % 2500), seed), chance, seed, is_quiet)
}

test "a disk that takes many episodes has the plain version's transcript" {
  (blocks, chance) = each((40_000, 0), (30_000, 30), (5000, 100))
  check_transcript(shapes.disk_of(each(Shape.shuffled, Shape.short_cycles), blocks, 1), chance, 2)
}

test "fewer pieces read back whole if the moves don't suit the disk" {
  route = Route.of([1, 0, 3, 2, 4])
  puzzle = Puzzle { files: Files([4]), owners: [1, 2, 3, 0, 4] }
  var transcript = Transcript(puzzle, route, Storm(50, random.new(1)), true), pages = [Page()]
  expect not transcript.write(edit pages)
  expect pages[0].text().ends_with("Pieces that read back whole: 2 of 4.\n")
}
