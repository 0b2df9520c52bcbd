import random
import ./forecast { Forecast }
import ./game { Attempt }
import ./plain
import ./storm { Percent, Storm }

test "the lines for any disk, however large, are the plain version's" (
  some_sizes: [u32; 26],
  scale: u8,
  chance: Percent,
  seed: u64,
) {
  files = Files(some_sizes.map(size => 1 + Int(size >> (6 + scale % 26))))
  moves = batch + 30
  var rng = random.new(seed), storm = Storm(chance, rng), ahead = copy storm, forecast = Forecast()
  blocks = List.filled_by(moves + batch + 1, _ => u32(rng.below(files.piece_count() + 1)))
  pieces = List.filled_by(blocks.size, _ => u32(rng.below(files.piece_count())))
  forecast.draw(edit ahead, moves)

  var page = Page(), expected = "", move = 0
  add_lines(files, Moves { count: moves, blocks, pieces }, forecast.strikes(), edit page)
  while move < moves {
    cut = storm.next_cut()
    has_moved = cut is none or cut == :after_relink
    attempt = Attempt {
      piece: pieces[move],
      from: blocks[move + 1],
      to: blocks[move],
      cut,
      has_moved,
    }

    plain.add_attempt(attempt, files, edit expected)
    move += Int(has_moved)
  }

  expect page.text().utf8_lossy() == expected
}

test "the largest block of eight digits, and the one after it, are written in full" {
  last: u32 = each(max_short - 1, max_short)
  var page = Page()
  blocks = List.filled_by(batch + 1, at => if at == 0 { last } else { last - 1 })
  add_lines(Files([Int(last)]), Moves { count: 1, blocks, pieces: blocks[1..] }, [], edit page)
  expect page.text().utf8_lossy() == "A{last} {last} -> {last + 1}\n"
}
