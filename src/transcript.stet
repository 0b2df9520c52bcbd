// What the solve command prints: a line for each move and each strike, and then a summary.
//
// The route and the storm are both known ahead, so the solution is cut into episodes, which the
// cores play and write out side by side.
import parallel
import ./forecast { Forecast, Strike, moves_before }
import ./lines { Moves }
import ./numerals { batch }
import ./page { Page }
import ./puzzle { Puzzle }
import ./route { Route, Stop }
import ./storm { Storm }

type Episode { forecast: Forecast = Forecast(), from: Stop = Stop {}, to: Stop = Stop {} }

// The first `count` episodes are the next to play. They bring the free space to the stop `end`.
type Planner {
  storm: Storm,
  episodes: List<Episode> = [],
  count: Size = 0,
  end: Stop = Stop {},
  moves: Size = 0,
  strikes: Size = 0,
}

fn Planner.plan(edit self, route: Route, max_count: Size) {
  @count = 0
  while @count < max_count and @moves < route.moves {
    @episodes.grow_to(@count + 1, Episode {})
    edit episode = @episodes[@count]
    episode.forecast.draw(edit @storm, route.moves - @moves)
    episode.from = @end
    episode.to = route.after(@end, episode.forecast.moves)
    @end = episode.to
    @moves += episode.forecast.moves
    @strikes += episode.forecast.strikes().size
    @count += 1
  }
}

// `arrived` counts the pieces that were moved, and then read back whole from their homes.
pub type Transcript {
  puzzle: read Puzzle,
  route: read Route,
  is_quiet: Bool,
  planner: Planner,
  episodes: List<Episode> = [],
  arrived: Size = 0,
}

pub fn Transcript.new(
  puzzle: Puzzle,
  route: Route,
  take storm: Storm,
  is_quiet: Bool,
) -> Transcript {
  Transcript { puzzle, route, is_quiet, planner: Planner { storm } }
}

// Fills the empty pages with the next lines, and returns whether there are more.
pub fn Transcript.write(edit self, edit pages: [Page]) -> Bool {
  if @planner.count == 0 { @planner.plan(@route, 1) }
  count = @planner.count
  swap(edit @episodes, edit @planner.episodes)
  edit planner = @planner
  (puzzle, route, episodes, is_quiet, max_count) =
    (@puzzle, @route, @episodes[..count], @is_quiet, pages.size)
  var arrived = List.filled(count, 0)
  _ = parallel.both_complete(
    () => planner.plan(route, max_count),
    () => parallel.each_index(count, k => {
      arrived[k] = play(episodes[k], puzzle, route, is_quiet, edit pages[k])
    }),
  )

  @arrived += arrived.sum()
  if @planner.count > 0 { return true }
  pages[pages.size - 1].add(@summary())
  false
}

// Returns how many pieces have come home whole.
fn play(episode: Episode, puzzle: Puzzle, route: Route, is_quiet: Bool, edit page: Page) -> Size {
  stretch = route.stretch(puzzle.owners, episode.from, episode.to, batch + 2)
  moves = Moves {
    count: episode.forecast.moves,
    blocks: stretch.blocks[episode.from.offset..],
    pieces: stretch.pieces[episode.from.offset + 1..],
  }

  if not is_quiet {
    lines.add_lines(puzzle.files, moves, episode.forecast.strikes(), edit page)
  }

  count_home(moves.blocks[..moves.count], make_moves(moves, episode.forecast.strikes()))
}

const blank = u32.max_value()
const moves_at_once = 16

// Plays on the blocks that an episode frees, and returns what each then holds. A piece's contents
// are its number. Move k copies a piece into block k, and its relink frees the next one. Whatever a
// strike leaves in the free block, recovery erases.
simd fn make_moves(moves: Moves, strikes: [Strike]) -> List<u32> {
  var contents = List.filled(moves.count + moves_at_once, blank), free = 0
  for strike in strikes {
    struck = moves_before(strike)
    loop {
      contents[free..free + moves_at_once].copy_from(moves.pieces[free..free + moves_at_once])
      free += moves_at_once
      if free >= struck { break }
    }

    free = struck
    contents[free] = blank
  }

  contents.truncate(moves.count)
  contents[free..].copy_from(moves.pieces[free..moves.count])
  contents
}

simd fn count_home(blocks: [u32], contents: [u32]) -> Size {
  require blocks.size == contents.size, blocks.size < 1 << 32

  var count: u32 = 0
  for at in 0..blocks.size { count += u32(contents[at] == blocks[at]) }
  count
}

fn Transcript.summary(self) -> Text {
  pieces = @puzzle.files.piece_count().with_commas()
  whole = (@route.untouched + @arrived).with_commas()
  "Sorted in {@planner.moves.with_noun("move", "moves")} (par {@route.par.with_commas()}), "
    + "through {@planner.strikes.with_noun("strike", "strikes")}. "
    + "Pieces that read back whole: {whole} of {pieces}.\n"
}
