// What the solve command prints: a line for each move and each strike, and then a summary.
//
// The route and the storm are both known ahead, so the solution is cut into episodes, which the
// cores play and write out side by side.
import parallel
import ./forecast { Forecast }
import ./lines { Moves }
import ./numerals { batch }
import ./page { Page }
import ./par { par_of }
import ./puzzle { Puzzle }
import ./route { Route, Stop }
import ./solution { is_legal, links_of, piece_of }
import ./storm { Storm }
import ./tour { homecomings, is_step }
import ./window { Reading, Window, are_orderly }

type Episode { forecast: Forecast = Forecast(), from: Stop = Stop {}, to: Stop = Stop {} }

spec fn Episode.is_on(self, route: Route) -> Bool {
  route.has(@from)
    and route.has(@to)
    and @from.moves < @to.moves
    and @forecast.moves == @to.moves - @from.moves
}

// The episodes have each of these moves of the route once, in order.
spec fn are_between(episodes: [Episode], route: Route, start: Int, end: Int) -> Bool {
  (every k, episode in episodes {
    episode.is_on(route) and episode.from.moves == moves_in(episodes, k, start)
  }) and end == moves_in(episodes, episodes.size, start)
}

// How many moves have been made by the end of the first `count` episodes.
spec fn moves_in(episodes: [Episode], count: Int, start: Int) -> Int {
  if 0 < count <= episodes.size { episodes[count - 1].to.moves } else { start }
}

// The first `count` episodes are the next to play. They bring the free space to the stop `end`.
type Planner {
  storm: Storm,
  episodes: List<Episode> = [],
  count: Size = 0,
  end: Stop,
  strikes: Size = 0,
}

spec fn Planner.goes_on_from(self, route: Route, moves: Int) -> Bool {
  route.has(@end)
    and @count <= @episodes.size
    and are_between(@episodes[..@count], route, moves, @end.moves)
}

fn Planner.plan(edit self, route: Route, max_count: Size) {
  proved require route.has(@end)
  claim @goes_on_from(route, old @end.moves)
  claim if max_count > 0 { (@count > 0) == (old @end.moves < route.moves) }

  @count = 0
  while @count < max_count and @end.moves < route.moves {
    @episodes.grow_to(@count + 1, Episode {})
    edit episode = @episodes[@count]
    episode.forecast.draw(edit @storm, route.moves - @end.moves)
    episode.from = @end
    episode.to = route.after(@end, episode.forecast.moves)
    @end = episode.to
    @strikes += episode.forecast.strikes().size
    @count += 1
  }
}

// `moves` counts the relinks that have been made.
data Score { moves: Size = 0, reading: Reading = Reading(0) }

// It's what the route's moves from `start` to `end` should come to.
spec fn Score.is_perfect(self, route: Route, start: Int, end: Int) -> Bool {
  opaque

  home =
    homecomings(route.owners, route.stops(), end) - homecomings(route.owners, route.stops(), start)
  0 <= start <= end < route.parked.size
    and @moves == end - start
    and @reading.is_perfect(home, route.parked[start], route.parked[end])
}

spec fn are_perfect(scores: [Score], route: Route, episodes: [Episode]) -> Bool {
  scores.size == episodes.size and every k, episode in episodes {
    scores[k].is_perfect(route, episode.from.moves, episode.to.moves)
  }
}

// Only the proof needs to know that these are the scores of the episodes up to the move `end`.
fn add_scores(
  edit total: Score,
  scores: [Score],
  route: Route,
  episodes: [Episode],
  end: ProofOnly<Size>,
) {
  proved require total.is_perfect(route, 0, total.moves) and are_perfect(scores, route, episodes)
  proved require are_between(episodes, route, total.moves, end)
  claim total.is_perfect(route, 0, end) and end >= old total.moves + episodes.size

  for k, score in scores {
    invariant total.is_perfect(route, 0, moves_in(episodes, k, old total.moves))
    invariant total.moves >= old total.moves + k

    total.moves += score.moves
    total.reading.add(score.reading)
  }
}

pub type Transcript {
  puzzle: read Puzzle,
  route: read Route,
  is_quiet: Bool,
  planner: Planner,
  episodes: List<Episode> = [],
  score: Score,
}
  claim @route.owners == @puzzle.owners
  claim @score.is_perfect(@route, 0, @score.moves)
  claim @planner.goes_on_from(@route, @score.moves)

pub fn Transcript.new(
  puzzle: Puzzle,
  route: Route,
  take storm: Storm,
  is_quiet: Bool,
) -> Transcript {
  proved require route.owners == puzzle.owners

  planner = Planner { storm, end: route.first_stop() }
  score = Score { reading: Reading(puzzle.owners[puzzle.owners.size - 1]) }
  Transcript { puzzle, route, is_quiet, planner, score }
}

// Fills the empty pages with the next lines, and returns whether there are more.
pub fn Transcript.write(edit self, edit pages: [Page]) -> Bool {
  require pages.size >= 1

  // It gets further with each call, and goes on until it has made all the route's moves.
  claim result == (@score.moves < @route.moves)
  claim if result { @score.moves > old @score.moves }

  // Only the last call has a summary, and that's the proved one.
  claim Summary.text.calls.size == Int(not result)
  claim before Summary.text(shown) { Transcript.summary returned shown }

  if @planner.count == 0 { @planner.plan(@route, 1) }
  count = @planner.count
  swap(edit @episodes, edit @planner.episodes)
  edit planner = @planner
  (puzzle, route, episodes, is_quiet, max_count) =
    (@puzzle, @route, @episodes[..count], @is_quiet, pages.size)
  spec end = planner.end.moves
  (_, scores) = parallel.both_complete(
    () => planner.plan(route, max_count),
    () => play_all(episodes, puzzle, route, is_quiet, edit pages),
  )

  add_scores(edit @score, scores, route, episodes, proof_only(end))
  if @planner.count > 0 { return true }
  pages[pages.size - 1].add(@summary().text())
  false
}

// Each episode has the page of the same number.
fn play_all(
  episodes: [Episode],
  puzzle: Puzzle,
  route: Route,
  is_quiet: Bool,
  edit pages: [Page],
) -> List<Score> {
  proved require route.owners == puzzle.owners
    and every episode in episodes { episode.is_on(route) }
  claim are_perfect(result, route, episodes)

  var scores = List.filled(episodes.size, Score {})
  parallel.each_index(episodes.size, k => {
    invariant every j in 0..k {
      scores[j].is_perfect(route, episodes[j].from.moves, episodes[j].to.moves)
    }

    scores[k] = play(episodes[k], puzzle, route, is_quiet, edit pages[k])
  })

  scores
}

// These are the route's moves from the one at `start` on, and each is what happens on the disk: by
// then its piece is in the block that it's from, and the block that it goes to is free.
spec fn are_true(moves: Moves, route: Route, start: Int) -> Bool {
  0 <= start <= route.stops().size - 1 - moves.count
    and moves.count < min(moves.blocks.size, moves.pieces.size)
    and (every k in 0..moves.count + 1 { moves.blocks[k] == route.stops()[start + k] })
    and every k in 0..moves.count {
      moves.pieces[k] == piece_of(route.owners, route.stops(), start + k)
        and is_legal(route.owners, route.stops(), start + k)
    }
}

fn play(episode: Episode, puzzle: Puzzle, route: Route, is_quiet: Bool, edit page: Page) -> Score {
  proved require episode.is_on(route) and route.owners == puzzle.owners
  claim result.is_perfect(route, episode.from.moves, episode.to.moves)

  // The lines are written from the moves that are made, once, unless it's quiet.
  claim before lines.add_lines(_, shown, _, _) {
    shown.count == episode.to.moves - episode.from.moves
      and are_true(shown, route, episode.from.moves)
  }

  claim lines.add_lines.calls.size == Int(not is_quiet)

  // The strikes that are shown, and those that the moves are made under, are the episode's own.
  claim before lines.add_lines(_, _, strikes, _) { strikes == episode.forecast.strikes() }
  claim before Window.play(_, outcomes) {
    any Forecast.outcomes(forecast) returned drawn {
      forecast == episode.forecast and outcomes == drawn
    }
  }

  stretch = route.stretch(puzzle.owners, episode.from, episode.to, batch + 2)
  moves = Moves {
    count: episode.forecast.moves,
    blocks: stretch.blocks[episode.from.offset..],
    pieces: stretch.pieces[episode.from.offset + 1..],
  }

  spec start = episode.from.moves
  prove are_true(moves, route, start)
  if not is_quiet {
    lines.add_lines(puzzle.files, moves, episode.forecast.strikes(), edit page)
  }

  var window = Window(moves.pieces[..moves.count])
  window.play(episode.forecast.outcomes())

  (blocks, last) = (moves.blocks[..=moves.count], u32(puzzle.owners.size - 1))
  spec parked = route.parked[start..start + moves.count + 1]

  prove route.stops()[..start + moves.count] == route.stops()[..start] + blocks[..moves.count]
  Score { moves: window.moves, reading: window.read_back(blocks, last, proof_only(parked)) }
}

pub data Summary { moves: Int, par: Int, strikes: Int, whole: Int, pieces: Int }

fn Transcript.summary(self) -> Summary {
  proved require @score.moves == @route.moves
  claim result.moves == par_of(links_of(@puzzle.owners)) and result.par == result.moves
  claim result.whole == @puzzle.owners.size - 1 and result.pieces == result.whole

  Summary {
    moves: @score.moves,
    par: @route.par,
    strikes: @planner.strikes,
    whole: @route.untouched + @score.reading.whole,
    pieces: @puzzle.owners.size - 1,
  }
}

pub fn Summary.text(self) -> Text {
  "Sorted in {@moves.with_noun("move", "moves")} (par {@par.with_commas()}), "
    + "through {@strikes.with_noun("strike", "strikes")}. "
    + "Pieces that read back whole: {@whole.with_commas()} of {@pieces.with_commas()}.\n"
}
