// What the solve command prints: a line for each move and each strike, and then a summary.
import ./disk { Cut }
import ./files { Files }
import ./game { Attempt, Game }

pub fn add_attempt(attempt: Attempt, files: Files, edit out: List<u8>) {
  if attempt.has_moved {
    files.add_name(attempt.piece, edit out)
    out.extend(" {attempt.from + 1} -> {attempt.to + 1}\n")
  }

  if attempt.cut is some(cut) {
    out.extend("! lightning {moment(cut)} ")
    files.add_name(attempt.piece, edit out)
    out.push('\n')
  }
}

table moment(cut: Cut) -> Str {
  :during_copy(_, _) => "spoiled the copy of"
  :before_relink     => "struck before the relink of"
  :after_relink      => "struck just after the relink of"
}

pub fn summary(game: Game) -> Text {
  pieces = game.disk.layout.piece_count().with_commas()
  whole = game.disk.count_whole_pieces().with_commas()
  "Sorted in {game.moves.with_noun("move", "moves")} (par {game.par.with_commas()}), "
    + "through {game.strikes.with_noun("strike", "strikes")}. "
    + "Pieces that read back whole: {whole} of {pieces}.\n"
}
