// Swims and charts that several tests share.
import ./level { Level }
import ./swim { Swim }

pub const cove = """
   . a . . . .
  O . . # . . .
   . . b . . .
    . # . . .
  """

pub fn played(level: Level, moves: [Int?], is_helped: Bool = false) -> Swim {
  var swim = Swim(level)
  if is_helped { swim.mark_helped() }
  play_on(edit swim, moves)
  swim
}

pub fn play_on(edit swim: Swim, moves: [Int?]) {
  for move in moves { swim.play(move) }
}

pub fn waits(turns: Int) -> List<Int?> { List.filled(turns, none) }

// The first turns of a way to finish in par.
pub fn par_moves(level: Level, turns: Int) -> List<Int?> {
  List.filled_by(turns, turn => level.best_plan.first_where(twitch => twitch.turn == turn)?.arm)
}
