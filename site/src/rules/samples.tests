// Swims and charts that several tests share.
import ./attempt { Attempt }
import ./level { Level }

pub const cove = """
   . a . . . .
  O . . # . . .
   . . b . . .
    . # . . .
  """

pub fn played(level: Level, moves: [Int?], is_helped: Bool = false) -> Attempt {
  var attempt = Attempt(level)
  if is_helped { attempt.mark_helped() }
  play_on(edit attempt, moves)
  attempt
}

pub fn play_on(edit attempt: Attempt, moves: [Int?]) {
  for move in moves { attempt.play(move) }
}

pub fn waits(turns: Int) -> List<Int?> { List.filled(turns, none) }

// The first turns of a way to finish in par.
pub fn par_moves(level: Level, turns: Int) -> List<Int?> {
  List.filled_by(turns, turn => level.best_plan.first_where(twitch => twitch.turn == turn)?.arm)
}
