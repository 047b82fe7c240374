// What's kept of an unfinished swim. It has only the player's moves, and they're played again from
// the reef's start, so nothing that's saved can put the star where the rules couldn't.
import json { Json }
import ./attempt { Attempt }
import ./level { Level }

pub const most_turns = 10_000

// `shown` is missing from swims that were kept before there was a timeline.
pub data Logbook { moves: List<Int?>, is_helped: Bool, shown: Int? = none }
pub Logbook is Json { is_saved = true }

// There's none for a swim that isn't kept.
pub fn Logbook.of(attempt: Attempt) -> Logbook? {
  spec turn = attempt.voyage.now().turn
  claim (result is not none)
    == (not attempt.voyage.is_won() and turn <= 10_000 and (turn > 0 or attempt.is_helped))
  claim if result is some(logbook) { logbook.tells_of(attempt) }

  moves = attempt.voyage.moves
  if attempt.is_fresh() or attempt.voyage.is_won() or moves.size > most_turns { return none }
  Logbook { moves, is_helped: attempt.is_helped, shown: attempt.shown }
}

spec fn Logbook.tells_of(self, attempt: Attempt) -> Bool {
  @moves == attempt.voyage.moves
    and @is_helped == attempt.is_helped
    and (@shown else @moves.size) == attempt.shown
}

// Gives none unless these are the moves of an unfinished swim on this reef.
pub fn Logbook.replay(self, level: Level) -> Attempt? {
  claim if result is some(attempt) {
    identical(attempt.level, level)
      and @tells_of(attempt)
      and not attempt.voyage.is_won()
      and attempt.voyage.now().turn <= 10_000
  }

  // Every swim that's kept comes back, exactly as it was left.
  claim every left: Attempt {
    if identical(left.level, level) and Logbook.of(left) == self { result == left }
  }

  var attempt = try retrace(level, @moves, @is_helped)
  shown = @shown else @moves.size
  if attempt.voyage.is_won() or not 0 <= shown <= @moves.size { return none }
  attempt.pick(shown)
  attempt
}

// Plays saved moves from the reef's start. Gives none if there are too many, or if the rules
// couldn't have played them.
pub fn retrace(level: Level, moves: [Int?], is_helped: Bool) -> Attempt? {
  claim if result is some(attempt) {
    identical(attempt.level, level)
      and attempt.voyage.moves == moves
      and attempt.is_helped == is_helped
      and moves.size <= 10_000
  }

  claim every left: Attempt {
    if identical(left.level, level) and left.voyage.moves == moves and moves.size <= 10_000 {
      result?.voyage == left.voyage
    }
  }

  if moves.size > most_turns { return none }
  var attempt = Attempt(level)
  if is_helped { attempt.mark_helped() }
  for n, move in moves {
    invariant attempt.shown == attempt.voyage.moves.size

    // The same moves give the same turns, so this retraces any swim that made them.
    invariant every left: Attempt {
      if identical(left.level, level) and left.voyage.moves == moves {
        attempt.voyage.turns == left.voyage.turns[..n + 1] and attempt.voyage.moves == moves[..n]
      }
    }

    attempt.play(move)
  }

  // A twitch that the rules refuse is listed as a wait, and a move after a finish isn't listed.
  if attempt.voyage.moves == moves { attempt } else { none }
}

pub proof fn a_logbook_reads_back(logbook: Logbook) {
  claim json.try_decode<Logbook>(json.encode(logbook)) == logbook
}
