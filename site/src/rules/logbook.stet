// What's kept of an unfinished swim. It has only the player's moves, and they're played again from
// the reef's start, so nothing that's saved can put the star where the rules couldn't.
import json { Json }
import ./level { Level }
import ./swim { Swim }

pub const most_turns = 10_000

// `shown` is missing from swims that were kept before there was a timeline.
pub data Logbook { moves: List<Int?>, is_helped: Bool, shown: Int? = none }
pub Logbook is Json { is_saved = true }

// There's none for a swim that isn't kept.
pub fn Logbook.of(swim: Swim) -> Logbook? {
  spec turn = swim.voyage.now().turn
  claim (result is not none)
    == (not swim.voyage.is_won() and turn <= 10_000 and (turn > 0 or swim.is_helped))
  claim if result is some(logbook) { logbook.tells_of(swim) }

  moves = swim.voyage.moves
  if swim.is_fresh() or swim.voyage.is_won() or moves.size > most_turns { return none }
  Logbook { moves, is_helped: swim.is_helped, shown: swim.shown }
}

spec fn Logbook.tells_of(self, swim: Swim) -> Bool {
  @moves == swim.voyage.moves
    and @is_helped == swim.is_helped
    and (@shown else @moves.size) == swim.shown
}

// Gives none unless these are the moves of an unfinished swim on this reef.
pub fn Logbook.replay(self, level: Level) -> Swim? {
  claim if result is some(swim) {
    identical(swim.level, level)
      and @tells_of(swim)
      and not swim.voyage.is_won()
      and swim.voyage.now().turn <= 10_000
  }

  // Every swim that's kept comes back, exactly as it was left.
  claim every left: Swim {
    if identical(left.level, level) and Logbook.of(left) == self { result == left }
  }

  var swim = try retrace(level, @moves, @is_helped)
  shown = @shown else @moves.size
  if swim.voyage.is_won() or not 0 <= shown <= @moves.size { return none }
  swim.pick(shown)
  swim
}

// Plays saved moves from the reef's start. Gives none if there are too many, or if the rules
// couldn't have played them.
pub fn retrace(level: Level, moves: [Int?], is_helped: Bool) -> Swim? {
  claim if result is some(swim) {
    identical(swim.level, level)
      and swim.voyage.moves == moves
      and swim.is_helped == is_helped
      and moves.size <= 10_000
  }

  claim every left: Swim {
    if identical(left.level, level) and left.voyage.moves == moves and moves.size <= 10_000 {
      result?.voyage == left.voyage
    }
  }

  if moves.size > most_turns { return none }
  var swim = Swim(level)
  if is_helped { swim.mark_helped() }
  for n, move in moves {
    invariant swim.shown == swim.voyage.moves.size

    // The same moves give the same turns, so this retraces any swim that made them.
    invariant every left: Swim {
      if identical(left.level, level) and left.voyage.moves == moves {
        swim.voyage.turns == left.voyage.turns[..n + 1] and swim.voyage.moves == moves[..n]
      }
    }

    swim.play(move)
  }

  // A twitch that the rules refuse is listed as a wait, and a move after a finish isn't listed.
  if swim.voyage.moves == moves { swim } else { none }
}

pub proof fn a_logbook_reads_back(logbook: Logbook) {
  claim json.try_decode<Logbook>(json.encode(logbook)) == logbook
}
