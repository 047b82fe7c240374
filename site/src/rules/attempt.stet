// A level, and the player's voyage on it. The page keeps them as one value, and Undo brings them
// back as one, so no handler can put a swim on another level's reef.
import ./hint { Hint }
import ./level { Level }
import ./voyage { Voyage }

pub type Attempt { pub readonly level: Level, pub readonly voyage: Voyage }
  claim identical(@voyage.reef, @level.reef)
  claim every method { identical(@level, old @level) }

pub fn Attempt.new(level: Level) -> Attempt {
  claim identical(result.level, level) and result.voyage.turns.size == 1

  Attempt { level, voyage: Voyage(level.reef) }
}

pub fn Attempt.play(edit self, twitched: Int?) {
  spec before = old @voyage
  claim if before.is_won() { identical(@voyage, before) }
  claim before.is_won()
    or @voyage.turns == before.turns + [before.now().next(before.reef, twitched)]

  @voyage.play(twitched)
}

// Moves onto the best route, ready for what the hint says to do next.
pub fn Attempt.follow_hint(edit self) -> Hint {
  claim @voyage == result.voyage

  hint = Hint(@level, @voyage)
  @voyage = copy hint.voyage
  hint
}
