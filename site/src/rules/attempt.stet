// A level, and the player's voyage on it. The page keeps them as one value, and Undo brings them
// back as one, so no handler can put a swim on another level's reef.
import ./hint { Hint }
import ./level { Level }
import ./voyage { Voyage }

pub type Attempt {
  pub readonly level: Level,
  pub readonly voyage: Voyage,
  pub readonly is_helped: Bool = false,
}
  claim identical(@voyage.reef, @level.reef)
  claim every method { identical(@level, old @level) }
  // Only a new attempt is free of help again.
  claim every method { if old @is_helped { @is_helped } }

pub fn Attempt.new(level: Level) -> Attempt {
  claim identical(result.level, level) and result.voyage.turns.size == 1 and not result.is_helped

  Attempt { level, voyage: Voyage(level.reef) }
}

pub fn Attempt.play(edit self, twitched: Int?) {
  spec before = old @voyage
  claim if before.is_won() { identical(@voyage, before) }
  claim before.is_won()
    or @voyage.turns == before.turns + [before.now().next(before.reef, twitched)]
  claim @is_helped == old @is_helped

  @voyage.play(twitched)
}

// Whether it's just as a new attempt would be, so that there's nothing to restart.
pub fn Attempt.is_fresh(self) -> Bool { @voyage.now().turn == 0 and not @is_helped }

// Moves onto the best route, ready for what the hint says to do next.
pub fn Attempt.follow_hint(edit self) -> Hint {
  claim @voyage == result.voyage and @is_helped

  hint = Hint(@level, @voyage)
  @voyage = copy hint.voyage
  @is_helped = true
  hint
}

// Where Undo leads. A hint can't be unseen, so help that either attempt has had still counts.
pub fn Attempt.back_to(self, take earlier: Attempt) -> Attempt {
  claim identical(result, Attempt { ..earlier, is_helped: result.is_helped })
  claim result.is_helped == (@is_helped or earlier.is_helped)

  Attempt { ..earlier, is_helped: @is_helped or earlier.is_helped }
}
