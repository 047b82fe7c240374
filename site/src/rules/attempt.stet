// A level, and the player's voyage on it. The page keeps them as one value, and Undo brings them
// back as one, so no handler can put a swim on another level's reef.
import ./hint { Hint }
import ./level { Level, helped_pearls }
import ./voyage { Voyage }

// Undo can lead back to a finish that came before the first hint. The attempt is then helped,
// though it `has_finished_alone`.
pub type Attempt {
  pub readonly level: Level,
  pub readonly voyage: Voyage,
  pub readonly is_helped: Bool = false,
  pub readonly has_finished_alone: Bool = false,
}
  claim identical(@voyage.reef, @level.reef)
  claim if @has_finished_alone { @voyage.is_won() }
  claim if @voyage.is_won() and not @is_helped { @has_finished_alone }
  claim every method { identical(@level, old @level) }
  // Only a new attempt is free of help again.
  claim every method {
    if old @is_helped { @is_helped }
  }
  // Whatever is done with a helped swim, it doesn't come to a finish that counts as made alone.
  claim every method {
    if @is_helped and not old @has_finished_alone { not @has_finished_alone }
  }

pub fn Attempt.new(level: Level) -> Attempt {
  claim identical(result.level, level) and result.voyage.turns.size == 1 and not result.is_helped

  voyage = Voyage(level.reef)
  Attempt { level, has_finished_alone: voyage.is_won(), voyage }
}

pub fn Attempt.play(edit self, twitched: Int?) {
  spec before = old @voyage
  claim if before.is_won() { identical(@voyage, before) }
  claim before.is_won()
    or @voyage.turns == before.turns + [before.now().next(before.reef, twitched)]
  claim @is_helped == old @is_helped

  if @voyage.is_won() { return }
  @voyage.play(twitched)
  @has_finished_alone = @voyage.is_won() and not @is_helped
}

pub fn Attempt.pearls(self) -> Int {
  claim if not @voyage.is_won() { result == 0 }
  claim if @voyage.is_won() and not @has_finished_alone { result == 1 }
  claim if @has_finished_alone { result == @level.pearls(@voyage.now().twitches) }

  if not @voyage.is_won() { return 0 }
  if @has_finished_alone { @level.pearls(@voyage.now().twitches) } else { helped_pearls }
}

// Whether it's just as a new attempt would be, so that there's nothing to restart.
pub fn Attempt.is_fresh(self) -> Bool { @voyage.now().turn == 0 and not @is_helped }

pub fn Attempt.mark_helped(edit self) {
  claim identical(self, Attempt { ..old self, is_helped: true })

  @is_helped = true
}

// Moves onto the best route, ready for what the hint says to do next.
pub fn Attempt.follow_hint(edit self) -> Hint {
  claim @voyage == result.voyage and @is_helped

  hint = Hint(@level, @voyage)
  @voyage = copy hint.voyage
  @is_helped = true
  @has_finished_alone = false
  hint
}

// Where Undo leads. A hint can't be unseen, so help that either attempt has had still counts.
pub fn Attempt.back_to(self, take earlier: Attempt) -> Attempt {
  claim identical(result, Attempt { ..earlier, is_helped: result.is_helped })
  claim result.is_helped == (@is_helped or earlier.is_helped)

  Attempt { ..earlier, is_helped: @is_helped or earlier.is_helped }
}
