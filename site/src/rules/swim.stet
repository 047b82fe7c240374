// The player's swim: a level, their voyage on it, and the turn that's shown. The page keeps them as
// one value, and Undo brings them back as one, so no handler can put a voyage on another's reef.
//
// A Star is how things stand on one turn, and a Voyage has all the turns in order. A Logbook is
// what the browser keeps of a Swim.
import ./hint { Hint }
import ./level { Level, helped_pearls }
import ./star { Star }
import ./voyage { Voyage }

// `voyage` is the whole timeline, and the star is on its turn `shown`. Undo or "My best" can lead
// back to a finish that came before the first hint. The swim is then helped, though it
// `has_finished_alone`.
pub type Swim {
  pub readonly level: Level,
  pub readonly voyage: Voyage,
  pub readonly shown: Int = 0,
  pub readonly is_helped: Bool = false,
  pub readonly has_finished_alone: Bool = false,
}
  claim identical(@voyage.reef, @level.reef)
  claim 0 <= @shown <= @voyage.moves.size
  claim if @has_finished_alone { @voyage.is_won() }
  claim if @voyage.is_won() and not @is_helped { @has_finished_alone }
  claim every method { identical(@level, old @level) }
  // Only a new swim is free of help again.
  claim every method {
    if old @is_helped { @is_helped }
  }
  // Whatever is done with a helped swim, it doesn't come to a finish that counts as made alone.
  claim every method {
    if @is_helped and not old @has_finished_alone { not @has_finished_alone }
  }

pub fn Swim.new(level: Level) -> Swim {
  claim identical(result.level, level) and result.voyage.turns.size == 1 and not result.is_helped

  voyage = Voyage(level.reef)
  Swim { level, has_finished_alone: voyage.is_won(), voyage }
}

// The star on the turn that's shown.
pub fn Swim.star(self) -> Star {
  claim result == @voyage.turns[@shown].after and result.turn == @shown

  @voyage.turns[@shown].after
}

pub fn Swim.shows_finish(self) -> Bool { @star().has_settled(@level.reef) }

pub fn Swim.pick(edit self, turn: Int) {
  require 0 <= turn <= @voyage.moves.size
  claim identical(self, Swim { ..old self, shown: turn })

  @shown = turn
}

// Whether this is what was played on the turn that's shown. A twitch that the rules refuse is a
// wait.
pub fn Swim.repeats(self, twitched: Int?) -> Bool {
  claim result
    == (@shown < @voyage.moves.size
      and @voyage.turns[@shown + 1].after.crown == @star().crown.after(twitched))

  move = if twitched is some(arm) and @star().crown.can_twitch(arm) { twitched } else { none }
  @shown < @voyage.moves.size and @voyage.moves[@shown] == move
}

pub fn Swim.play(edit self, twitched: Int?) {
  spec before = old self
  claim if before.shows_finish() { identical(self, before) }
  claim before.shows_finish() or @shown == before.shown + 1
  claim before.shows_finish()
    or @voyage.turns[@shown] == before.star().next(before.level.reef, twitched)
  claim @is_helped == before.is_helped

  // A repeat just moves forward. Any other move drops the later turns, and keeps the earlier ones.
  claim if before.repeats(twitched) {
    identical(self, Swim { ..before, shown: @shown })
  } else {
    before.shows_finish()
      or @voyage.turns == before.voyage.turns[..@shown] + [@voyage.turns[@shown]]
  }

  if @shows_finish() { return }
  if not @repeats(twitched) {
    if @shown < @voyage.moves.size { @voyage = @voyage.until(@shown) }
    @voyage.play(twitched)
    @has_finished_alone = @voyage.is_won() and not @is_helped
  }

  @shown += 1
}

// What the finish at the end of the timeline earned, whichever turn is shown.
pub fn Swim.pearls(self) -> Int {
  claim if not @voyage.is_won() { result == 0 }
  claim if @voyage.is_won() and not @has_finished_alone { result == 1 }
  claim if @has_finished_alone { result == @level.pearls(@voyage.now().twitches) }

  if not @voyage.is_won() { return 0 }
  if @has_finished_alone { @level.pearls(@voyage.now().twitches) } else { helped_pearls }
}

// Whether it's just as a new swim would be, so that there's nothing to restart.
pub fn Swim.is_fresh(self) -> Bool { @voyage.now().turn == 0 and not @is_helped }

pub fn Swim.mark_helped(edit self) {
  claim identical(self, Swim { ..old self, is_helped: true })

  @is_helped = true
}

// No hint can improve on a finish in par.
pub fn Swim.can_hint(self) -> Bool { not @shows_finish() or @star().twitches > @level.par() }

// Goes to the turn that the hint is for, and drops any later ones.
pub fn Swim.follow_hint(edit self) -> Hint {
  require @can_hint()
  claim 0 <= result.kept <= min(old @shown, @shown)
    and result.has_gone_back == (result.kept < old @shown)
  claim @voyage.turns[..result.kept + 1] == (old @voyage).turns[..result.kept + 1]
  claim @voyage == result.voyage and @shown == @voyage.moves.size and @is_helped

  hint = Hint(@level, @voyage.until(@shown))
  @voyage = copy hint.voyage
  @shown = @voyage.moves.size
  @is_helped = true
  @has_finished_alone = false
  hint
}

// For when this takes the place of `other`, whose help mustn't be shed that way.
pub fn Swim.with_help_of(take self, other: Swim) -> Swim {
  claim identical(result, Swim { ..old self, is_helped: result.is_helped })
  claim result.is_helped == (old @is_helped or other.is_helped)

  if other.is_helped { @mark_helped() }
  self
}
