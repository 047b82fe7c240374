// One turn of the game: the arms stroke, the body moves, and the food in reach is caught.
import ./crown { Crown }
import ./hex { Hex }
import ./reef { Morsel, Passage, Reef }

// The arms catch food up to this many cells from the body.
const reach = 1

// The star as it is on one turn. Only this file can make or change one, so the page can't move it
// except by the rules.
// `uneaten` has the places in the reef's list of the food that's left.
pub type Star {
  pub readonly at: Hex,
  pub readonly crown: Crown,
  pub readonly uneaten: List<Int>,
  pub readonly turn: Int = 0,
  pub readonly twitches: Int = 0,
}
  claim 0 <= @twitches <= @turn
  // No morsel is listed twice, so the list's size is how many are left.
  claim every later in 0..@uneaten.size {
    every earlier in 0..later { @uneaten[earlier] < @uneaten[later] }
  }

pub data Turn { passage: Passage, after: Star }

// Whether the player could make this move, and it leads from `before` to this turn.
pub spec fn Turn.follows(self, before: Star, reef: Reef, move: Int?) -> Bool {
  (if move is some(arm) { before.crown.can_twitch(arm) })
    and before.next(reef, move) returns _
    and before.next(reef, move) == self
}

pub spec fn Star.is_start_of(self, reef: Reef) -> Bool {
  @at == reef.start
    and @crown == reef.crown
    and @uneaten == range_list(0, reef.food.size)
    and @turn == 0
    and @twitches == 0
}

pub fn Star.new(reef: Reef) -> Star {
  claim result.is_start_of(reef)

  Star { at: reef.start, crown: reef.crown, uneaten: List.filled_by(reef.food.size, i => i) }
}

// The star has to come to rest on the perch. Passing over it isn't enough.
pub fn Star.has_settled(self, reef: Reef) -> Bool {
  spec would_stroke = @crown.after(none).arms.has(:stroking)
  claim result == (@uneaten.size == 0 and @at == reef.perch and not would_stroke)

  // No finish is given to a star that was about to be carried off the perch.
  claim if result { @crown.after(none).push() == Hex {} }

  @uneaten.is_empty() and @at == reef.perch and @crown.is_still()
}

// The page and its forecasts both go by this, so they end a glide on the same turn.
pub fn Star.can_glide(self, reef: Reef) -> Bool {
  claim result
    == (not @has_settled(reef) and (@crown.arms.has(:stroking) or @crown.arms.has(:tired)))

  not @has_settled(reef) and not @crown.is_at_rest()
}

pub fn is_caught(morsel: Morsel, turn: Int, passage: Passage) -> Bool {
  place = morsel.at(turn)
  passage.cells.any(cell => cell.distance(place) <= reach)
}

pub fn Star.next(self, reef: Reef, twitched: Int?) -> Turn {
  // The rules for the arms, their push and the coral are all that move the star.
  claim result.after.crown == @crown.after(twitched)
  claim result.passage == reef.passage(@at, result.after.crown.push())
  claim result.after.at == result.passage.end()

  // The star never ends up in coral.
  claim if reef.water.has(@at) { reef.water.has(result.after.at) }

  // A twitch costs one just when the arms would have done something else without it.
  spec made_a_difference = result.after.crown != @crown.after(none)
  claim result.after.twitches == @twitches + if made_a_difference { 1 } else { 0 }
  claim result.after.turn == @turn + 1

  // A morsel is left just when it has drifted to more than one cell from all of the body's path.
  claim every morsel in @uneaten {
    place = reef.food[morsel].at(result.after.turn)
    is_missed = every cell in result.passage.cells { cell.distance(place) > 1 }
    result.after.uneaten.has(morsel) == is_missed
  }

  // Food that's been eaten stays eaten, and only a twitch that starts a stroke is counted.
  claim every morsel in result.after.uneaten { @uneaten.has(morsel) }
  claim result.after.twitches == @twitches
    or (result.after.twitches == @twitches + 1
      and twitched is some(arm)
      and result.after.crown.arms.get(arm) == :stroking)

  crown = @crown.after(twitched)
  passage = reef.passage(@at, crown.push())
  turn = @turn + 1
  is_twitch = twitched is some(arm) and @crown.can_twitch(arm)
  after = Star {
    at: passage.end(),
    crown,
    uneaten: @uneaten.filter(i => not is_caught(reef.food[i], turn, passage)),
    turn,
    twitches: if is_twitch { @twitches + 1 } else { @twitches },
  }

  Turn { passage, after }
}
