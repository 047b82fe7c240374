// All the turns that have been played on a reef.
import ./reef { Passage, Reef }
import ./star { Star, Turn }

// `turns[n]` is turn n. Turn 0 goes nowhere, and just puts the star at the start. `moves[n]` is
// the arm that the player twitched after turn n, or none for a wait.
pub type Voyage {
  pub readonly reef: Reef,
  pub readonly turns: List<Turn>,
  pub readonly moves: List<Int?> = [],
}
  claim @turns.size > 0 and @turns[0].after.is_start_of(@reef)
  claim @turns[0].passage == standing_at(@reef)
  // Each turn follows from the one before it and its move, by the rules of this reef.
  claim @moves.size == @turns.size - 1
  claim every n, move in @moves { @turns[n + 1].follows(@turns[n].after, @reef, move) }
  claim every n, turn in @turns { turn.after.turn == n }
  // No turn follows a finish.
  claim every n in 0..@turns.size - 1 { not @turns[n].after.has_settled(@reef) }
  // The score is how many arms the player chose.
  claim every n, turn in @turns {
    turn.after.twitches == @moves[..n].count(move => move is not none)
  }
  // However it's played, a star that starts in water stays in water.
  claim if @reef.water.has(@reef.start) {
    every turn in @turns { @reef.water.has(turn.after.at) }
  }

pub fn Voyage.new(reef: Reef) -> Voyage {
  claim identical(result.reef, reef) and result.turns.size == 1

  Voyage { reef, turns: [Turn { passage: standing_at(reef), after: Star(reef) }] }
}

fn standing_at(reef: Reef) -> Passage { Passage { cells: [reef.start], coral: none } }

pub fn Voyage.now(self) -> Star { @turns[@turns.size - 1].after }

pub fn Voyage.is_won(self) -> Bool { @now().has_settled(@reef) }

// The voyage as it was when this turn had just been played.
pub fn Voyage.until(take self, turn: Int) -> Voyage {
  require 0 <= turn <= @moves.size
  claim identical(result.reef, old @reef)
  claim result.turns == (old @turns)[..turn + 1] and result.moves == (old @moves)[..turn]

  @turns.truncate(turn + 1)
  @moves.truncate(turn)
  self
}

// A star that has settled stays put.
pub fn Voyage.play(edit self, twitched: Int?) {
  claim if old @is_won() { identical(self, old self) }
  claim if not old @is_won() { @turns == old @turns + [old @now().next(@reef, twitched)] }
  claim identical(@reef, old @reef)

  // The arm that was chosen is added to the list, unless twitching it made no difference.
  spec is_taken = twitched is some(arm) and old @now().crown.can_twitch(arm)
  claim if not old @is_won() {
    @moves == old @moves + [if is_taken { twitched } else { none }]
  }

  if @is_won() { return }
  before = @now()
  @turns.push(before.next(@reef, twitched))
  @moves.push(if twitched is some(arm) and before.crown.can_twitch(arm) { arm } else { none })
}
