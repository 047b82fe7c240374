// All the turns that have been played on a reef.
import ./reef { Passage, Reef }
import ./swim { Swim, Turn }

// `turns[n]` is turn n. Turn 0 goes nowhere, and just puts the star at the start. `twitched`
// has the arms that the player chose, in order.
pub type Voyage {
  pub readonly reef: Reef,
  pub readonly turns: List<Turn>,
  pub readonly twitched: List<Int> = [],
}
  claim @turns.size > 0 and @turns[0].after.is_start_of(@reef)
  // Each turn follows from the one before it, by the rules of this reef.
  claim every n in 1..@turns.size { @turns[n].follows(@turns[n - 1].after, @reef) }
  claim every n, turn in @turns { turn.after.turn == n }
  // No turn follows a finish.
  claim every n in 0..@turns.size - 1 { not @turns[n].after.has_settled(@reef) }
  // The score is how many arms the player chose.
  claim @turns[@turns.size - 1].after.twitches == @twitched.size
  // However it's played, a star that starts in water stays in water.
  claim if @reef.water.has(@reef.start) {
    every turn in @turns { @reef.water.has(turn.after.at) }
  }

pub fn Voyage.new(reef: Reef) -> Voyage {
  claim identical(result.reef, reef) and result.turns.size == 1

  passage = Passage { cells: [reef.start], coral: none }
  Voyage { reef, turns: [Turn { passage, after: Swim(reef) }] }
}

pub fn Voyage.now(self) -> Swim { @turns[@turns.size - 1].after }

pub fn Voyage.is_won(self) -> Bool { @now().has_settled(@reef) }

// A star that has settled stays put.
pub fn Voyage.play(edit self, twitched: Int?) {
  claim if old @is_won() { identical(self, old self) }
  claim if not old @is_won() { @turns == old @turns + [old @now().next(@reef, twitched)] }
  claim identical(@reef, old @reef)

  // Only the arm that was chosen is added to the list. The type's claim says when it has to be.
  claim @twitched == old @twitched or (twitched is some(arm) and @twitched == old @twitched + [arm])

  if @is_won() { return }
  before = @now()
  @turns.push(before.next(@reef, twitched))
  if twitched is some(arm) and before.crown.can_twitch(arm) { @twitched.push(arm) }
}
