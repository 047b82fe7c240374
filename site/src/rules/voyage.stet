// All the turns that have been played on a reef.
import ./reef { Passage, Reef }
import ./swim { Swim, Turn }

// `turns[n]` is turn n. Turn 0 goes nowhere, and just puts the star at the start. `twitched`
// has the arms that the player chose, in order.
pub type Voyage {
  pub readonly reef: Reef,
  pub readonly turns: List<Turn>,
  pub readonly twitched: List<Int> = [],
}
  claim @turns.size > 0
  // However it's played, a star that starts in water stays in water.
  claim if @reef.water.has(@reef.start) {
    every turn in @turns { @reef.water.has(turn.after.at) }
  }

pub fn Voyage.new(reef: Reef) -> Voyage {
  passage = Passage { cells: [reef.start], coral: none }
  Voyage { reef, turns: [Turn { passage, after: Swim(reef) }] }
}

pub fn Voyage.now(self) -> Swim { @turns[@turns.size - 1].after }

pub fn Voyage.is_won(self) -> Bool { @now().has_settled(@reef) }

pub fn Voyage.play(edit self, twitched: Int?) {
  claim @turns == old @turns + [old @now().next(@reef, twitched)]

  @turns.push(@now().next(@reef, twitched))
  if twitched is some(arm) { @twitched.push(arm) }
}
