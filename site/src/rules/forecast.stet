// Looks ahead to where the star will go if it's left to glide.
import ./hex { Hex }
import ./reef { Reef }
import ./swim { Swim, Turn }

// `path` begins where the star is now, and `meals` are the cells where food will be caught.
pub data Forecast { path: List<Hex>, corals: List<Hex> = [], meals: List<Hex> = [], end: Swim }

pub fn Forecast.new(reef: Reef, swim: Swim, twitched: Int?) -> Forecast {
  var ahead = Forecast { path: [swim.at], end: swim }
  if twitched is not none { ahead.add(reef, swim.next(reef, twitched)) }

  // A wave moves on by one arm each turn, and the last arm takes two more to rest.
  for _ in 0..swim.crown.arms.size + 2 {
    if ahead.end.crown.is_at_rest() or ahead.end.has_settled(reef) { break }
    ahead.add(reef, ahead.end.next(reef, none))
  }

  ahead
}

fn Forecast.add(edit self, reef: Reef, turn: Turn) {
  @path.extend(turn.passage.cells[1..])
  if turn.passage.coral is some(coral) and not @corals.has(coral) { @corals.push(coral) }
  for i in @end.uneaten {
    if not turn.after.uneaten.has(i) { @meals.push(reef.food[i].at(turn.after.turn)) }
  }

  @end = turn.after
}
