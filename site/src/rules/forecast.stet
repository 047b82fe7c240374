// Looks ahead to where the star will go if it's left to glide.
import ./glide { glide_turns, is_whole_glide, star_before, there_is_one_glide }
import ./hex { Hex }
import ./reef { Reef }
import ./star { Star, Turn }

// `path` begins where the star is now, `stops` has its cell after each turn, and `meals` are the
// cells where food will be caught.
pub data Forecast {
  path: List<Hex>,
  stops: List<Hex> = [],
  corals: List<Hex> = [],
  meals: List<Hex> = [],
  end: Star,
}

spec fn Forecast.tells_of(self, reef: Reef, start: Star, turns: [Turn]) -> Bool {
  @path == [start.at] + turns.flat_map(cells_entered)
    and @stops == turns.map(turn => turn.after.at)
    and (every cell: Hex {
      @corals.has(cell) == turns.any(turn => turn.passage.coral == cell)
    })
    and @meals == meals_of(reef, start, turns)
    and @end == star_before(start, turns, turns.size)
}

spec fn cells_entered(turn: Turn) -> [Hex] {
  if turn.passage.cells.size == 0 { [] } else { turn.passage.cells[1..] }
}

// Where each morsel was on the turn that it went.
spec fn meals_of(reef: Reef, start: Star, turns: [Turn]) -> [Hex] {
  last = turns.last() else return []
  before = star_before(start, turns, turns.size - 1)
  meals_of(reef, start, turns[..turns.size - 1]) + meals_among(reef, before.uneaten, last.after)
}

spec fn meals_among(reef: Reef, morsels: [Int], after: Star) -> [Hex] {
  morsels.flat_map(i => if 0 <= i < reef.food.size and not after.uneaten.has(i) {
    [reef.food[i].at(after.turn)]
  } else {
    []
  })
}

pub fn Forecast.new(reef: Reef, star: Star, twitched: Int?) -> Forecast {
  claim result.tells_of(reef, star, glide_turns(reef, star, twitched))

  turns = glide_turns(reef, star, twitched)
  var ahead = Forecast { path: [star.at], end: star }
  for n, turn in turns {
    invariant ahead.tells_of(reef, star, turns[..n])

    ahead.add(reef, turn)
  }

  ahead
}

// Whatever plays the glide out, it goes where the forecast said.
pub proof fn a_forecast_comes_true(reef: Reef, start: Star, twitched: Int?, played: [Turn]) {
  require is_whole_glide(reef, start, twitched, played)
  require glide_turns(reef, start, twitched) returns _ and Forecast(reef, start, twitched) returns _
  claim Forecast(reef, start, twitched).tells_of(reef, start, played)

  there_is_one_glide(reef, start, twitched, played, glide_turns(reef, start, twitched))
}

fn Forecast.add(edit self, reef: Reef, turn: Turn) {
  claim @path == old @path + cells_entered(turn) and @end == turn.after
  claim @stops == old @stops + [turn.after.at]
  claim every cell: Hex {
    @corals.has(cell) == ((old @corals).has(cell) or turn.passage.coral == cell)
  }

  claim @meals == old @meals + meals_among(reef, old @end.uneaten, turn.after)

  @path.extend(turn.passage.cells[1..])
  @stops.push(turn.after.at)
  if turn.passage.coral is some(coral) and not @corals.has(coral) { @corals.push(coral) }
  for i in @end.uneaten {
    if not turn.after.uneaten.has(i) { @meals.push(reef.food[i].at(turn.after.turn)) }
  }

  @end = turn.after
}
