import ../atlas { levels }
import ./chart { read_chart }
import ./crown { Crown }

test "a forecast has the path, the coral that's bumped and where the food is caught" {
  reef = read_chart(Crown.at_rest(1), [:tide(:west)], "S . P . . a")
  ahead = Forecast(reef, Swim(reef), 4)
  expect ahead.path.map(cell => cell.q) == [0, 1, 2]
  expect ahead.corals == [Hex { q: -1 }] and ahead.meals == [Hex { q: 2 }]
  expect ahead.end.turn == 4 and ahead.end.has_settled(reef)
}

test "a star at rest is going nowhere" {
  reef = read_chart(Crown.at_rest(1), [], "S . P")
  expect Forecast(reef, Swim(reef), none) == Forecast { path: [reef.start], end: Swim(reef) }
}

type Pick = Int where 0 <= it < 18

test "a forecast runs until the star is at rest" (twitches: List<Pick?>, last: Pick, level: u8) {
  reef = levels[level % levels.size].reef
  var swim = Swim(reef)
  for twitched in twitches { swim = swim.next(reef, twitched).after }
  ahead = Forecast(reef, swim, last)
  expect ahead.end.crown.is_at_rest() or ahead.end.has_settled(reef)
  expect ahead.path.last() == ahead.end.at
  expect ahead.meals.size == swim.uneaten.size - ahead.end.uneaten.size
}
