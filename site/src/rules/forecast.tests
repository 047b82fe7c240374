import ../atlas { levels }
import ./chart { read_chart }
import ./crown { Crown }
import ./voyage { Voyage }

test "a forecast has the path, the coral that's bumped and where the food is caught" {
  reef = read_chart(Crown.at_rest(1), [:tide(:west)], "S . P . . a")
  ahead = Forecast(reef, Star(reef), 4)
  expect ahead.path.map(cell => cell.q) == [0, 1, 2]
  expect ahead.corals == [Hex { q: -1 }] and ahead.meals == [Hex { q: 2 }]
  expect ahead.end.turn == 4 and ahead.end.has_settled(reef)
}

test "a star at rest is going nowhere" {
  reef = read_chart(Crown.at_rest(1), [], "S . P")
  expect Forecast(reef, Star(reef), none) == Forecast { path: [reef.start], end: Star(reef) }
}

type Pick = Int where 0 <= it < 18

test "a forecast runs until the star is at rest" (twitches: List<Pick?>, last: Pick, level: u8) {
  reef = levels[level % levels.size].reef
  var star = Star(reef)
  for twitched in twitches { star = star.next(reef, twitched).after }
  ahead = Forecast(reef, star, last)
  expect ahead.end.crown.is_at_rest() or ahead.end.has_settled(reef)
  expect ahead.path.last() == ahead.end.at
  expect ahead.meals.size == star.uneaten.size - ahead.end.uneaten.size
}

test "a forecast has the path, bumps and meals of the voyage that's then played" (
  twitches: List<Pick?>,
  last: Pick?,
  level: u8,
) {
  reef = levels[level % levels.size].reef
  var voyage = Voyage(reef)
  for twitched in twitches { voyage.play(twitched) }
  if voyage.is_won() { return }
  start = voyage.now()
  if last is not none { voyage.play(last) }
  while not voyage.is_won() and not voyage.now().crown.is_at_rest() { voyage.play(none) }

  var path: List<Hex> = [start.at], corals = Set<Hex>(), meals = List<Hex>()
  for n in start.turn + 1..voyage.turns.size {
    turn = voyage.turns[n]
    path.extend(turn.passage.cells[1..])
    if turn.passage.coral is some(coral) { corals.add(coral) }
    for i, morsel in reef.food {
      was_left = voyage.turns[n - 1].after.uneaten.has(i)
      if was_left and not turn.after.uneaten.has(i) { meals.push(morsel.at(n)) }
    }
  }

  expect Forecast(reef, start, last) == Forecast {
    path,
    stops: voyage.turns[start.turn + 1..].map(turn => turn.after.at),
    corals: corals.keys(),
    meals,
    end: voyage.now(),
  }
}
