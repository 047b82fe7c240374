import ./chart { read_chart }

const east = 1
const west = 4

fn lane(chart: Str) -> Reef { read_chart(Crown.at_rest(1), [], chart) }

// The star after each of these turns.
fn play(reef: Reef, twitches: [Int?]) -> List<Star> {
  var star = Star(reef), stars = List<Star>()
  for twitched in twitches {
    star = star.next(reef, twitched).after
    stars.push(star)
  }

  stars
}

test "in open water, a wave carries the star out and home again" {
  expect play(lane("O . . ."), [east, none, none, none, none]).map(star => star.at.q)
    == [1, 2, 1, 0, 0]
}

test "a push into coral is lost, so the rest of the wave takes the star somewhere new" {
  expect play(lane("O . . ."), [west, none, none, none]).map(star => star.at.q) == [0, 0, 1, 2]
}

test "the star settles by coming to rest on the perch, and not by passing over it" {
  reef = lane("S . P .")
  expect not play(reef, [east, none, none, none]).any(star => star.has_settled(reef))
  expect play(reef, [west, none, none, none]).map(star => star.has_settled(reef))
    == [false, false, false, true]
}

test "the star doesn't settle while there's food left" {
  reef = Reef { ..lane("S . P . ."), food: [Morsel { circuit: [Hex { q: 4 }] }] }
  end = play(reef, [west, none, none, none])[3]
  expect end.at == reef.perch and end.uneaten == [0] and not end.has_settled(reef)
}

test "food is caught once it drifts next to the body" {
  reef = read_chart(Crown.at_rest(1), [:tide(:west)], "S P . . a")
  expect play(reef, [none, none, none, none]).map(star => star.uneaten.size) == [1, 1, 0, 0]
}

test "food is caught from any cell on the way" {
  far = Hex { q: 9 }
  food: List<Morsel> = [Morsel { circuit: [far, far, Hex { q: 2, r: -1 }] }]
  stars = play(Reef { ..lane("O . . . ."), crown: Crown.at_rest(3), food }, [4, none])
  expect stars.map(star => (star.at.q, star.uneaten.size)) == [(1, 1), (3, 0)]
}

test "a twitch that changes nothing is free" {
  stars = play(lane("O . . ."), [99, east, 0, east, east])
  expect stars.map(star => star.twitches) == [0, 1, 1, 1, 2]
}

test "a twitch ahead of a wave costs one, unless the wave is about to reach that arm" {
  (arm, cost) = each((0, 1), (2, 1), (3, 2), (4, 2), (5, 2))
  expect play(lane("O . . ."), [east, arm])[1].twitches == cost
}
