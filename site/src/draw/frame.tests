import ../rules/chart { read_chart }
import ../rules/crown { Crown }

fn swum(arm: Int) -> Voyage {
  var voyage = Voyage(read_chart(Crown.at_rest(3), [:tide(:west)], "O . . . . . . . . . . a"))
  voyage.play(arm)
  for _ in 0..3 { voyage.play(none) }

  voyage
}

test "the body is shown on its cell after each turn, and on the way in between" {
  (playhead, x) = each((0.0, 0.0), (0.5, 0.5), (1.0, 1.0), (1.5, 2.0), (2.0, 3.0))
  expect Frame(swum(4), playhead).body() == Point { x }
}

test "a bump never takes the body out of its cell" {
  for tenths in 0..=20 {
    expect -0.5 < Frame(swum(13), F64(tenths) / 10.0).body().x <= 0.0
  }
}

test "an arm's stroke plays out over three turns" {
  expect [0.0, 0.5, 1.0, 2.0, 2.5, 3.0].map(at => Frame(swum(4), at).stroke_age(4))
    == [0.0, 0.5, 1.0, 2.0, 2.5, 0.0]
}

test "food drifts smoothly from cell to cell" {
  voyage = swum(4)
  expect Frame(voyage, 1.5).place_of(voyage.reef.food[0]) == Point { x: 9.5 }
}
