import ../atlas { levels }

test "a saved score is believed from par upward" {
  pillar = levels[3]
  expect pillar.par() == 2
  expect [-5, 0, 1, 2, 3, 9000].map(score => saved_with(pillar, score).best(pillar))
    == [none, none, none, 2, 3, 9000]
}

fn saved_with(level: Level, score: Int) -> Records {
  Records { fewest: Map.of([score], it => (level.name, it)) }
}
