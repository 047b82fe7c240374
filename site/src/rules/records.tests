import ../atlas { levels }
import ./samples { par_moves, play_on }

test "a saved score is believed from par upward" {
  pillar = levels[3]
  expect pillar.par() == 2
  expect [-5, 0, 1, 2, 3, 9000].map(score => saved_with(pillar, score).best(pillar))
    == [none, none, none, 2, 3, 9000]
}

fn saved_with(level: Level, score: Int) -> Records {
  Records { fewest: Map.of([score], it => (level.name, it)) }
}

// No reef's best plan takes this many turns, and the moves after a finish do nothing.
fn finish(level: Level, with_hint: Bool) -> Swim {
  var swim = Swim(level)
  if with_hint { _ = swim.follow_hint() }
  moves = par_moves(level, 100)
  play_on(edit swim, moves[swim.shown..])
  expect swim.shows_finish()
  swim
}

test "a helped finish replaces an impossible score, and leaves any other" {
  (score, left, pearls) = each((1, none, 1), (2, some(2), 3), (4, some(4), 2), (9, some(9), 1))
  var records = saved_with(levels[3], score)
  records.add_finish(finish(levels[3], true))
  expect records.fewest.get("The Pillar") == left and records.pearls(levels[3]) == pearls
}

test "par earns one pearl with a hint and three alone, on every reef and in either order" {
  level = levels[each(0..levels.size)]
  var records = Records()
  for (with_hint, pearls) in [(true, 1), (false, 3), (true, 3)] {
    records.add_finish(finish(level, with_hint))
    expect records.pearls(level) == pearls
  }
}
