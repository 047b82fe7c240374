test "a wild reef can be finished in par" {
  set_time_limit(120s)
  level = wild_level(each(1..=25))
  expect level.par() is 2 | 3 and level.reef.water.has(level.reef.start)
  stars = play_plan(level.reef, level.best_plan)
  expect stars.any(star => star.has_settled(level.reef) and star.twitches == level.par())
}

test "a number always grows the same reef, so that it can be shared" {
  expect wild_level(7) == wild_level(7) and wild_level(7).reef != wild_level(8).reef

  // If this changes, then old links and records are about a different reef.
  expect wild_level(7).best_plan == [Twitch { turn: 0, arm: 1 }, Twitch { turn: 7, arm: 9 }]
}
