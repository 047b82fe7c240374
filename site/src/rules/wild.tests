test "a wild reef can be finished in par" {
  set_time_limit(120s)
  level = wild_level(each(1..=25))
  expect level.par() is 2 | 3 and level.reef.water.has(level.reef.start)
  swims = replay(level.reef, level.best_plan)
  expect swims.any(swim => swim.has_settled(level.reef) and swim.twitches == level.par())
}

test "a number always grows the same reef, so that it can be shared" {
  expect wild_level(7) == wild_level(7) and wild_level(7).reef != wild_level(8).reef
}
