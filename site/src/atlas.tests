import ./rules/solver { play_plan, solve }
import ./rules/star { Star }

expect levels.size == chapters.size * levels_per_chapter
expect [1, 2, 3, 4, 50].map(twitches => levels[0].pearls(twitches)) == [3, 2, 2, 1, 1]

test "the star, the perch and the food are always in water" {
  reef = levels[each(0..levels.size)].reef
  expect reef.water.has(reef.start) and reef.water.has(reef.perch)
  expect reef.food.all(morsel => morsel.circuit.all(cell => reef.water.has(cell)))
}

test "every reef can be finished in par" {
  level = levels[each(0..levels.size)]
  stars = play_plan(level.reef, level.best_plan)
  expect stars.any(star => star.has_settled(level.reef) and star.twitches == level.par())
}

test "no reef can be finished under par" {
  set_time_limit(120s)
  level = levels[each(0..levels.size)]
  expect solve(level.reef, Star(level.reef), level.par() - 1) is none
}

test "no best route ends with the star just sitting on its perch, waiting for food" {
  idle = levels.filter(
    level => play_plan(level.reef, level.best_plan).last()?.crown.arms.has(:stroking) == false
  )
  expect idle.map(level => level.name) == List<Text>()
}

test "no two reefs share the name that their scores are saved under" {
  expect Set.of(levels.map(level => level.name)).size == levels.size
  expect not levels.any(level => level.name.starts_with("Wild Reef"))
}
