import test_tabs { css, wait }
import ./atlas { levels }
import ./helpers { is_star_at, open_game, tally }
import ./rules/glide { glide_turns }
import ./rules/swim { Swim }

with test_tabs

// These have six arms, twelve with two lost, and eighteen. Each second twitch is in mid-wave.
test "the page plays each turn of the glide that it forecast, and no more" {
  set_time_limit(120s)
  (number, first, second) = each((4, 0, 3), (10, 2, 6), (14, 4, 12))
  reef = levels[number].reef
  start = Swim(reef).next(reef, first).after
  ahead = Forecast(reef, start, second)

  tab = open_game(address: "/?reef={number + 1}")
  helpers.twitch(tab, first)
  tab.click("Pause")
  wait(1s)
  tab.hover(css("#arm-{second}"))
  caption = tab.texts(css(".caption")).join("")
  expect caption.starts_with("This twitch")
  expect caption.contains("bumps coral") == not ahead.corals.is_empty()
  expect caption.contains("catches {ahead.meals.size} morsel") == not ahead.meals.is_empty()

  helpers.twitch(tab, second)
  var seen = Set<Text>()
  for _ in 0..28 {
    seen.add(tally(tab))
    wait(250ms)
  }

  (par, food) = (levels[number].par(), reef.food.size)
  expect seen.keys() == glide_turns(reef, start, second)
    .map(turn => "2 {par} {food - turn.after.uneaten.size}/{food} {turn.after.turn}")
  expect is_star_at(tab, ahead.end.at, level: number) and tab.is_visible("Glide")
}
