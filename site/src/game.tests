import test_tabs { css, wait }
import ./atlas { levels }
import ./helpers { is_helped, is_offered, is_star_at, open_game, tally }
import ./rules/glide { glide_turns }
import ./rules/swim { Swim }

with test_tabs

// These have six arms, twelve with two lost, and eighteen. Each second twitch is in mid-wave.
test "the page plays each turn of the glide that it forecast, and no more" {
  set_time_limit(120s)
  (number, first, second) = each((4, 0, 3), (10, 2, 6), (14, 4, 12))
  reef = levels[number].reef
  start = Swim(reef).next(reef, first).after
  ahead = Forecast(reef, start, second)

  tab = open_game(address: "/?reef={number + 1}")
  helpers.twitch(tab, first)
  tab.click("Pause")
  wait(1s)
  tab.hover(css("#arm-{second}"))
  caption = tab.texts(css(".caption")).join("")
  expect caption.starts_with("This twitch")
  expect caption.contains("bumps coral") == not ahead.corals.is_empty()
  expect caption.contains("catches {ahead.meals.size} morsel") == not ahead.meals.is_empty()

  helpers.twitch(tab, second)
  var seen = Set<Text>()
  for _ in 0..28 {
    seen.add(tally(tab))
    wait(250ms)
  }

  (par, food) = (levels[number].par(), reef.food.size)
  expect seen.keys() == glide_turns(reef, start, second)
    .map(turn => "2 {par} {food - turn.after.uneaten.size}/{food} {turn.after.turn}")
  expect is_star_at(tab, ahead.end.at, level: number) and tab.is_visible("Glide")
}

test "the page says what a hint costs, and then that the swim is helped" {
  tab = open_game()
  expect tab.is_visible("A hint limits this swim to one pearl.") and not is_offered(tab, "Restart")
  tab.click("Hint")
  expect tab.is_visible("Helped: one pearl, unless you restart.")
  expect tally(tab) == "0 1 0/1 0" and is_offered(tab, "Restart") and not is_offered(tab, "Undo")
  tab.click("Restart")
  expect tab.is_visible("A hint limits this swim to one pearl.") and not is_offered(tab, "Restart")
  tab.click("Undo")
  expect is_helped(tab)
}

test "Restart clears the help, and Undo brings it back with the swim" {
  set_time_limit(120s)
  tab = open_game(address: "/?reef=4")
  tab.click("Hint")
  helpers.twitch(tab, 6)
  wait(5s)
  glided = tally(tab)
  expect glided.starts_with("1 2 ") and glided.ends_with(" 9")
  tab.click("Restart")
  expect tally(tab) == "0 2 0/2 0" and not is_helped(tab)
  tab.click("Undo")
  expect tally(tab) == glided and is_helped(tab)
}

test "Undo never clears the help, even by going back past the hint and a restart" {
  tab = open_game()
  for button in ["Wait", "Wait", "Restart", "Wait", "Hint"] { tab.click(button) }
  for turn in [1, 0, 2, 1, 0] {
    tab.click("Undo")
    expect tally(tab) == "0 1 0/1 {turn}" and is_helped(tab)
  }
}
