import test_tabs { css, wait }
import ./helpers {
  choose_reef, click_at, click_twice, is_offered, last_turn, open_game, swim_with, tally,
}

with test_tabs

test "a double click on the finish card twitches nothing, but a later click there does" {
  set_time_limit(120s)
  (button, reef) = each(("Next reef", "Push Off"), ("Swim again", "First Stroke"))
  tab = open_game(width: 1280, height: 800)
  swim_with(tab, [2])
  place = click_twice(tab, button)
  expect tab.texts(css(".brief h2")) == [reef] and tally(tab) == "0 1 0/1 0"
  expect is_offered(tab, "Undo") == (button == "Swim again")

  _ = click_twice(tab, "Wait")
  expect tally(tab) == "0 1 0/1 2"
  wait(850ms)
  click_at(tab, place)
  expect tally(tab).starts_with("1 1 ")
}

test "a double click on a reef in the list leaves its kept swim alone" {
  set_time_limit(120s)
  tab = open_game(address: "/?reef=7", width: 1280, height: 800)
  swim_with(tab, [3])
  choose_reef(tab, 1)
  tab.click("Reefs")
  _ = click_twice(tab, css("#reef-7"))
  wait(1s)
  expect tally(tab) == "1 2 2/3 9" and last_turn(tab) == 9
}
