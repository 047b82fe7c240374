// Players' browsers already hold texts like these, so the page has to go on reading them.
import test_tabs { css }
import ./helpers { all_saved, choose_reef, last_turn, open_game, pick, swim_with, tally }

with test_tabs

const saved: List<(Text, Text?)> = [
  ("best/First Stroke", `{"moves":[2,null,null,null,null,null,null]}`),
  ("records", `{"fewest":{"First Stroke":1},"helped":["Push Off"]}`),
  ("sound", "false"),
  ("swim order", `["swim/Wild Reef 3","swim/Wild Reef 14"]`),
  (
    "swim/Wild Reef 14",
    `{"moves":[0,null,null,null,null,null,null,null,null],"is_helped":false,"shown":4}`,
  ),
  ("swim/Wild Reef 3", `{"moves":[null],"is_helped":false,"shown":1}`),
]

test "scores, swims and the sound switch are saved as exactly these texts" {
  set_time_limit(120s)
  tab = open_game(address: "/?wild=14", width: 1280, height: 800)
  swim_with(tab, [0])
  pick(tab, 4)
  tab.visit("/?wild=3")
  tab.click("Wait")
  choose_reef(tab, 1)
  swim_with(tab, [2])
  choose_reef(tab, 2)
  tab.click("Hint")
  swim_with(tab, [8])
  tab.click("Mute")
  expect all_saved(tab) == saved
}

test "a browser that's given just those texts has it all back" {
  set_time_limit(120s)
  tab = open_game(width: 1280, height: 800)
  for (key, text) in saved { tab.store(:local, key, text, is_heard: false) }
  tab.reload()
  expect tab.texts(css(".brief h2")) == ["Long Reach"] and tab.is_visible("Unmute")
  tab.click("Reefs")
  expect tab.is_visible("4 of 48 pearls")
  expect tab.texts(css(".wild button")) == ["Wild Reef 3", "Wild Reef 14"]
  tab.click("Wild Reef 14")
  expect tally(tab).ends_with(" 4") and last_turn(tab) == 9
  choose_reef(tab, 1)
  tab.click("My best")
  expect last_turn(tab) == 7
}
