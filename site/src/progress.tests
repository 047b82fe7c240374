import test_tabs { BrowserTab, css, wait }
import ./helpers {
  card_pearls, choose_reef, is_star_at, open_game, run_to_end, swim_with, tally, twitch,
}
import ./rules/hex { Hex }

with test_tabs

// On the first reef, arm 3 misses the food and comes home, and arm 2 finishes.
test "a finish is scored, and leads on to the next reef" {
  set_time_limit(120s)
  tab = open_game()
  swim_with(tab, [3, 2])
  expect tab.texts(css(".finish h2, .finish p"))
    == ["Settled in 2 twitches", "It can be done in 1."]
  expect card_pearls(tab) == "2 of 3 pearls"

  // A star that has settled stays put.
  twitch(tab, 2)
  tab.click("Wait")
  expect tally(tab) == "2 1 1/1 16"

  tab.click("Next reef")
  tab.click("Undo")
  expect tab.texts(css(".brief h2")) == ["Push Off"] and tally(tab) == "0 1 0/1 0"
  expect tab.address() == "/?reef=2"
}

test "the best finish is kept, and a later visit starts at the first unfinished reef" {
  set_time_limit(120s)
  tab = open_game()
  swim_with(tab, [2])
  expect tab.texts(css(".finish p")) == ["It can't be done in fewer."]
  tab.click("Swim again")
  swim_with(tab, [3, 2])
  expect tab.texts(css(".finish p")) == ["It can be done in 1. Your best is 1."]
  tab.reload()
  expect tab.texts(css(".brief h2")) == ["Push Off"]
  tab.click("Reefs")
  expect tab.name_of(css("#reef-1 .pearls")) == "3 of 3 pearls"
  expect tab.name_of(css("#reef-2 .pearls")) == "0 of 3 pearls"
}

test "two tabs that swim at the same time both keep their pearls" {
  set_time_limit(120s)
  (first, second) = (open_game(), open_game(address: "/?reef=2"))
  twitch(first, 2)
  swim_with(second, [8])
  run_to_end(first)
  first.click("Reefs")
  expect first.is_visible("6 of 48 pearls")
}

test "choosing a reef in the middle of a glide starts it afresh" {
  tab = open_game(address: "/?reef=13")
  twitch(tab, 17)
  choose_reef(tab, 5)
  wait(1s)
  expect tally(tab) == "0 2 0/2 0" and tab.count(css(".dial button")) == 6
  expect is_star_at(tab, Hex { q: 0, r: 3 }, reef: 5)
}

test "a bad address and damaged records lead to the first reef" {
  tab = open_game(address: each("/?reef=0", "/?reef=17"))
  tab.store(:local, "records", "[oops")
  tab.reload()
  expect tab.texts(css(".brief h2")) == ["First Stroke"]
}

test "a wild reef's address leads back to it" {
  tab = open_game()
  tab.click("Reefs")
  tab.click("Find a wild reef")
  number = tab.address().strip_prefix("/?wild=") else panic("the address has no number")
  tab.reload()
  expect tab.texts(css(".brief h2")) == ["Wild Reef {number}"]
}

test "through Undo, Restart, Hint and a change of reef, only a finish is saved" {
  set_time_limit(120s)
  tab = open_game()

  // Each of these cuts short a twitch that would have finished.
  for button in ["Undo", "Restart", "Hint"] {
    twitch(tab, 2)
    wait(1s)
    tab.click(button)
    wait(3s)
  }

  twitch(tab, 2)
  choose_reef(tab, 2)
  tab.click("Undo")
  wait(3s)
  expect tab.stored(:local, "records") is none

  swim_with(tab, [8])
  for button in ["Restart", "Undo", "Back", "Hint", "Undo", "Forward", "Next reef", "Undo"] {
    tab.click(button)
  }

  expect tab.texts(css(".brief h2")) == ["Long Reach"] and tally(tab) == "0 1 0/2 0"
  expect tab.stored(:local, "records") == `{"fewest":{"Push Off":1}}`
}

test "a saved score below par counts as none, and the next finish replaces it" {
  set_time_limit(120s)
  tab = open_game()
  tab.store(:local, "records", `{"fewest":{"First Stroke":-5,"Push Off":1}}`)
  tab.reload()
  expect tab.texts(css(".brief h2")) == ["First Stroke"]
  tab.click("Reefs")
  expect tab.name_of(css("#reef-1 .pearls")) == "0 of 3 pearls"
  expect tab.name_of(css("#reef-2 .pearls")) == "3 of 3 pearls"
  tab.click("Close")

  swim_with(tab, [1, 2])
  expect card_pearls(tab) == "2 of 3 pearls"
  expect tab.texts(css(".finish p")) == ["It can be done in 1."]
  tab.click("Reefs")
  expect tab.is_visible("5 of 48 pearls")
}

test "an address that names two reefs opens the wild one, if it has a number" {
  (address, name) = each(("/?reef=4&wild=14", "Wild Reef 14"), ("/?reef=4&wild=x", "The Pillar"))
  expect open_game(address: address).texts(css(".brief h2")) == [name]
}
