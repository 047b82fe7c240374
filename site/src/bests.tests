import test_tabs { BrowserTab, css, wait }
import ./helpers {
  card_pearls, is_helped, is_offered, last_turn, open_game, pick, run_to_end, swim_with, tally,
  twitch,
}
import ./rules/wild { wild_level }

with test_tabs

fn card(tab: BrowserTab) -> List<Text> {
  tab.texts(css(".finish h2, .finish p")) + [card_pearls(tab)]
}

test "My best has the swim with the fewest twitches, and then the fewest turns" {
  set_time_limit(240s)
  tab = open_game(address: "/?reef=4")
  swim_with(tab, [6, 8])
  expect tally(tab) == "2 2 2/2 16" and card_pearls(tab) == "3 of 3 pearls"
  first_card = card(tab)
  tab.reload()
  for button in ["My best", "Play"] { tab.click(button) }
  run_to_end(tab)
  expect tally(tab) == "2 2 2/2 16" and card(tab) == first_card

  pick(tab, 6)
  swim_with(tab, [8])
  expect tally(tab) == "2 2 2/2 13" and tab.is_visible("Settled in 2 twitches")
  tab.click("Swim again")
  swim_with(tab, [6])
  pick(tab, 7)
  swim_with(tab, [8])
  expect tally(tab) == "2 2 2/2 14" and tab.is_visible("Settled in 2 twitches")
  tab.reload()
  tab.click("My best")
  expect tally(tab) == "0 2 0/2 0" and last_turn(tab) == 13
}

test "after watching My best, a reload brings back the swim that it replaced" {
  set_time_limit(120s)
  tab = open_game()
  swim_with(tab, [2])
  tab.click("Swim again")
  swim_with(tab, [1])
  expect tally(tab) == "1 1 0/1 9"
  tab.click("My best")
  expect tally(tab) == "0 1 0/1 0" and last_turn(tab) == 7
  tab.click("Play")
  run_to_end(tab)
  tab.reload()
  expect tally(tab) == "1 1 0/1 9"
}

const score_of_one = `{"fewest":{"First Stroke":1}}`
const par_swim = `{"moves":[2,null,null,null,null,null,null]}`

fn open_with_best() -> BrowserTab {
  tab = open_game(address: "/?reef=1")
  tab.store(:local, "records", score_of_one)
  tab.store(:local, "best/First Stroke", par_swim)
  tab
}

test "the swim that My best replaced is kept until the timeline is changed or Hint is pressed" {
  set_time_limit(120s)
  (keys, turn) = each(
    ("m z", 2),
    ("m f f b m z", 2),
    ("m f down z", 2),
    ("m down", 1),
    ("m down z", 0),
    ("m down z z", 2),
    ("m r", 0),
    ("m h", 0),
  )

  tab = open_with_best()
  for key in "down down {keys}".split(' ') { tab.press(key) }
  tab.reload()
  expect tally(tab) == "0 1 0/1 {turn}" and last_turn(tab) == turn
}

test "an older score gets a swim from a finish that equals it alone" {
  set_time_limit(240s)
  tab = open_game(address: "/?reef=1")
  tab.store(:local, "records", score_of_one)
  tab.reload()
  expect not is_offered(tab, "My best")
  swim_with(tab, [1, 2])
  expect tab.is_visible("Settled in 2 twitches") and not is_offered(tab, "My best")
  for button in ["Swim again", "Hint"] { tab.click(button) }
  swim_with(tab, [2])
  expect tab.is_visible("Settled in 1 twitch") and not is_offered(tab, "My best")
  tab.click("Swim again")
  swim_with(tab, [2])
  expect is_offered(tab, "My best")
  tab.click("My best")
  expect last_turn(tab) == 7
}

test "a best swim that's damaged or doesn't finish in the score isn't offered, and the score stays" {
  set_time_limit(120s)
  tab = open_with_best()
  for text in [
    `{"moves":[2,nu`,
    `{"moves":[]}`,
    `{"moves":[2,null,null,null,null,null]}`,
    `{"moves":[2,null,null,null,null,null,null,null]}`,
    `{"moves":[2,2,null,null,null,null,null]}`,
    `{"moves":[1,null,null,null,null,null,null,null,null,2,null,null,null,null,null,null]}`,
  ] {
    tab.store(:local, "best/First Stroke", par_swim)
    expect is_offered(tab, "My best")
    tab.store(:local, "best/First Stroke", text)
    tab.click("My best")
    expect not is_offered(tab, "My best") and last_turn(tab) == 0
  }

  expect tab.stored(:local, "records") == score_of_one
  tab.store(:local, "records", `{"fewest":{"First Stroke":2}}`)
  expect is_offered(tab, "My best")
}

test "My best doesn't clear help, so a finish that's made from it earns one pearl and isn't a best" {
  set_time_limit(120s)
  tab = open_game(address: "/?reef=1")
  slow_swim =
    `{"moves":[1,null,null,null,null,null,null,null,null,2,null,null,null,null,null,null]}`
  tab.store(:local, "records", `{"fewest":{"First Stroke":2}}`)
  tab.store(:local, "best/First Stroke", slow_swim)
  for button in ["Hint", "My best", css("#turn-16")] { tab.click(button) }
  expect is_helped(tab) and card_pearls(tab) == "2 of 3 pearls"
  pick(tab, 0)
  swim_with(tab, [2])
  expect is_helped(tab) and card_pearls(tab) == "1 of 3 pearls"
  expect tab.stored(:local, "best/First Stroke") == slow_swim
}

test "two tabs that finish a wild reef at the same time agree on its best swim" {
  set_time_limit(240s)
  (slow, quick) = (open_game(address: "/?wild=7"), open_game(address: "/?wild=7"))
  plan = wild_level(7).best_plan
  for _ in 0..6 { slow.press("down") }
  for tab in [slow, quick] {
    tab.press("t")
    twitch(tab, plan[0].arm)
    for _ in 1..plan[1].turn { tab.press("down") }
    tab.press("t")
  }

  for tab in [quick, slow] { twitch(tab, plan[1].arm) }
  run_to_end(slow)
  turns = last_turn(quick) else 0
  expect last_turn(slow) == turns + 6 and card_pearls(slow) == "3 of 3 pearls"
  for tab in [slow, quick] { tab.click("My best") }
  expect last_turn(slow) == turns and last_turn(quick) == turns
}
