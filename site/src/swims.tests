import test_tabs { BrowserTab, css, wait }
import ./helpers {
  card_pearls, charted, choose_reef, dial, is_helped, is_offered, is_star_at, open_game,
  open_with_moves, run_to_end, swim_with, tally, twitch,
}
import ./rules/samples { played, waits }

with test_tabs

test "a swim outlasts a reload, and is forgotten once it's finished" {
  set_time_limit(120s)
  tab = open_game(address: "/?reef=4")
  tab.click("Turn by turn")
  twitch(tab, 6)
  for _ in 0..2 { tab.click("Wait") }
  tab.reload()
  wait(2s)
  expect tally(tab) == "1 2 0/2 3" and dial(tab) == "rrrnstrtsnrr" and not is_offered(tab, "Undo")

  for _ in 0..3 { tab.click("Wait") }
  swim_with(tab, [8])
  expect tally(tab) == "2 2 2/2 13" and card_pearls(tab) == "3 of 3 pearls"
  tab.reload()
  expect tally(tab) == "0 2 0/2 0"
}

test "each reef keeps its own swim, until it's restarted" {
  set_time_limit(120s)
  tab = open_game(address: "/?reef=4")
  swim_with(tab, [0])
  expect tally(tab) == "1 2 2/2 9"
  choose_reef(tab, 2)
  expect tally(tab) == "0 1 0/1 0"
  choose_reef(tab, 4)
  expect tally(tab) == "1 2 2/2 9"
  tab.click("Restart")
  tab.reload()
  expect tally(tab) == "0 2 0/2 0"
}

test "a star that was gliding comes back paused and on its cell, and Glide carries on" {
  set_time_limit(120s)
  tab = open_game()
  twitch(tab, 2)
  expect test_tabs.becomes_true(3s, () => tally(tab) == "1 1 0/1 2")
  tab.reload()
  wait(250ms)
  expect is_star_at(tab, played(charted(1), [2, none]).star().at)
  wait(2s)
  expect tally(tab) == "1 1 0/1 2"
  tab.click("Glide")
  run_to_end(tab)
  expect tally(tab) == "1 1 1/1 7"
}

test "a damaged or impossible swim opens at turn 0, and harms nothing else" {
  set_time_limit(120s)
  tab = open_game(address: "/?reef=2")
  tab.click("Wait")
  tab.store(:local, "records", `{"fewest":{"Push Off":1}}`)
  for (text, turn) in [
    (`{"moves":[3,null],"is_helped":false}`, 2),
    (`{"moves":[3,nu`, 0),
    (`{"moves":[3,null]}`, 0),
    (`{"moves":[3,1.5],"is_helped":false}`, 0),
    (`{"moves":[3,3],"is_helped":true}`, 0),
    (`{"moves":[9223372036854775807],"is_helped":false}`, 0),
    (`{"moves":[2,null,null,null,null,null,null],"is_helped":false}`, 0),
  ] {
    tab.store(:local, "swim/First Stroke", text)
    tab.visit("/?reef=1")
    expect tally(tab).ends_with(" {turn}") and not is_helped(tab)
  }

  choose_reef(tab, 2)
  expect tally(tab) == "0 1 0/1 1"
  expect tab.stored(:local, "records") == `{"fewest":{"Push Off":1}}`
}

test "with no room to store it, a swim plays on, and its state before a hint doesn't come back" {
  set_time_limit(120s)
  tab = open_game()
  tab.click("Wait")
  tab.set_storage_full(true)
  for button in ["Hint", "Wait", "Wait"] { tab.click(button) }
  expect tally(tab) == "0 1 0/1 3" and is_helped(tab)
  tab.reload()
  expect tally(tab) == "0 1 0/1 0"
  swim_with(tab, [2])
  expect tab.texts(css(".finish h2")) == ["Settled in 1 twitch"]
}

test "two tabs that glide at the same time on different reefs both keep their swims" {
  set_time_limit(120s)
  (first, second) = (open_game(), open_game(address: "/?reef=4"))
  twitch(first, 3)
  swim_with(second, [0])
  run_to_end(first)
  choose_reef(first, 4)
  choose_reef(second, 1)
  expect tally(first) == "1 2 2/2 9" and tally(second) == "1 1 0/1 9"
}

test "on one reef, the last move is kept, and moves no other tab's star" {
  set_time_limit(120s)
  (first, second, idle) = (open_game(), open_game(), open_game())
  for _ in 0..3 { first.click("Wait") }
  second.click("Wait")
  wait(1s)
  expect [first, second, idle].map(tally) == ["0 1 0/1 3", "0 1 0/1 1", "0 1 0/1 0"]

  // None of these is a move.
  for button in ["Restart", "Undo", "Glide"] { idle.click(button) }
  choose_reef(first, 2)
  first.visit("/")
  expect tally(first) == "0 1 0/1 1"
}

fn opening_turn(tab: BrowserTab, address: Str) -> Text {
  tab.visit(address)
  tab.texts(css(".tally dd"))[3]
}

fn wait_on_wild(tab: BrowserTab, number: Int) {
  tab.visit("/?wild={number}")
  tab.click("Wait")
}

test "only the 20 wild reefs that were last moved on keep their swims, and charted reefs always do" {
  set_time_limit(300s)
  tab = open_game()
  tab.click("Wait")
  for number in 1..=21 { wait_on_wild(tab, number) }

  expect [2, 21, 1].map(number => opening_turn(tab, "/?wild={number}")) == ["1", "1", "0"]

  // A move makes a reef recent again, and a look doesn't.
  wait_on_wild(tab, 2)
  tab.visit("/?wild=3")
  wait_on_wild(tab, 22)
  expect [2, 3, 4].map(number => opening_turn(tab, "/?wild={number}")) == ["2", "0", "1"]

  tab.store(:local, "swim order", "[oops")
  wait_on_wild(tab, 22)
  expect tab.stored_keys(:local).count(key => key.starts_with("swim/Wild Reef ")) == 20
  expect opening_turn(tab, "/?reef=1") == "1"
}

test "with no reef in the address, a reload comes back to a second swim on a finished reef" {
  set_time_limit(120s)
  tab = open_game()
  swim_with(tab, [2])
  for button in ["Swim again", "Wait"] { tab.click(button) }
  expect tab.address() == "/?reef=1"
  tab.click("Restart")
  expect tab.address() == "/"
  tab.click("Undo")
  tab.reload()
  expect tab.texts(css(".brief h2")) == ["First Stroke"] and tally(tab) == "0 1 0/1 1"
}

test "a reef that was chosen stays in the address when its swim is over" {
  set_time_limit(120s)
  tab = open_game()
  swim_with(tab, [2])
  for button in ["Swim again", "Wait"] { tab.click(button) }
  choose_reef(tab, 4)
  for button in ["Wait", "Restart"] { tab.click(button) }
  expect tab.address() == "/?reef=4"
}

test "a swim is kept up to 10,000 turns, and no earlier state stands in for a longer one" {
  set_time_limit(120s)
  (presses, turn) =
    each((["down"], "10000"), (["down", "down"], "0"), (["down", "down", "z"], "10000"))
  tab = open_with_moves(waits(9999))
  for key in presses { tab.press(key) }

  expect opening_turn(tab, "/") == turn
}
