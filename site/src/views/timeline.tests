import json
import random
import test_tabs { BrowserTab, css, wait }
import ../helpers {
  card_pearls, dial, is_offered, is_star_at, last_turn, open_game, open_with_moves, pick,
  run_to_end, swim_with, tally, twitch,
}
import ../rules/hex { Hex }
import ../rules/logbook { Logbook }

with test_tabs

test "a twitch on an earlier turn drops the later ones, and Undo brings them back" {
  set_time_limit(120s)
  tab = open_game(address: "/?reef=7")
  swim_with(tab, [3])
  expect tally(tab) == "1 2 2/3 9"
  for _ in 0..5 { tab.click("Back") }
  expect tally(tab) == "1 2 1/3 4" and dial(tab) == "strrrtsnrrrn" and last_turn(tab) == 9
  expect tab.texts(css(".strip .later")) == ["5", "6", "7", "8", "9"]

  swim_with(tab, [4])
  expect tally(tab) == "2 2 3/3 11" and card_pearls(tab) == "3 of 3 pearls"
  expect tab.texts(css(".strip .twitch")) == ["0", "4"] and tab.value("Turn shown") == "11"
  tab.click("Undo")
  expect tally(tab) == "1 2 1/3 4" and last_turn(tab) == 9
}

test "a timeline outlasts a reload, and only a wait that wasn't played drops its later turns" {
  set_time_limit(120s)
  tab = open_game(address: "/?reef=4")
  swim_with(tab, [0, 2])
  expect tally(tab) == "2 2 2/2 18"
  pick(tab, 2)
  expect tally(tab) == "1 2 1/2 2"
  tab.reload()
  expect tally(tab) == "1 2 1/2 2" and last_turn(tab) == 18
  tab.click("Wait")
  expect tally(tab) == "1 2 2/2 3" and last_turn(tab) == 18
  tab.click("Play")
  run_to_end(tab)
  expect tally(tab) == "2 2 2/2 18" and not is_offered(tab, "Play")

  pick(tab, 9)
  tab.click("Wait")
  expect tally(tab) == "1 2 2/2 10" and last_turn(tab) == 10
  tab.click("Undo")
  expect tally(tab) == "1 2 2/2 9" and last_turn(tab) == 18

  // Neither the pick nor Play was a step, so this takes back the first Wait.
  tab.click("Undo")
  expect tally(tab) == "1 2 1/2 2" and not is_offered(tab, "Undo")
}

test "a glide moves forward through the waits that were played, and drops a later twitch" {
  set_time_limit(120s)
  (second, end, marked) = each((5, 9, "0"), (9, 10, "0 9"))
  tab = open_with_moves([3] + List.filled(second - 1, none) + [3])
  pick(tab, 0)
  swim_with(tab, [3])
  expect tally(tab) == "1 1 0/1 9" and last_turn(tab) == end
  expect tab.texts(css(".strip .twitch")).join(" ") == marked
  tab.click("Undo")
  expect tally(tab) == "0 1 0/1 0" and last_turn(tab) == second + 1
}

test "Play can be paused, takes no other move, and stops where the timeline does" {
  set_time_limit(120s)
  tab = open_with_moves([3, none, none, none])
  pick(tab, 0)
  tab.click("Play")
  expect test_tabs.becomes_true(2s, () => tally(tab) == "1 1 0/1 1")
  for target in [css("#arm-9"), "Wait", "Glide", "Pause"] { tab.click(target) }
  wait(2s)
  expect tally(tab) == "1 1 0/1 1" and last_turn(tab) == 4
  tab.click("Play")
  run_to_end(tab)
  expect tally(tab) == "1 1 0/1 4" and tab.is_visible("Play") and not is_offered(tab, "Undo")
}

test "picking a turn stops a glide, and shows the star as it was then" {
  set_time_limit(120s)
  tab = open_game()
  twitch(tab, 3)
  wait(2s)
  pick(tab, 2)
  wait(1s)
  expect tally(tab) == "1 1 0/1 2" and dial(tab) == "rnstsnrrrrrr"
  expect is_star_at(tab, Hex { q: 2, r: 4 })
}

test "going back from a finish hides its card, and coming forward earns nothing new" {
  set_time_limit(120s)
  button = each("Forward", "Play", "Wait")
  tab = open_game()
  swim_with(tab, [2])
  tab.click("Back")
  expect tally(tab) == "1 1 1/1 6" and tab.count(css(".finish")) == 0
  tab.store(:local, "records", "\{}")
  tab.click(button)
  wait(1500ms)
  expect card_pearls(tab) == "3 of 3 pearls" and tab.stored(:local, "records") == "\{}"
  expect tab.is_focused("Next reef") == (button == "Wait")
  expect tab.stored(:local, "swim/First Stroke") is none
}

test "the keys reach every turn, and stop at the ends" {
  tab = open_with_moves([3, none, none, none])
  tab.focus("Turn shown")
  for (key, turn) in [
    ("left", 3), ("b", 2), ("home", 0), ("b", 0), ("right", 1), ("f", 2), ("end", 4), ("f", 4),
    ("b", 3),
  ] {
    tab.press(key)
    expect tally(tab).ends_with(" {turn}") and tab.value("Turn shown") == "{turn}"
  }

  tab.press("p")
  wait(1s)
  expect tally(tab) == "1 1 0/1 4"
}

test "on a phone, a finger reaches any of 10,000 turns" {
  set_time_limit(120s)
  tab = open_with_moves(List.filled_by(10_000, turn => if turn % 100 == 0 { 3 } else { none }))
  tab.resize(375, 720)
  wait(500ms)
  expect tab.count(css(".strip button")) < 40 and not tab.overflows_horizontally(css("html"))
  tab.tap(css("#turn-9999"))
  expect tally(tab) == "100 1 0/1 9999"

  // The slider comes close, and the strip does the rest.
  tab.tap("Turn shown")
  near = tab.value("Turn shown").to_int() else 0
  expect 4900 < near < 5100 and tab.texts(css(".strip [aria-current=true]")) == ["{near}"]
  for _ in 0..2 {
    tab.finger_down(css("#turns"), 195.0, 10.0)
    tab.finger_move(css("#turns"), 10.0, 10.0)
    tab.finger_up()
    wait(500ms)
  }

  tab.tap(css("#turn-{near + 13}"))
  expect tally(tab).ends_with(" {near + 13}") and last_turn(tab) == 10_000
}

test "on the slider, down goes back and up goes forward, and elsewhere down still waits" {
  set_time_limit(120s)
  tab = open_game(address: "/?reef=4", width: 1280, height: 800)
  swim_with(tab, [6])
  pick(tab, 4)
  tab.focus("Turn shown")
  tab.hover(css("#arm-0"))
  for (key, turn) in [
    ("down", 3), ("up", 4), ("up", 5), ("home", 0), ("down", 0), ("up", 1), ("end", 9), ("up", 9),
  ] {
    tab.press(key)
    expect tally(tab).ends_with(" {turn}") and last_turn(tab) == 9
    expect tab.texts(css(".strip .twitch")) == ["0"]
    expect tab.name_of(css("#turn-0")) == "Turn 0, twitch of Arm 7"
  }

  tab.press_in(css("#arm-0"), "down")
  expect tally(tab).ends_with(" 10") and last_turn(tab) == 10
}

test "whichever arm is aimed, an arrow key on the slider only goes to the next turn that way" {
  set_time_limit(120s)
  var rng = random.new(each(1..=3))
  played: List<Int?> = [3, none, none, 9, none]
  tab = open_with_moves(played)
  tab.focus("Turn shown")
  var turn = played.size
  for _ in 0..30 {
    (key, step) = [("left", -1), ("down", -1), ("right", 1), ("up", 1)][rng.below(4)]
    tab.hover(css("#arm-{rng.below(12)}"))
    tab.press(if rng.chance(0.2) { "shift+{key}" } else { key })
    turn = (turn + step).clamp(0, played.size)
    kept = json.try_decode<Logbook>(tab.stored(:local, "swim/First Stroke") else "")
    expect kept?.moves == played and last_turn(tab) == played.size and not is_offered(tab, "Undo")
    expect tally(tab).ends_with(" {turn}") and tab.is_focused("Turn shown")
  }
}
