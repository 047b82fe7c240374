import random
import test_tabs { BrowserTab, css, wait }
import ../helpers {
  all_saved, choose_reef, is_offered, last_turn, open_game, pick, run_to_end, swim_with, tally,
  twitch,
}

with test_tabs

fn names_shown(tab: BrowserTab) -> List<Text> { tab.texts(css(".wild button")) }

fn listed(tab: BrowserTab) -> List<Text> {
  tab.click("Reefs")
  names = names_shown(tab)
  expect tab.count(css(".wild")) == min(names.size, 1)
  tab.press("escape")
  names
}

fn choose_wild(tab: BrowserTab, number: Int) {
  tab.click("Reefs")
  tab.click("Wild Reef {number}")
}

test "Reefs lists the wild reefs that have a swim, the latest first, and leads back to them" {
  set_time_limit(120s)
  tab = open_game(address: "/?wild=14", width: 1280, height: 800)
  expect listed(tab) == []
  swim_with(tab, [0])
  tab.visit("/?wild=3")
  tab.click("Wait")
  tab.visit("/?wild=5")
  choose_reef(tab, 2)
  expect listed(tab) == ["Wild Reef 3", "Wild Reef 14"]
  tab.reload()
  expect listed(tab) == ["Wild Reef 3", "Wild Reef 14"]

  choose_wild(tab, 14)
  wait(1s)
  expect tally(tab) == "1 2 2/3 9" and tab.address() == "/?wild=14" and not is_offered(tab, "Undo")
  tab.click("Restart")
  expect listed(tab) == ["Wild Reef 3"]
}

test "on a phone, the last twenty wild swims are listed, and each can be chosen" {
  set_time_limit(300s)
  tab = open_game(width: 390, height: 800)
  for number in 1..=21 {
    tab.visit("/?wild={number}")
    tab.click("Wait")
  }

  for number in 2..=21 {
    tab.click("Reefs")
    expect names_shown(tab) == List.filled_by(20, i => "Wild Reef {21 - i}")
    expect not tab.overflows_horizontally(css("html, dialog"))
    tab.tap("Wild Reef {number}")
    expect tab.texts(css(".brief h2")) == ["Wild Reef {number}"] and tally(tab).ends_with(" 1")
    wait(500ms)
  }

  tab.click("Reefs")
  tab.tap("Find a wild reef")
  expect tab.count(css("dialog")) == 0 and tally(tab).ends_with(" 0")
}

test "whatever two tabs do on wild reefs, Reefs leads to every swim that's kept, and changes none" {
  set_time_limit(300s)
  var rng = random.new(each(1, 2))
  (mover, chooser) = (open_game(), open_game())
  numbers = [0, 3, 14, -7, Int.max_value(), Int.min_value()]

  // Each kept swim's reef and turn, with the latest first.
  var kept = List<(Int, Int)>()
  for _ in 0..12 {
    number = numbers[rng.below(numbers.size)]
    turn = kept.first_where(swim => swim.0 == number)?.1 else 0
    chooser.click("Reefs")
    mover.visit("/?wild={number}")
    button = ["Wait", "Wait", "Wait", "Restart", "Turn by turn"][rng.below(5)]
    mover.click(button)
    if button != "Turn by turn" { kept.retain(swim => swim.0 != number) }
    if button == "Wait" { kept.insert(0, (number, turn + 1)) }

    wait(500ms)
    expect names_shown(chooser) == kept.map(swim => "Wild Reef {swim.0}")
    chooser.press("escape")
    if rng.choice(kept) is some((chosen, shown)) {
      before = all_saved(chooser)
      choose_wild(chooser, chosen)
      expect chooser.address() == "/?wild={chosen}" and tally(chooser).ends_with(" {shown}")
      expect all_saved(chooser) == before
    }
  }
}

test "a damaged swim opens at turn 0, and neither stray keys nor a damaged order hide a swim" {
  set_time_limit(120s)
  tab = open_game(width: 390, height: 800)
  for name in ["3", "-9223372036854775808", "03", "+3", "x", ""] {
    tab.store(:local, "swim/Wild Reef {name}", "[oops", is_heard: false)
  }

  tab.store(:local, "swim order", "[oops", is_heard: false)
  tab.click("Reefs")
  expect names_shown(tab).sorted() == ["Wild Reef -9223372036854775808", "Wild Reef 3"]
  expect not tab.overflows_horizontally(css("html, dialog, .wild button"))
  tab.click("Wild Reef 3")
  expect tab.texts(css(".brief h2")) == ["Wild Reef 3"] and tally(tab).ends_with(" 0")
}

test "choosing the open wild reef brings its kept swim out from under My best, as a step for Undo" {
  set_time_limit(120s)
  tab = open_game(address: "/?wild=14")
  swim_with(tab, [0])
  pick(tab, 7)
  swim_with(tab, [8])
  for button in ["Wait", "Swim again", "Wait", "My best"] {
    tab.click(button)
    wait(1s)
  }

  choose_wild(tab, 14)
  expect tally(tab).ends_with(" 1") and not is_offered(tab, "Play")
  tab.press("z")
  expect tally(tab).ends_with(" 0") and is_offered(tab, "Play")
}

test "a wild reef leaves the list when its swim glides to a finish behind the dialog" {
  set_time_limit(120s)
  tab = open_game(address: "/?wild=2")
  swim_with(tab, [0])
  pick(tab, 7)
  twitch(tab, 8)
  tab.click("Reefs")
  expect names_shown(tab) == ["Wild Reef 2"]
  run_to_end(tab)
  expect tally(tab) == "2 2 3/3 14" and tab.count(css(".wild")) == 0
}

test "choosing the open charted reef leaves My best on the screen, and isn't a step" {
  set_time_limit(120s)
  tab = open_game(width: 1280, height: 800)
  swim_with(tab, [2])
  for button in ["Swim again", "Wait", "My best"] { tab.click(button) }
  choose_reef(tab, 1)
  expect tally(tab) == "0 1 0/1 0" and last_turn(tab) == 7
  tab.click("Undo")
  expect tally(tab) == "0 1 0/1 1" and last_turn(tab) == 1
}

test "a stray key takes one of the twenty places, as a swim that the order has missed" {
  set_time_limit(120s)
  tab = open_game(address: "/?wild=14")
  for key in ["swim/Wild Reef 03", "swim/Wild Reefs"] { tab.store(:local, key, "[oops") }
  tab.click("Wait")
  expect tab.stored(:local, "swim order") == `["swim/Wild Reef 14","swim/Wild Reef 03"]`
}
