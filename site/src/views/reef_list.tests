import test_tabs { BrowserTab, css, wait }
import ../helpers { choose_reef, is_offered, open_game, swim_with, tally }

with test_tabs

fn names_shown(tab: BrowserTab) -> List<Text> { tab.texts(css(".wild button")) }

fn listed(tab: BrowserTab) -> List<Text> {
  tab.click("Reefs")
  names = names_shown(tab)
  expect tab.count(css(".wild")) == min(names.size, 1)
  tab.press("escape")
  names
}

fn choose_wild(tab: BrowserTab, number: Int) {
  tab.click("Reefs")
  tab.click("Wild Reef {number}")
}

test "Reefs lists the wild reefs that have a swim, the latest first, and leads back to them" {
  set_time_limit(120s)
  tab = open_game(address: "/?wild=14", width: 1280, height: 800)
  expect listed(tab) == []
  swim_with(tab, [0])
  tab.visit("/?wild=3")
  tab.click("Wait")
  tab.visit("/?wild=5")
  choose_reef(tab, 2)
  expect listed(tab) == ["Wild Reef 3", "Wild Reef 14"]
  tab.reload()
  expect listed(tab) == ["Wild Reef 3", "Wild Reef 14"]

  choose_wild(tab, 14)
  wait(1s)
  expect tally(tab) == "1 2 2/3 9" and tab.address() == "/?wild=14" and not is_offered(tab, "Undo")
  tab.click("Restart")
  expect listed(tab) == ["Wild Reef 3"]
}

test "on a phone, the last twenty wild swims are listed, and each can be chosen" {
  set_time_limit(300s)
  tab = open_game(width: 390, height: 800)
  for number in 1..=21 {
    tab.visit("/?wild={number}")
    tab.click("Wait")
  }

  for number in 2..=21 {
    tab.click("Reefs")
    expect names_shown(tab) == List.filled_by(20, i => "Wild Reef {21 - i}")
    expect not tab.overflows_horizontally(css("html, dialog"))
    tab.tap("Wild Reef {number}")
    expect tab.texts(css(".brief h2")) == ["Wild Reef {number}"] and tally(tab).ends_with(" 1")
    wait(500ms)
  }

  tab.click("Reefs")
  tab.tap("Find a wild reef")
  expect tab.count(css("dialog")) == 0 and tally(tab).ends_with(" 0")
}
