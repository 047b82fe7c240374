import test_tabs { BrowserTab, css, wait }
import ./atlas { levels }
import ./helpers {
  card_pearls, is_helped, is_offered, is_star_at, last_turn, open_game, pick, run_to_end, swim_with,
  tally,
}
import ./rules/attempt { Attempt }
import ./rules/link { write_link }

with test_tabs

const unread = "Couldn't read the link. It may have been cut short."

// One twitch and its glide, on a charted reef.
fn glided(reef: Int, arm: Int, shown: Int) -> Attempt {
  var attempt = Attempt(levels[reef - 1])
  attempt.play(arm)
  for _ in 0..8 { attempt.play(none) }

  attempt.pick(shown)
  attempt
}

fn pillar_link(is_helped: Bool = false) -> Text {
  var attempt = glided(4, 6, 6)
  if is_helped { attempt.mark_helped() }
  "/?reef=4&swim={write_link(attempt)}"
}

fn open_own_swim_on_pillar() -> BrowserTab {
  tab = open_game(address: "/?reef=4", browser: "second")
  swim_with(tab, [0])
  pick(tab, 2)
  tab
}

fn all_saved(tab: BrowserTab) -> List<(Text, Text?)> {
  tab.stored_keys(:local).sorted().map(key => (key, tab.stored(:local, key)))
}

test "a link opens paused on its turn, is kept at once, and a reload doesn't open it again" {
  set_time_limit(120s)
  tab = open_game(address: pillar_link())
  wait(2s)
  expect tally(tab) == "1 2 0/2 6" and last_turn(tab) == 9 and not tab.is_visible(unread)
  expect is_star_at(tab, glided(4, 6, 6).swim().at, level: 3) and tab.address() == "/?reef=4"
  tab.reload()
  expect tally(tab) == "1 2 0/2 6"
  tab.click("Play")
  run_to_end(tab)
  tab.click("Wait")
  tab.reload()
  expect tally(tab).ends_with(" 10") and last_turn(tab) == 10
}

test "a link changes nothing that's saved but its reef's swim, and a damaged one not even that" {
  set_time_limit(120s)
  tab = open_game(address: "/?reef=4")
  swim_with(tab, [6])
  pick(tab, 6)
  swim_with(tab, [8])
  for address in ["/?reef=1", "/?reef=4", "/?wild=14"] {
    tab.visit(address)
    tab.click("Wait")
  }

  before = all_saved(tab)
  expect tab.stored(:local, "records") is not none
    and tab.stored(:local, "best/The Pillar") is not none

  link = pillar_link()
  for (damaged, reef, address) in [
    (Text(link[..link.size - 9]), "The Pillar", "/?reef=4"),
    ("/?reef=4&swim=", "The Pillar", "/?reef=4"),
    ("/?reef=4&swim", "The Pillar", "/?reef=4"),
    ("/?reef=4&swim=%E0%A4%A", "The Pillar", "/?reef=4"),
    (link.replace("reef=4", "wild=14"), "Wild Reef 14", "/?wild=14"),
    (link.replace("reef=4", "reef=1"), "First Stroke", "/?reef=1"),
    (link.replace("reef=4", "reef=99"), "First Stroke", "/"),
  ] {
    tab.visit(damaged)
    expect tab.is_visible(unread) and tab.texts(css(".brief h2")) == [reef]
    expect last_turn(tab) == 1 and not is_offered(tab, "Undo") and tab.address() == address
    expect all_saved(tab) == before
  }

  tab.visit(link)
  expect all_saved(tab).filter(entry => not before.has(entry)).map(entry => entry.0)
    == ["swim/The Pillar"]
  tab.click("Undo")
  expect all_saved(tab) == before
}

test "a helped swim's link opens as helped, and its finish earns one pearl" {
  set_time_limit(120s)
  tab = open_game(address: pillar_link(is_helped: true))
  expect is_helped(tab) and tab.count(css(".hinted")) == 0
  swim_with(tab, [8])
  expect card_pearls(tab) == "1 of 3 pearls" and not is_offered(tab, "My best")
}

test "opening a link over a helped swim doesn't shed the help, unless Restart comes first" {
  set_time_limit(120s)
  tab = open_game(address: pillar_link())
  tab.click("Hint")
  tab.visit(pillar_link())
  expect is_helped(tab) and last_turn(tab) == 9
  tab.click("Undo")
  expect is_helped(tab) and last_turn(tab) == 6
  tab.click("Restart")
  tab.visit(pillar_link())
  expect not is_helped(tab) and last_turn(tab) == 9
}

test "Undo brings back an unhelped swim from under a helped link, unless Hint has been pressed" {
  set_time_limit(120s)
  button = each("Wait", "Hint")
  tab = open_own_swim_on_pillar()
  tab.visit(pillar_link(is_helped: true))
  for pressed in [button, "Undo"] { tab.click(pressed) }
  expect tally(tab) == "1 2 0/2 6" and is_helped(tab)
  tab.click("Undo")
  tab.reload()
  expect tally(tab) == "1 2 1/2 2" and is_helped(tab) == (button == "Hint")
}

test "with no room to store it, a link still opens" {
  set_time_limit(120s)
  tab = open_own_swim_on_pillar()
  tab.set_storage_full(true)
  tab.visit(pillar_link())
  expect tally(tab) == "1 2 0/2 6"
  tab.click("Undo")
  expect tally(tab) == "1 2 1/2 2"
}

test "a link that's opened in one tab moves no other tab's star, even in a glide" {
  set_time_limit(120s)
  first = open_game(address: "/?reef=4")
  helpers.twitch(first, 0)
  second = open_game(address: pillar_link())
  run_to_end(first)
  expect tally(first) == "1 2 2/2 9" and tally(second) == "1 2 0/2 6"
}
