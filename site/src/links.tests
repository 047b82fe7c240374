import test_tabs { BrowserTab, css, wait }
import ./helpers {
  all_saved, card_pearls, charted, choose_reef, click_twice, copied_link, is_helped, is_offered,
  is_star_at, last_turn, open_game, open_with_moves, pick, run_to_end, says_replaced, swim_with,
  tally, twitch,
}
import ./rules/link { write_link }
import ./rules/samples { played, waits }
import ./rules/swim { Swim }

with test_tabs

const unread = "Couldn't read the link."

// One twitch and its glide on The Pillar, shown from turn 6.
fn linked_swim(is_helped: Bool = false) -> Swim {
  var swim = played(charted(4), [6] + waits(8), is_helped: is_helped)
  swim.pick(6)
  swim
}

fn pillar_link(is_helped: Bool = false) -> Text {
  "/?reef=4&swim={write_link(linked_swim(is_helped: is_helped))}"
}

fn open_own_swim_on_pillar() -> BrowserTab {
  tab = open_game(address: "/?reef=4", browser: "second")
  swim_with(tab, [0])
  pick(tab, 2)
  tab
}

fn copy_from(tab: BrowserTab) -> Text {
  tab.click("Copy link")
  expect tab.is_visible("Link copied.")
  copied_link(tab)
}

test "a link opens paused on its turn, is kept at once, and a reload doesn't open it again" {
  set_time_limit(120s)
  tab = open_game(address: pillar_link())
  wait(2s)
  expect tally(tab) == "1 2 0/2 6" and last_turn(tab) == 9 and not tab.is_visible(unread)
  expect is_star_at(tab, linked_swim().star().at, reef: 4) and tab.address() == "/?reef=4"
  tab.reload()
  expect tally(tab) == "1 2 0/2 6"
  tab.click("Play")
  run_to_end(tab)
  tab.click("Wait")
  tab.reload()
  expect tally(tab).ends_with(" 10") and last_turn(tab) == 10
}

test "a link changes nothing that's saved but its reef's swim, and a damaged one not even that" {
  set_time_limit(120s)
  tab = open_game(address: "/?reef=4")
  swim_with(tab, [6])
  pick(tab, 6)
  swim_with(tab, [8])
  for address in ["/?reef=1", "/?reef=4", "/?wild=14"] {
    tab.visit(address)
    tab.click("Wait")
  }

  before = all_saved(tab)
  expect tab.stored(:local, "records") is not none
    and tab.stored(:local, "best/The Pillar") is not none

  link = pillar_link()
  for (damaged, reef, address) in [
    (Text(link[..link.size - 9]), "The Pillar", "/?reef=4"),
    ("/?reef=4&swim=", "The Pillar", "/?reef=4"),
    ("/?reef=4&swim", "The Pillar", "/?reef=4"),
    ("/?reef=4&swim=%E0%A4%A", "The Pillar", "/?reef=4"),
    (link.replace("reef=4", "wild=14"), "Wild Reef 14", "/?wild=14"),
    (link.replace("reef=4", "reef=1"), "First Stroke", "/?reef=1"),
    (link.replace("reef=4", "reef=99"), "First Stroke", "/"),
  ] {
    tab.visit(damaged)
    expect tab.is_visible(unread) and tab.texts(css(".brief h2")) == [reef]
    expect last_turn(tab) == 1 and not is_offered(tab, "Undo") and tab.address() == address
    expect all_saved(tab) == before
  }

  tab.visit(link)
  expect all_saved(tab).filter(entry => not before.has(entry)).map(entry => entry.0)
    == ["swim/The Pillar"]
  tab.click("Undo")
  expect all_saved(tab) == before
}

test "a helped swim's link opens as helped, and its finish earns one pearl" {
  set_time_limit(120s)
  tab = open_game(address: pillar_link(is_helped: true))
  expect is_helped(tab) and tab.count(css(".hinted")) == 0
  swim_with(tab, [8])
  expect card_pearls(tab) == "1 of 3 pearls" and not is_offered(tab, "My best")
}

test "opening a link over a helped swim doesn't shed the help, unless Restart comes first" {
  set_time_limit(120s)
  tab = open_game(address: pillar_link())
  tab.click("Hint")
  tab.visit(pillar_link())
  expect is_helped(tab) and last_turn(tab) == 9
  tab.click("Undo")
  expect is_helped(tab) and last_turn(tab) == 6
  tab.click("Restart")
  tab.visit(pillar_link())
  expect not is_helped(tab) and last_turn(tab) == 9
}

test "Undo brings back an unhelped swim from under a helped link, unless Hint has been pressed" {
  set_time_limit(120s)
  button = each("Wait", "Hint")
  tab = open_own_swim_on_pillar()
  tab.visit(pillar_link(is_helped: true))
  for pressed in [button, "Undo"] { tab.click(pressed) }
  expect tally(tab) == "1 2 0/2 6" and is_helped(tab)
  tab.click("Undo")
  tab.reload()
  expect tally(tab) == "1 2 1/2 2" and is_helped(tab) == (button == "Hint")
}

test "with no room to store it, a link still opens" {
  set_time_limit(120s)
  tab = open_own_swim_on_pillar()
  tab.set_storage_full(true)
  tab.visit(pillar_link())
  expect tally(tab) == "1 2 0/2 6"
  tab.click("Undo")
  expect tally(tab) == "1 2 1/2 2"
}

test "a link that's opened in one tab moves no other tab's star, even in a glide" {
  set_time_limit(120s)
  first = open_game(address: "/?reef=4")
  twitch(first, 0)
  second = open_game(address: pillar_link())
  run_to_end(first)
  expect tally(first) == "1 2 2/2 9" and tally(second) == "1 2 0/2 6"
}

test "a swim is copied in one browser, and finished in another" {
  set_time_limit(120s)
  first = open_game(address: "/?reef=7")
  swim_with(first, [3])
  pick(first, 4)
  before = all_saved(first)
  link = copy_from(first)
  expect tally(first) == "1 2 1/3 4" and last_turn(first) == 9 and all_saved(first) == before

  second = open_game(address: link, browser: "second")
  expect second.texts(css(".brief h2")) == ["Curlicue"]
  expect tally(second) == "1 2 1/3 4" and last_turn(second) == 9
  swim_with(second, [4])
  expect tally(second) == "2 2 3/3 11" and card_pearls(second) == "3 of 3 pearls"
  expect is_offered(second, "My best")

  // Copying wasn't a step, so this takes back the twitch.
  first.click("Undo")
  expect tally(first) == "0 2 0/3 0" and not is_offered(first, "Undo")
  first.click("Reefs")
  expect first.is_visible("0 of 48 pearls")
}

test "a wild reef's swim is carried too" {
  set_time_limit(120s)
  first = open_game(address: "/?wild=14")
  swim_with(first, [0])
  pick(first, 7)
  swim_with(first, [8])

  second = open_game(address: copy_from(first), browser: "second")
  expect second.texts(css(".brief h2")) == ["Wild Reef 14"] and tally(second) == "2 2 2/3 16"
  expect second.texts(css(".strip .twitch")) == ["0", "7"]
  second.click("Wait")
  wait(1s)
  expect tally(second) == "2 2 3/3 17" and card_pearls(second) == "3 of 3 pearls"
}

fn is_withheld(tab: BrowserTab) -> Bool {
  tab.click("Copy link")
  not is_offered(tab, "Copy link") and tab.copied() is none
}

test "Copy link is offered only while an unfinished swim is paused" {
  set_time_limit(120s)
  tab = open_game()
  expect is_withheld(tab)
  tab.click("Wait")
  expect is_offered(tab, "Copy link")
  pick(tab, 0)
  expect is_offered(tab, "Copy link")
  tab.click("Play")
  expect is_withheld(tab)

  tab.click("Restart")
  twitch(tab, 2)
  expect tab.is_visible("Gliding…") and is_withheld(tab)
  run_to_end(tab)
  expect tally(tab) == "1 1 1/1 7" and is_withheld(tab)
  pick(tab, 2)
  expect is_withheld(tab)
}

test "a link replaces the swim on its reef until Undo, and one that's cut short doesn't" {
  set_time_limit(120s)
  is_cut = each(false, true)
  first = open_game(address: "/?reef=4")
  swim_with(first, [6])
  pick(first, 6)
  link = copy_from(first)
  first.close()

  second = open_own_swim_on_pillar()
  second.visit(if is_cut { link[..link.size - 1] } else { link[..] })
  expect second.is_visible(unread) == is_cut
  if not is_cut {
    expect tally(second) == "1 2 0/2 6"
    second.click("Undo")
  }

  expect tally(second) == "1 2 1/2 2" and last_turn(second) == 9
}

test "a link carries 1,000 turns, and no more" {
  set_time_limit(120s)
  first = open_with_moves(waits(999))
  first.click("Wait")

  // The address names no reef, so the link has to.
  link = copy_from(first)
  expect first.address() == "/" and link.starts_with("/?reef=1&")

  second = open_game(address: link, browser: "second")
  expect tally(second) == "0 1 0/1 1000" and is_offered(second, "Copy link")
  second.click("Wait")
  expect not is_offered(second, "Copy link")
}

test "copying leaves a hint's mark, and the link carries the help but not the mark" {
  set_time_limit(120s)
  first = open_game(address: "/?reef=7")
  swim_with(first, [3])
  first.click("Hint")
  second = open_game(address: copy_from(first), browser: "second")
  expect first.count(css(".hinted")) == 1 and second.count(css(".hinted")) == 0
  expect tally(second) == "1 2 1/3 4" and is_helped(second)
}

test "a link that replaces a swim says so, until Undo brings that swim back" {
  set_time_limit(120s)
  tab = open_own_swim_on_pillar()
  tab.resize(1280, 800)
  tab.set_frame_rate(1)
  tab.visit(pillar_link())
  wait(1m)
  expect tally(tab) == "1 2 0/2 6" and says_replaced(tab)
  expect tab.has_text(css(".toast"), "Undo brings yours back, until you reload or leave the reef.")
  tab.click("Undo")
  wait(1s)
  expect tally(tab) == "1 2 1/2 2" and not says_replaced(tab)
}

test "a link gets no notice where there's no swim, or one with no turns or the link's own" {
  set_time_limit(120s)
  own = each("none", "only a hint", "the same turns")
  tab = open_game(address: "/?reef=4")
  if own == "only a hint" {
    tab.click("Hint")
    expect last_turn(tab) == 0 and is_helped(tab)
  }

  if own == "the same turns" { swim_with(tab, [6]) }
  tab.visit(pillar_link())
  wait(1s)
  expect tally(tab) == "1 2 0/2 6" and tab.count(css(".toast")) == 0
}

test "the notice outlasts all but its dismissal, the swim's return, a reload and another reef" {
  set_time_limit(120s)
  ending = each("Dismiss", "OK", "swum again", "reload", "another reef")
  tab = open_own_swim_on_pillar()
  tab.visit(pillar_link())
  for button in ["Wait", "Undo", "Copy link", "Restart"] { tab.click(button) }
  choose_reef(tab, 4)
  wait(6s)
  expect says_replaced(tab)
  match ending {
    "swum again" => swim_with(tab, [0])
    "reload" => tab.reload()
    "another reef" => for number in [2, 4] { choose_reef(tab, number) }
    else => {
      // The notice is over the water, which a second click mustn't reach.
      _ = click_twice(tab, ending)
      expect tally(tab) == "0 2 0/2 0"
      for _ in 0..2 { tab.press("z") }
      expect tally(tab) == "1 2 1/2 2"
    }
  }

  wait(1s)
  expect not says_replaced(tab)
}

test "the notice is in view and clear of Undo, in any window" {
  set_time_limit(120s)
  tab = open_own_swim_on_pillar()
  tab.visit(pillar_link())
  for (width, height) in [
    (1280, 800), (800, 390), (568, 320), (344, 568), (768, 1024), (390, 800),
  ] {
    tab.resize(width, height)
    wait(500ms)
    tab.hover("Undo")
    notice = tab.bounding_box(css(".toast"))
    expect not notice.overlaps(tab.bounding_box("Undo"))
    expect notice.x >= 0.0 and notice.x + notice.width <= F64(width)
  }

  tab.tap("Undo")
  expect tally(tab) == "1 2 1/2 2"
}

test "a double click that dismisses the notice over Reefs chooses no reef" {
  set_time_limit(120s)
  tab = open_own_swim_on_pillar()
  tab.resize(390, 800)
  tab.visit(pillar_link())
  tab.click("Reefs")
  wait(500ms)
  expect tab.bounding_box("OK").overlaps(tab.bounding_box(css("#reef-2")))
  _ = click_twice(tab, "OK")
  expect not says_replaced(tab) and tab.count(css("dialog")) == 1 and tab.address() == "/?reef=4"
}

test "the notice stays through Restart and Undo, and the swim comes back from under them unhelped" {
  set_time_limit(120s)
  tab = open_own_swim_on_pillar()
  tab.resize(1280, 800)
  tab.visit("/?reef=4&swim=6-helped-gzzzzzzzz-d022b938")
  for (button, shown, has_help, has_notice) in [
    ("Restart", "0 2 0/2 0", false, true),
    ("Undo", "1 2 0/2 6", true, true),
    ("Undo", "1 2 1/2 2", false, false),
  ] {
    tab.click(button)
    wait(1s)
    expect (tally(tab), is_helped(tab), says_replaced(tab)) == (shown, has_help, has_notice)
  }
}
