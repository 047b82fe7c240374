import random
import test_tabs { BrowserTab, css, wait }
import ./draw/plane { Point, polar }
import ./helpers {
  all_saved, choose_reef, click_at, click_twice, is_offered, last_turn, middle_of, open_game,
  run_to_end, swim_with, tally,
}

with test_tabs

test "a double click on the finish card twitches nothing, but a later click there does" {
  set_time_limit(120s)
  (button, reef) = each(("Next reef", "Push Off"), ("Swim again", "First Stroke"))
  tab = open_game(width: 1280, height: 800)
  swim_with(tab, [2])
  place = click_twice(tab, button)
  expect tab.texts(css(".brief h2")) == [reef] and tally(tab) == "0 1 0/1 0"
  expect is_offered(tab, "Undo") == (button == "Swim again")

  _ = click_twice(tab, "Wait")
  expect tally(tab) == "0 1 0/1 2"
  wait(850ms)
  click_at(tab, place)
  expect tally(tab).starts_with("1 1 ")
}

test "a double click on a reef in the list leaves its kept swim alone" {
  set_time_limit(120s)
  tab = open_game(address: "/?reef=7", width: 1280, height: 800)
  swim_with(tab, [3])
  choose_reef(tab, 1)
  tab.click("Reefs")
  _ = click_twice(tab, css("#reef-7"))
  wait(1s)
  expect tally(tab) == "1 2 2/3 9" and last_turn(tab) == 9
}

type Closer =
  | next_reef
  | swim_again
  | reef
  | wild_swim
  | wild_reef
  | close_reefs
  | close_help
  | outside

// Brings up a card or a dialog, and gives a place where a click takes it away.
fn bring_up(tab: BrowserTab, closer: Closer, edit rng: random.Rng) -> Point {
  match closer {
    :next_reef | :swim_again => {
      for key in ["r", "h", "up"] { tab.press(key) }
      run_to_end(tab)
    }
    :close_help => tab.click("How to play")
    else => tab.click("Reefs")
  }

  // A dialog slides into place.
  wait(500ms)
  match closer {
    :next_reef => middle_of(tab, "Next reef")
    :swim_again => middle_of(tab, "Swim again")
    :reef => middle_of(tab, css("#reef-{1 + rng.below(8)}"))
    :wild_swim | :wild_reef => {
      button = if closer == :wild_swim { "Wild Reef 14" } else { "Find a wild reef" }
      tab.hover(button)
      middle_of(tab, button)
    }
    :close_reefs | :close_help => middle_of(tab, "Close")
    :outside => Point { x: 3.0, y: 250.0 + 100.0 * rng.float() }
  }
}

// All that a click could change, apart from the aim.
fn outcome(tab: BrowserTab) -> (List<Text>, List<(Text, Text?)>) {
  shown = tab.texts(css(".brief h2, .tally dd, .strip button, dialog h2, .toast"))
  (shown + ["{tab.is_checked("Turn by turn")}", "{tab.count(css(":focus"))}"], all_saved(tab))
}

test "wherever a click or a tap takes a card or a dialog away, a second one there does nothing" {
  set_time_limit(300s)
  (width, height, is_finger) = each((1280, 800, false), (390, 800, true), (800, 390, true))
  var rng = random.new(width)
  tab = open_game(address: "/?wild=14", width: width, height: height)
  tab.press("down")
  for closer in Closer.all {
    tab.visit("/?reef=1")
    tab.press("down")
    place = bring_up(tab, closer, edit rng)
    click_at(tab, place, is_finger: is_finger)
    expect tab.count(css("dialog, .finish")) == 0
    after_one = outcome(tab)

    wait(Duration.from_ms(rng.below(450)))
    slip = polar(rng.float() * 1.5, rng.float() * 18.0)
    click_at(tab, place + slip, is_finger: is_finger)
    wait(1s)
    expect outcome(tab) == after_one
  }
}

test "the first click holds back no key, no click elsewhere, and none after half a second" {
  set_time_limit(120s)
  tab = open_game(width: 1280, height: 800)
  tab.click("Turn by turn")
  for (delay, offset, twitches) in [(480ms, 0.0, 0), (520ms, 0.0, 1), (0ms, 24.0, 1)] {
    tab.press("r")
    tab.click("Reefs")
    wait(500ms)
    place = middle_of(tab, css("#reef-1"))
    click_at(tab, place)
    tab.press("down")
    wait(delay)
    click_at(tab, place + Point { x: offset })
    expect tally(tab) == "{twitches} 1 0/1 {twitches + 1}"
  }
}

test "after a key closes a dialog, a click counts at once, even where the last one was" {
  set_time_limit(120s)
  tab = open_game()
  place = middle_of(tab, "Reefs")
  for key in ["escape", "enter", "escape"] {
    click_at(tab, place)
    expect tab.count(css("dialog")) == 1
    tab.press(key)
    expect tab.count(css("dialog")) == 0
  }
}
