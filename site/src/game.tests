import random
import test_tabs { BrowserTab, css, wait }
import ./helpers {
  card_pearls, charted, is_helped, is_offered, is_star_at, last_turn, open_game, pick, swim_with,
  tally, twitch,
}
import ./rules/forecast { Forecast }
import ./rules/glide { glide_turns }
import ./rules/swim { Swim }

with test_tabs

// These have six arms, twelve with two lost, and eighteen. Each second twitch is in mid-wave.
test "the page plays each turn of the glide that it forecast, and no more" {
  set_time_limit(120s)
  (number, first, second) = each((5, 0, 3), (11, 2, 6), (15, 4, 12))
  reef = charted(number).reef
  start = Swim(reef).next(reef, first).after
  ahead = Forecast(reef, start, second)

  tab = open_game(address: "/?reef={number}")
  twitch(tab, first)
  tab.click("Pause")
  wait(1s)
  tab.hover(css("#arm-{second}"))
  expect caption(tab).starts_with("This twitch")
  expect caption(tab).contains("bumps coral") == not ahead.corals.is_empty()
  expect caption(tab).contains("catches {ahead.meals.size} morsel") == not ahead.meals.is_empty()

  twitch(tab, second)
  var seen = Set<Text>()
  for _ in 0..28 {
    seen.add(tally(tab))
    wait(250ms)
  }

  (par, food) = (charted(number).par(), reef.food.size)
  expect seen.keys() == glide_turns(reef, start, second)
    .map(turn => "2 {par} {food - turn.after.uneaten.size}/{food} {turn.after.turn}")
  expect is_star_at(tab, ahead.end.at, reef: number) and tab.is_visible("Glide")
}

test "the page says what a hint costs, and then that the swim is helped" {
  tab = open_game()
  expect tab.is_visible("A hint limits this swim to one pearl.") and not is_offered(tab, "Restart")
  tab.click("Hint")
  expect tab.is_visible("Helped: one pearl, unless you restart.")
  expect tally(tab) == "0 1 0/1 0" and is_offered(tab, "Restart") and not is_offered(tab, "Undo")
  tab.click("Restart")
  expect tab.is_visible("A hint limits this swim to one pearl.") and not is_offered(tab, "Restart")
  tab.click("Undo")
  expect is_helped(tab)
}

test "Restart clears the help, and Undo brings it back with the swim" {
  set_time_limit(120s)
  tab = open_game(address: "/?reef=4")
  tab.click("Hint")
  swim_with(tab, [6])
  glided = tally(tab)
  expect glided.starts_with("1 2 ") and glided.ends_with(" 9")
  tab.click("Restart")
  expect tally(tab) == "0 2 0/2 0" and not is_helped(tab)
  tab.click("Undo")
  expect tally(tab) == glided and is_helped(tab)
}

test "Undo never clears the help, even by going back past the hint and a restart" {
  tab = open_game()
  for button in ["Wait", "Wait", "Restart", css("#arm-3"), "Hint"] { tab.click(button) }
  tab.click("Undo")
  expect tally(tab) == "1 1 0/1 1" and is_helped(tab)
  for turn in [0, 2, 1, 0] {
    tab.click("Undo")
    expect tally(tab) == "0 1 0/1 {turn}" and is_helped(tab)
  }
}

fn marked_arm(tab: BrowserTab) -> Text? { tab.attribute(css(".hinted"), "id") }

fn caption(tab: BrowserTab) -> Text { tab.texts(css(".caption")).join("") }

test "a hint keeps a swim that's on course for par, by whatever route" {
  set_time_limit(120s)
  tab = open_game(address: "/?reef=5")
  swim_with(tab, [2])
  tab.click("Hint")
  expect tally(tab) == "1 2 2/2 6" and marked_arm(tab) == "arm-0"
  expect caption(tab) == "The marked arm keeps par, as twitch 2 of 2."
  swim_with(tab, [0])
  expect tally(tab) == "2 2 2/2 10" and card_pearls(tab) == "1 of 3 pearls"
  pick(tab, 0)
  expect is_helped(tab)
}

test "a hint goes back only as far as par needs, says so, and can be undone" {
  set_time_limit(120s)
  tab = open_game(address: "/?reef=7")
  swim_with(tab, [3])
  tab.click("Hint")
  expect tally(tab) == "1 2 1/3 4" and last_turn(tab) == 4 and marked_arm(tab) == "arm-4"
  expect caption(tab) == "Gone back to turn 4. The marked arm keeps par, as twitch 2 of 2."
  tab.click("Undo")
  expect tally(tab) == "1 2 2/3 9" and is_helped(tab)
}

test "a hint starts from the turn that's shown, and waits only as long as par needs" {
  set_time_limit(120s)
  tab = open_game(address: "/?reef=4")
  swim_with(tab, [6, 0])
  expect tally(tab).ends_with(" 18")
  tab.click("Hint")
  expect tally(tab).starts_with("1 2 ")
    and tally(tab).ends_with(" 9")
    and marked_arm(tab) == "arm-8"
  pick(tab, 3)
  expect tab.count(css(".hinted")) == 0
  tab.click("Hint")
  expect tally(tab).ends_with(" 6") and last_turn(tab) == 6 and marked_arm(tab) == "arm-8"
  expect caption(tab) == "The marked arm keeps par, as twitch 2 of 2."
}

test "Hint isn't offered while a finish in par is shown" {
  set_time_limit(120s)
  tab = open_game()
  swim_with(tab, [2])
  tab.click("Hint")
  tab.press("h")
  expect not is_offered(tab, "Hint") and not is_helped(tab) and tally(tab) == "1 1 1/1 7"
  for button in ["Back", "Hint"] { tab.click(button) }
  expect is_helped(tab) and tally(tab) == "1 1 1/1 6" and last_turn(tab) == 6
  expect caption(tab) == "You need no more twitches. Keep waiting, and you'll settle."
}

test "on the largest reef, a hint says that it has gone back and then waited" {
  set_time_limit(120s)
  tab = open_game(address: "/?reef=16")
  twitch(tab, 3)
  tab.click("Hint")
  expect tally(tab) == "0 3 0/5 4" and marked_arm(tab) == "arm-2"
  expect caption(tab)
    == "Gone back to turn 0, and waited. The marked arm keeps par, as twitch 1 of 3."
}

// On Curlicue, this hint is for turn 4, in the middle of the wave.
fn open_before_hint() -> BrowserTab {
  tab = open_game(address: "/?reef=7")
  swim_with(tab, [3])
  tab.click("Hint")
  expect tally(tab) == "1 2 1/3 4" and marked_arm(tab) == "arm-4"
  pick(tab, 0)
  tab
}

// Lets a glide or Play run to its end, and gives the turns that it was seen on.
fn run_unmarked(tab: BrowserTab) -> List<Text> {
  var turns = Set<Text>()
  while tab.is_visible("Pause") {
    expect tab.count(css(".hinted")) == 0
    turns.add(tab.value("Turn shown"))
    wait(250ms)
  }

  turns.keys()
}

test "no arm is marked during Play, and the mark is back when it stops on the hint's turn" {
  set_time_limit(120s)
  tab = open_before_hint()
  tab.click("Play")
  expect run_unmarked(tab) == ["1", "2", "3", "4"]
  expect tally(tab) == "1 2 1/3 4" and marked_arm(tab) == "arm-4"
  swim_with(tab, [4])
  expect tally(tab) == "2 2 3/3 11" and card_pearls(tab) == "1 of 3 pearls"
}

test "a glide passes the hint's turn without stopping, and no arm is marked" {
  set_time_limit(120s)
  tab = open_before_hint()
  twitch(tab, 3)
  expect run_unmarked(tab) == ["1", "2", "3", "4", "5", "6", "7", "8", "9"]
  expect tally(tab) == "1 2 2/3 9" and tab.count(css(".hinted")) == 0
}

// Any one step toward later turns. Only the first turn has a twitch, so this repeats what was
// played.
fn go_on(tab: BrowserTab, first_arm: Int, edit rng: random.Rng) {
  if tab.is_visible("Pause") {
    if rng.below(5) == 0 { tab.click("Pause") } else { wait(250ms) }
    return
  }

  button = ["Play", "Glide", "Glide", "Wait", "Forward", "Turn by turn"][rng.below(6)]
  if button is "Glide" | "Wait" and tab.value("Turn shown") == "0" {
    twitch(tab, first_arm)
  } else {
    tab.click(button)
  }
}

fn expect_mark_only_on(tab: BrowserTab, turn: Int, arm: Text) {
  is_due =
    not tab.is_visible("Pause") and tab.value("Turn shown") == "{turn}" and last_turn(tab) == turn
  expect tab.count(css(".hinted")) == (if is_due { 1 } else { 0 })
  if is_due {
    expect marked_arm(tab) == arm and is_offered(tab, css("#{arm}"))
  }
}

// The first two hints are in the middle of a wave, and the last is where its glide ends.
test "however a hint's turn is reached, its arm is marked exactly while the star is paused there" {
  set_time_limit(300s)
  (number, first_arm) = each((5, 0), (7, 3), (4, 6))
  var rng = random.new(number)
  tab = open_game(address: "/?reef={number}")
  swim_with(tab, [first_arm])
  tab.click("Hint")
  turn = last_turn(tab) else panic("the timeline has an end")
  arm = marked_arm(tab) else panic("this hint marks an arm")
  for _ in 0..8 {
    pick(tab, rng.below(turn))
    while tab.is_visible("Pause") or is_offered(tab, "Forward") {
      expect_mark_only_on(tab, turn, arm)
      go_on(tab, first_arm, edit rng)
    }

    expect_mark_only_on(tab, turn, arm)
    while last_turn(tab) != turn { tab.click("Undo") }

    pick(tab, turn)
    expect marked_arm(tab) == arm
  }
}

test "a hint's mark outlasts My best and Undo, but not Restart" {
  set_time_limit(120s)
  tab = open_game(address: "/?reef=7", width: 1280, height: 800)
  swim_with(tab, [3])
  pick(tab, 4)
  swim_with(tab, [4])
  tab.click("Swim again")
  swim_with(tab, [3])
  for button in ["Hint", "My best"] { tab.click(button) }
  expect tally(tab) == "0 2 0/3 0" and last_turn(tab) == 11
  expect is_helped(tab) and tab.count(css(".hinted")) == 0
  tab.click("Undo")
  expect tally(tab) == "1 2 1/3 4" and last_turn(tab) == 4 and marked_arm(tab) == "arm-4"
  for button in ["Restart", "Undo"] { tab.click(button) }
  expect tally(tab) == "1 2 1/3 4" and last_turn(tab) == 4
  expect is_helped(tab) and tab.count(css(".hinted")) == 0
}

test "hints lead through the last charted reef, and the next is a wild one" {
  set_time_limit(120s)
  tab = open_game(address: "/?reef=16", width: 1280, height: 800)
  for arm in [2, 4, 12] {
    tab.click("Hint")
    expect marked_arm(tab) == "arm-{arm}"
    swim_with(tab, [arm])
  }

  expect tally(tab) == "3 3 5/5 31" and card_pearls(tab) == "1 of 3 pearls"
  tab.click("Next reef")
  number = tab.address().strip_prefix("/?wild=") else panic("the address has no number")
  expect tab.texts(css(".brief small, .brief h2")) == ["The Open Sea", "Wild Reef {number}"]
}

test "Undo carries back the help of another tab's swim only once Hint has been pressed in this one" {
  set_time_limit(120s)
  button = each("Wait", "Hint")
  (tab, other) = (open_game(address: "/?wild=14"), open_game(address: "/?wild=14"))
  for pressed in [button, "Restart"] { tab.click(pressed) }
  other.click("Hint")
  for pressed in ["Reefs", "Wild Reef 14"] { tab.click(pressed) }
  expect is_helped(tab)
  tab.click("Undo")
  expect is_helped(tab) == (button == "Hint")
}
