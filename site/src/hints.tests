// Hint on the page, in three parts: what it says, when its mark shows, and what it costs. Its
// search is tested in rules/hint.tests, and help that meets a link or "My best" is tested with
// those.
import random
import test_tabs { BrowserTab, css, wait }
import ./helpers {
  caption, card_pearls, choose_reef, is_helped, is_offered, last_turn, open_game, pick, run_to_end,
  swim_with, tally, twitch,
}

with test_tabs

fn marked_id(tab: BrowserTab) -> Text? { tab.attribute(css(".hinted"), "id") }

// What a hint says.

test "a hint marks an arm at the right moment, and can be undone" {
  tab = open_game(address: "/?reef=7")
  twitch(tab, 3)
  tab.click("Hint")
  wait(1s)
  expect tally(tab).starts_with("1 2 ") and tally(tab).ends_with(" 4")
  expect marked_id(tab) == "arm-4"
  expect caption(tab) == "The marked arm keeps par, as twitch 2 of 2."
  tab.click("Undo")
  expect tally(tab).ends_with(" 1") and tab.count(css(".hinted")) == 0
}

// This reef's best route stops on the perch, and the last morsel then drifts into reach.
test "a hint says to wait once the best route has no twitches left" {
  set_time_limit(120s)
  tab = open_game(address: "/?wild=14")
  for key in ["h", "up", "h", "up"] { tab.press(key) }
  run_to_end(tab)
  expect tally(tab) == "2 2 2/3 16"
  tab.click("Hint")
  expect tally(tab) == "2 2 2/3 16" and tab.count(css(".hinted")) == 0
  expect caption(tab) == "You need no more twitches. Keep waiting, and you'll settle."
  for _ in 0..3 { tab.click("Wait") }
  wait(2s)
  expect tab.texts(css(".finish h2")) == ["Settled in 2 twitches"]
}

test "a hint keeps a swim that's on course for par, by whatever route" {
  set_time_limit(120s)
  tab = open_game(address: "/?reef=5")
  swim_with(tab, [2])
  tab.click("Hint")
  expect tally(tab) == "1 2 2/2 6" and marked_id(tab) == "arm-0"
  expect caption(tab) == "The marked arm keeps par, as twitch 2 of 2."
  swim_with(tab, [0])
  expect tally(tab) == "2 2 2/2 10" and card_pearls(tab) == "1 of 3 pearls"
  pick(tab, 0)
  expect is_helped(tab)
}

test "a hint goes back only as far as par needs, says so, and can be undone" {
  set_time_limit(120s)
  tab = open_game(address: "/?reef=7")
  swim_with(tab, [3])
  tab.click("Hint")
  expect tally(tab) == "1 2 1/3 4" and last_turn(tab) == 4 and marked_id(tab) == "arm-4"
  expect caption(tab) == "Gone back to turn 4. The marked arm keeps par, as twitch 2 of 2."
  tab.click("Undo")
  expect tally(tab) == "1 2 2/3 9" and is_helped(tab)
}

test "a hint starts from the turn that's shown, and waits only as long as par needs" {
  set_time_limit(120s)
  tab = open_game(address: "/?reef=4")
  swim_with(tab, [6, 0])
  expect tally(tab).ends_with(" 18")
  tab.click("Hint")
  expect tally(tab).starts_with("1 2 ") and tally(tab).ends_with(" 9") and marked_id(tab) == "arm-8"
  pick(tab, 3)
  expect tab.count(css(".hinted")) == 0
  tab.click("Hint")
  expect tally(tab).ends_with(" 6") and last_turn(tab) == 6 and marked_id(tab) == "arm-8"
  expect caption(tab) == "The marked arm keeps par, as twitch 2 of 2."
}

test "Hint isn't offered while a finish in par is shown" {
  set_time_limit(120s)
  tab = open_game()
  swim_with(tab, [2])
  tab.click("Hint")
  tab.press("h")
  expect not is_offered(tab, "Hint") and not is_helped(tab) and tally(tab) == "1 1 1/1 7"
  for button in ["Back", "Hint"] { tab.click(button) }
  expect is_helped(tab) and tally(tab) == "1 1 1/1 6" and last_turn(tab) == 6
  expect caption(tab) == "You need no more twitches. Keep waiting, and you'll settle."
}

test "on the largest reef, a hint says that it has gone back and then waited" {
  set_time_limit(120s)
  tab = open_game(address: "/?reef=16")
  twitch(tab, 3)
  tab.click("Hint")
  expect tally(tab) == "0 3 0/5 4" and marked_id(tab) == "arm-2"
  expect caption(tab)
    == "Gone back to turn 0, and waited. The marked arm keeps par, as twitch 1 of 3."
}

test "hints lead through the last charted reef, and the next is a wild one" {
  set_time_limit(120s)
  tab = open_game(address: "/?reef=16", width: 1280, height: 800)
  for arm in [2, 4, 12] {
    tab.click("Hint")
    expect marked_id(tab) == "arm-{arm}"
    swim_with(tab, [arm])
  }

  expect tally(tab) == "3 3 5/5 31" and card_pearls(tab) == "1 of 3 pearls"
  tab.click("Next reef")
  number = tab.address().strip_prefix("/?wild=") else panic("the address has no number")
  expect tab.texts(css(".brief small, .brief h2")) == ["The Open Sea", "Wild Reef {number}"]
}

test "after a hint, Enter twitches the marked arm" {
  tab = open_game()
  for key in ["t", "right", "h", "enter"] { tab.press(key) }
  expect tab.attribute(css("[data-state=stroking]"), "id") == "arm-2"
}

test "after a hint to wait, Enter waits" {
  tab = open_game()
  for key in ["t", "h", "enter", "h", "enter"] { tab.press(key) }
  expect tally(tab) == "1 1 0/1 2"
}

// When its mark shows.

// On Curlicue, this hint is for turn 4, in the middle of the wave.
fn open_before_hint() -> BrowserTab {
  tab = open_game(address: "/?reef=7")
  swim_with(tab, [3])
  tab.click("Hint")
  expect tally(tab) == "1 2 1/3 4" and marked_id(tab) == "arm-4"
  pick(tab, 0)
  tab
}

// Lets a glide or Play run to its end, and gives the turns that it was seen on.
fn run_unmarked(tab: BrowserTab) -> List<Text> {
  var turns = Set<Text>()
  while tab.is_visible("Pause") {
    expect tab.count(css(".hinted")) == 0
    turns.add(tab.value("Turn shown"))
    wait(250ms)
  }

  turns.keys()
}

test "no arm is marked during Play, and the mark is back when it stops on the hint's turn" {
  set_time_limit(120s)
  tab = open_before_hint()
  tab.click("Play")
  expect run_unmarked(tab) == ["1", "2", "3", "4"]
  expect tally(tab) == "1 2 1/3 4" and marked_id(tab) == "arm-4"
  swim_with(tab, [4])
  expect tally(tab) == "2 2 3/3 11" and card_pearls(tab) == "1 of 3 pearls"
}

test "a glide passes the hint's turn without stopping, and no arm is marked" {
  set_time_limit(120s)
  tab = open_before_hint()
  twitch(tab, 3)
  expect run_unmarked(tab) == ["1", "2", "3", "4", "5", "6", "7", "8", "9"]
  expect tally(tab) == "1 2 2/3 9" and tab.count(css(".hinted")) == 0
}

// Any one step toward later turns. Only the first turn has a twitch, so this repeats what was
// played.
fn go_on(tab: BrowserTab, first_arm: Int, edit rng: random.Rng) {
  if tab.is_visible("Pause") {
    if rng.below(5) == 0 { tab.click("Pause") } else { wait(250ms) }
    return
  }

  button = ["Play", "Glide", "Glide", "Wait", "Forward", "Turn by turn"][rng.below(6)]
  if button is "Glide" | "Wait" and tab.value("Turn shown") == "0" {
    twitch(tab, first_arm)
  } else {
    tab.click(button)
  }
}

fn expect_mark_only_on(tab: BrowserTab, turn: Int, arm: Text) {
  is_due =
    not tab.is_visible("Pause") and tab.value("Turn shown") == "{turn}" and last_turn(tab) == turn
  expect tab.count(css(".hinted")) == (if is_due { 1 } else { 0 })
  if is_due {
    expect marked_id(tab) == arm and is_offered(tab, css("#{arm}"))
  }
}

// The first two hints are in the middle of a wave, and the last is where its glide ends.
test "however a hint's turn is reached, its arm is marked exactly while the star is paused there" {
  set_time_limit(300s)
  (number, first_arm) = each((5, 0), (7, 3), (4, 6))
  var rng = random.new(number)
  tab = open_game(address: "/?reef={number}")
  swim_with(tab, [first_arm])
  tab.click("Hint")
  turn = last_turn(tab) else panic("the timeline has an end")
  arm = marked_id(tab) else panic("this hint marks an arm")
  for _ in 0..8 {
    pick(tab, rng.below(turn))
    while tab.is_visible("Pause") or is_offered(tab, "Forward") {
      expect_mark_only_on(tab, turn, arm)
      go_on(tab, first_arm, edit rng)
    }

    expect_mark_only_on(tab, turn, arm)
    while last_turn(tab) != turn { tab.click("Undo") }

    pick(tab, turn)
    expect marked_id(tab) == arm
  }
}

test "a hint's mark outlasts My best and Undo, but not Restart" {
  set_time_limit(120s)
  tab = open_game(address: "/?reef=7", width: 1280, height: 800)
  swim_with(tab, [3])
  pick(tab, 4)
  swim_with(tab, [4])
  tab.click("Swim again")
  swim_with(tab, [3])
  for button in ["Hint", "My best"] { tab.click(button) }
  expect tally(tab) == "0 2 0/3 0" and last_turn(tab) == 11
  expect is_helped(tab) and tab.count(css(".hinted")) == 0
  tab.click("Undo")
  expect tally(tab) == "1 2 1/3 4" and last_turn(tab) == 4 and marked_id(tab) == "arm-4"
  for button in ["Restart", "Undo"] { tab.click(button) }
  expect tally(tab) == "1 2 1/3 4" and last_turn(tab) == 4
  expect is_helped(tab) and tab.count(css(".hinted")) == 0
}

// What it costs.

test "the page says what a hint costs, and then that the swim is helped" {
  tab = open_game()
  expect tab.is_visible("A hint limits this swim to one pearl.") and not is_offered(tab, "Restart")
  tab.click("Hint")
  expect tab.is_visible("Helped: one pearl, unless you restart.")
  expect tally(tab) == "0 1 0/1 0" and is_offered(tab, "Restart") and not is_offered(tab, "Undo")
  tab.click("Restart")
  expect tab.is_visible("A hint limits this swim to one pearl.") and not is_offered(tab, "Restart")
  tab.click("Undo")
  expect is_helped(tab)
}

test "Restart clears the help, and Undo brings it back with the swim" {
  set_time_limit(120s)
  tab = open_game(address: "/?reef=4")
  tab.click("Hint")
  swim_with(tab, [6])
  glided = tally(tab)
  expect glided.starts_with("1 2 ") and glided.ends_with(" 9")
  tab.click("Restart")
  expect tally(tab) == "0 2 0/2 0" and not is_helped(tab)
  tab.click("Undo")
  expect tally(tab) == glided and is_helped(tab)
}

test "Undo never clears the help, even by going back past the hint and a restart" {
  tab = open_game()
  for button in ["Wait", "Wait", "Restart", css("#arm-3"), "Hint"] { tab.click(button) }
  tab.click("Undo")
  expect tally(tab) == "1 1 0/1 1" and is_helped(tab)
  for turn in [0, 2, 1, 0] {
    tab.click("Undo")
    expect tally(tab) == "0 1 0/1 {turn}" and is_helped(tab)
  }
}

test "Undo carries back the help of another tab's swim only once Hint has been pressed in this one" {
  set_time_limit(120s)
  button = each("Wait", "Hint")
  (tab, other) = (open_game(address: "/?wild=14"), open_game(address: "/?wild=14"))
  for pressed in [button, "Restart"] { tab.click(pressed) }
  other.click("Hint")
  for pressed in ["Reefs", "Wild Reef 14"] { tab.click(pressed) }
  expect is_helped(tab)
  tab.click("Undo")
  expect is_helped(tab) == (button == "Hint")
}

test "a swim is still helped after Undo, a reload and a change of reef" {
  set_time_limit(120s)
  tab = open_game()
  swim_with(tab, [1])
  for button in ["Hint", "Undo"] { tab.click(button) }
  expect tally(tab) == "1 1 0/1 9"
  tab.reload()
  choose_reef(tab, 2)
  expect not is_helped(tab)
  choose_reef(tab, 1)
  swim_with(tab, [2])
  expect tally(tab) == "2 1 1/1 16" and card_pearls(tab) == "1 of 3 pearls"
}

test "a hint at turn 0 outlasts a reload, and a later helped finish leaves the reef's pearls" {
  set_time_limit(120s)
  tab = open_game()
  tab.click("Hint")
  tab.reload()
  expect is_helped(tab) and is_offered(tab, "Restart") and tab.count(css(".hinted")) == 0
  tab.click("Restart")
  swim_with(tab, [2])
  expect card_pearls(tab) == "3 of 3 pearls"

  for button in ["Swim again", "Hint"] { tab.click(button) }
  swim_with(tab, [2])
  expect card_pearls(tab) == "1 of 3 pearls"
  tab.click("Reefs")
  expect tab.name_of(css("#reef-1 .pearls")) == "3 of 3 pearls"
}

const hints_were_used = "Hints were used. Swimming it again alone can earn more pearls."

fn first_reef_pearls(tab: BrowserTab) -> Text {
  tab.click("Reefs")
  shown = tab.name_of(css("#reef-1 .pearls"))
  tab.click("Close")
  shown
}

test "a helped finish earns one pearl and finishes the reef, but is nobody's best" {
  set_time_limit(120s)
  tab = open_game()
  tab.click("Hint")
  swim_with(tab, [2])
  expect tally(tab) == "1 1 1/1 7" and card_pearls(tab) == "1 of 3 pearls"
  expect tab.texts(css(".finish p")) == ["It can't be done in fewer.", hints_were_used]
  tab.click("Reefs")
  expect tab.is_visible("1 of 48 pearls")
  tab.visit("/")
  expect tab.texts(css(".brief h2")) == ["Push Off"]

  choose_reef(tab, 1)
  swim_with(tab, [1, 2])
  expect tally(tab) == "2 1 1/1 16" and card_pearls(tab) == "2 of 3 pearls"
  expect tab.texts(css(".finish p")) == ["It can be done in 1."]
  expect first_reef_pearls(tab) == "2 of 3 pearls"
}

test "a hint after a finish takes nothing from it, but costs the swim that Undo leads back to" {
  set_time_limit(120s)
  tab = open_game()
  swim_with(tab, [1, 2])
  for button in ["Hint", "Undo"] { tab.click(button) }
  expect card_pearls(tab) == "2 of 3 pearls" and not tab.is_visible(hints_were_used)
  expect tab.is_visible("Helped since this finish, which keeps its pearls.")

  for button in ["Undo", "Undo"] { tab.click(button) }
  swim_with(tab, [2])
  expect tally(tab) == "1 1 1/1 7" and is_helped(tab) and card_pearls(tab) == "1 of 3 pearls"
  expect first_reef_pearls(tab) == "2 of 3 pearls"
}
