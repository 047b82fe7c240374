import random
import test_tabs { css, wait }
import ./helpers { caption, card_pearls, open_game, run_to_end, tally }

with test_tabs

test "a reef can be finished with the keyboard alone" {
  tab = open_game()
  tab.press("left")
  expect tab.is_focused(css("#arm-11"))
  for key in ["right", "right", "right", "up"] { tab.press(key) }
  run_to_end(tab)
  expect tally(tab) == "1 1 1/1 7"
  tab.press("enter")
  expect tab.texts(css(".brief h2")) == ["Push Off"]
}

test "each key does what the help says" {
  tab = open_game()
  for key in ["t", "h", "up", "down", "down", "z"] { tab.press(key) }
  wait(1s)
  expect tally(tab) == "1 1 0/1 2"
  tab.press("g")
  run_to_end(tab)
  expect tally(tab) == "1 1 1/1 7"
  tab.press("r")
  expect tally(tab) == "0 1 0/1 0"
}

test "the keys leave the game alone while the help is open" {
  tab = open_game()
  tab.click("How to play")
  tab.press("down")
  tab.press("escape")
  tab.press("down")
  expect tally(tab) == "0 1 0/1 1"
}

test "with the focus on Glide, the caption tells of the glide" {
  tab = open_game()
  for key in ["t", "right", "right", "right", "right", "up"] { tab.press(key) }

  // This passes over the last arm, whose twitch would finish the reef.
  for _ in 0..10 { tab.press("tab") }
  expect tab.is_focused("Glide")
  expect caption(tab) == "Left to glide, this wave ends on the perch, with food left."
}

test "a finger that goes from an arm to Wait leaves no arm aimed" {
  tab = open_game()
  for target in ["Turn by turn", css("#arm-3"), "Wait", "Wait"] { tab.tap(target) }
  expect tab.count(css(".aimed")) == 0
  expect caption(tab) == "Left to glide, this wave ends on the perch, with food left."
}

test "whatever keys are pressed, the arm that's shown as aimed is the one with the focus" {
  set_time_limit(120s)
  var rng = random.new(each(1, 2, 3))
  keys = commands.map(command => Text(command.keys)) + ["tab", "shift+tab"]
  tab = open_game()
  tab.press("t")
  for _ in 0..60 {
    tab.press(keys[rng.below(keys.size)])
    if tab.count(css(".dial button:focus")) == 0 {
      expect tab.count(css(".aimed:not(.hinted)")) == 0
    } else {
      expect tab.count(css(".aimed:not(:focus)")) == 0
      expect tab.count(css(".dial button:focus:not(.aimed):not([aria-disabled=true])")) == 0
    }
  }
}

// README.md gives these keys as a first reef, so the two have to change together.
test "right three times and then up finishes First Stroke in par" {
  set_time_limit(120s)
  tab = open_game(width: 1280, height: 800)
  for key in ["right", "right", "right", "up"] { tab.press(key) }
  run_to_end(tab)
  expect tab.texts(css(".brief h2, .finish h2")) == ["First Stroke", "Settled in 1 twitch"]
  expect tally(tab) == "1 1 1/1 7" and card_pearls(tab) == "3 of 3 pearls"
}
