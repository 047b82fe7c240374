import test_tabs { css, wait }
import ./helpers {
  caption, charted, dial, is_star_at, open_game, pick, run_to_end, swim_with, tally, twitch,
}
import ./rules/forecast { Forecast }
import ./rules/glide { glide_turns }
import ./rules/hex { Hex }
import ./rules/star { Star }

with test_tabs

test "the tally counts twitches, food and turns" {
  set_time_limit(120s)
  tab = open_game()
  expect tally(tab) == "0 1 0/1 0"

  // A wave takes seven turns to go round twelve arms, and the last of them takes two to rest.
  swim_with(tab, [3])
  expect tally(tab) == "1 1 0/1 9"
  swim_with(tab, [2])
  expect tally(tab) == "2 1 1/1 16"
}

// The other tests let a glide or Play take as long as it does.
test "nine turns take about four seconds, in a glide or in Play" {
  set_time_limit(120s)
  tab = open_game()
  for button in [css("#arm-3"), "Play"] {
    pick(tab, 0)
    tab.click(button)
    wait(3s)
    expect tab.is_visible("Pause")
    wait(1500ms)
    expect not tab.is_visible("Pause") and tally(tab) == "1 1 0/1 9"
  }
}

test "turn by turn, the dial and the picture follow the wave" {
  set_time_limit(120s)
  tab = open_game()
  tab.click("Turn by turn")
  twitch(tab, 3)
  for (arms, push, q, r) in [
    ("rrnsnrrrrrrr", "push 1", 1, 3),
    ("rnstsnrrrrrr", "push 2", 2, 4),
    ("nstrtsnrrrrr", "push 1", 3, 4),
    ("strrrtsnrrrn", "canceled", 3, 4),
    ("trrrrrtsnrns", "push 1", 2, 4),
  ] {
    wait(1s)
    expect dial(tab) == arms and tab.texts(css(".pushes text")) == [push]
    expect is_star_at(tab, Hex { q, r })
    tab.click("Wait")
  }

  // Arms that point west and northwest have just stroked.
  expect tab.attribute(css(".pushes path"), "transform") == "rotate(-150)"
  tab.click("Glide")
  run_to_end(tab)
  expect dial(tab) == "rrrrrrrrrrrr" and tally(tab) == "1 1 0/1 9"
}

test "an arm that isn't ready takes no twitch and no turn, but another does" {
  tab = open_game()
  tab.click("Turn by turn")
  for arm in [3, 3, 4] { twitch(tab, arm) }
  expect tally(tab) == "1 1 0/1 1"
  for arm in [9, 3] { twitch(tab, arm) }
  expect tally(tab) == "2 1 0/1 2"
}

test "a glide ignores stray clicks until it's paused" {
  tab = open_game()
  twitch(tab, 3)
  twitch(tab, 9)
  tab.click("Pause")
  wait(2s)
  expect tally(tab) == "1 1 0/1 1"
  twitch(tab, 9)
  expect tally(tab) == "2 1 0/1 2"
}

test "Undo takes back a twitch, even in the middle of its glide" {
  tab = open_game()
  tab.click("Wait")
  twitch(tab, 3)
  wait(1500ms)
  tab.click("Undo")
  wait(1s)
  expect tally(tab) == "0 1 0/1 1" and is_star_at(tab, Hex { q: 0, r: 3 })
}

test "a restart can be undone" {
  tab = open_game()
  tab.click("Wait")
  twitch(tab, 3)
  tab.click("Restart")
  wait(1s)
  expect tally(tab) == "0 1 0/1 0"
  tab.click("Undo")
  expect tally(tab) == "1 1 0/1 2"
}

test "the caption describes the twitch that's being aimed" {
  tab = open_game()
  expect caption(tab) == "Catch the green food, then come to rest on the white perch."
  tab.hover(css("#arm-2"))
  expect caption(tab) == "This twitch catches 1 morsel and settles on the perch!"
}

// These have six arms, twelve with two lost, and eighteen. Each second twitch is in mid-wave.
test "the page plays each turn of the glide that it forecast, and no more" {
  set_time_limit(120s)
  (number, first, second) = each((5, 0, 3), (11, 2, 6), (15, 4, 12))
  reef = charted(number).reef
  start = Star(reef).next(reef, first).after
  ahead = Forecast(reef, start, second)

  tab = open_game(address: "/?reef={number}")
  twitch(tab, first)
  tab.click("Pause")
  wait(1s)
  tab.hover(css("#arm-{second}"))
  expect caption(tab).starts_with("This twitch")
  expect caption(tab).contains("bumps coral") == not ahead.corals.is_empty()
  expect caption(tab).contains("catches {ahead.meals.size} morsel") == not ahead.meals.is_empty()

  twitch(tab, second)
  var seen = Set<Text>()
  for _ in 0..28 {
    seen.add(tally(tab))
    wait(250ms)
  }

  (par, food) = (charted(number).par(), reef.food.size)
  expect seen.keys() == glide_turns(reef, start, second)
    .map(turn => "2 {par} {food - turn.after.uneaten.size}/{food} {turn.after.turn}")
  expect is_star_at(tab, ahead.end.at, reef: number) and tab.is_visible("Glide")
}

test "the sound stays muted after a reload" {
  tab = open_game()
  tab.click("Mute")
  tab.reload()
  tab.click("Unmute")
  expect tab.is_visible("Mute")
}

test "the whole game fits a phone, either way up" {
  (width, height) = each((375, 720), (800, 390))
  tab = open_game()
  tab.resize(width, height)
  expect not tab.overflows_horizontally(css("html"))
  expect tab.bounding_box(css(".game")).height == F64(height)
  tab.click("Hint")
  expect tab.bounding_box(css(".game")).height == F64(height)
}

test "clicking and typing at random breaks nothing" {
  set_time_limit(120s)
  open_game(address: "/?reef=11").run_random_steps(60)
}

test "switching to turn by turn stops a glide" {
  tab = open_game()
  twitch(tab, 3)
  tab.click("Turn by turn")
  wait(2s)
  expect tally(tab) == "1 1 0/1 1"
}

test "the help tells of what a hint costs, of kept swims, of the timeline and of links" {
  tab = open_game()
  tab.click("How to play")
  expect tab.has_text(css(".help"), "the swim is helped and earns one pearl")
  expect tab.has_text(css(".help"), "your swim will be waiting, paused")
  expect tab.has_text(css(".help"), "The timeline has every turn of your swim")
  expect tab.has_text(css(".help"), "My best puts the swim behind your best score")
  expect tab.has_text(css(".help"), "Opening the link replaces the swim on that reef")
}
