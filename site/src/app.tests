import test_tabs { wait }
import ./helpers { open_game, tally, twitch }

with test_tabs

test "the tally counts twitches, food and turns" {
  tab = open_game()
  expect tally(tab) == "0 1 0/1 0"

  // A wave takes seven turns to go round twelve arms, and the last of them takes two to rest.
  twitch(tab, 3)
  wait(5s)
  expect tally(tab) == "1 1 0/1 9"
  twitch(tab, 2)
  wait(5s)
  expect tally(tab) == "2 1 1/1 16"
}
