import ../atlas { levels }
import ./samples { play_on, played, waits }

// On The Pillar, this finishes in par on turn 13.
fn finished() -> Attempt { played(levels[3], [6] + waits(5) + [8] + waits(6)) }

test "repeating each move just goes forward, to the same finish" {
  var attempt = finished()
  attempt.pick(0)
  expect not attempt.shows_finish() and attempt.star() == Star(levels[3].reef)
  play_on(edit attempt, finished().voyage.moves)
  expect attempt == finished() and attempt.shows_finish() and attempt.pearls() == 3
}

test "any other move drops the later turns, with their twitches and their finish" {
  (move, twitches) = each((none, 1), (some(7), 2))
  var attempt = finished()
  attempt.pick(6)
  attempt.play(move)
  expect attempt.shown == 7 and attempt.voyage.now().turn == 7
  expect attempt.voyage.now().twitches == twitches and attempt.pearls() == 0
}

test "a twitch that the rules refuse repeats a wait" {
  var attempt = finished()
  attempt.pick(1)
  attempt.play(6)
  expect attempt.shown == 2 and attempt.voyage == finished().voyage
}
