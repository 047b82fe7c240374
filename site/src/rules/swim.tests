import ../atlas { levels }
import ./samples { play_on, played, waits }

// On The Pillar, this finishes in par on turn 13.
fn finished() -> Swim { played(levels[3], [6] + waits(5) + [8] + waits(6)) }

test "repeating each move just goes forward, to the same finish" {
  var swim = finished()
  swim.pick(0)
  expect not swim.shows_finish() and swim.star() == Star(levels[3].reef)
  play_on(edit swim, finished().voyage.moves)
  expect swim == finished() and swim.shows_finish() and swim.pearls() == 3
}

test "any other move drops the later turns, with their twitches and their finish" {
  (move, twitches) = each((none, 1), (some(7), 2))
  var swim = finished()
  swim.pick(6)
  swim.play(move)
  expect swim.shown == 7 and swim.voyage.now().turn == 7
  expect swim.voyage.now().twitches == twitches and swim.pearls() == 0
}

test "a twitch that the rules refuse repeats a wait" {
  var swim = finished()
  swim.pick(1)
  swim.play(6)
  expect swim.shown == 2 and swim.voyage == finished().voyage
}
