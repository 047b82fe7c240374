import ../atlas { levels }

// On The Pillar, this finishes in par on turn 13.
fn finished() -> Attempt {
  var attempt = Attempt(levels[3])
  for turn in 0..13 {
    attempt.play(if turn == 0 { 6 } else if turn == 6 { 8 } else { none })
  }

  attempt
}

test "repeating each move just goes forward, to the same finish" {
  var attempt = finished()
  attempt.pick(0)
  expect not attempt.shows_finish() and attempt.swim() == Swim(levels[3].reef)
  for move in finished().voyage.moves { attempt.play(move) }

  expect attempt == finished() and attempt.shows_finish() and attempt.pearls() == 3
}

test "any other move drops the later turns, with their twitches and their finish" {
  (move, twitches) = each((none, 1), (some(7), 2))
  var attempt = finished()
  attempt.pick(6)
  attempt.play(move)
  expect attempt.shown == 7 and attempt.voyage.now().turn == 7
  expect attempt.voyage.now().twitches == twitches and attempt.pearls() == 0
}

test "a twitch that the rules refuse repeats a wait" {
  var attempt = finished()
  attempt.pick(1)
  attempt.play(6)
  expect attempt.shown == 2 and attempt.voyage == finished().voyage
}
