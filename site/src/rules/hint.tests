import ../atlas { levels }

test "hints lead through every reef in par, even if each twitch is left to glide" {
  level = levels[each(0..levels.size)]
  var voyage = Voyage(level.reef)
  voyage.play((level.best_plan[0].arm + 2) % 6)
  for _ in 0..level.par() {
    hint = Hint(level, voyage)
    voyage = hint.voyage
    voyage.play(hint.arm)
    while not voyage.now().crown.is_still() { voyage.play(none) }
  }

  expect voyage.is_won() and voyage.now().twitches == level.par()
}
