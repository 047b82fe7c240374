import ../atlas { levels }
import ./wild { wild_level }

test "hints lead through every reef in par, even if each twitch is left to glide" {
  level = levels[each(0..levels.size)]
  var voyage = Voyage(level.reef)
  voyage.play((level.best_plan[0].arm + 2) % 6)
  for _ in 0..level.par() {
    hint = Hint(level, voyage)
    voyage = hint.voyage
    voyage.play(hint.arm)
    while not voyage.now().crown.is_still() { voyage.play(none) }
  }

  expect voyage.is_won() and voyage.now().twitches == level.par()
}

// The player does just what each hint says, and lets up to `glide` turns go by before asking again.
fn follow_hints(level: Level, take start: Voyage, glide: Int) -> Voyage {
  var voyage = start

  // That's enough to ask on every turn of the last wave, and of a lap of the food after it.
  for _ in 0..level.par() + level.reef.crown.arms.size + level.reef.period() {
    if voyage.is_won() { break }
    hint = Hint(level, voyage)
    voyage = hint.voyage
    voyage.play(hint.arm)
    for _ in 0..glide {
      if voyage.now().can_glide(level.reef) { voyage.play(none) }
    }
  }

  voyage
}

test "after any moves on any reef, doing what the hints say finishes it in par" (
  number: u16,
  is_wild: Bool,
  moves: List<u8?>,
  glide: u8,
) {
  set_time_limit(300s)
  level = if is_wild { wild_level(number) } else { levels[number % levels.size] }
  var voyage = Voyage(level.reef)
  for move in moves {
    voyage.play(move.map(arm => arm % level.reef.crown.arms.size))
  }

  if voyage.is_won() { return }
  end = follow_hints(level, voyage, glide % 24)
  expect end.is_won() and end.now().twitches == level.par()
}
