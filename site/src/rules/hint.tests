import ../atlas { levels }
import ./solver { solve }
import ./swim { Swim }
import ./wild { wild_level }

test "hints lead through every reef in par, even if each twitch is left to glide" {
  level = levels[each(0..levels.size)]
  var voyage = Voyage(level.reef)
  voyage.play((level.best_plan[0].arm + 2) % 6)
  for _ in 0..level.par() {
    hint = Hint(level, voyage)
    voyage = hint.voyage
    voyage.play(hint.arm)
    while not voyage.now().crown.is_still() { voyage.play(none) }
  }

  expect voyage.is_won() and voyage.now().twitches == level.par()
}

// The player does just what each hint says, and lets up to `glide` turns go by before asking again.
fn follow_hints(level: Level, take start: Voyage, glide: Int) -> Voyage {
  var voyage = start

  // That's enough to ask on every turn of the last wave, and of a lap of the food after it.
  for _ in 0..level.par() + level.reef.crown.arms.size + level.reef.period() {
    if voyage.is_won() { break }
    hint = Hint(level, voyage)
    voyage = hint.voyage
    voyage.play(hint.arm)
    for _ in 0..glide {
      if voyage.now().can_glide(level.reef) { voyage.play(none) }
    }
  }

  voyage
}

test "after any moves on any reef, doing what the hints say finishes it in par" (
  number: u16,
  is_wild: Bool,
  moves: List<u8?>,
  glide: u8,
) {
  set_time_limit(300s)
  level = if is_wild { wild_level(number) } else { levels[number % levels.size] }
  var voyage = Voyage(level.reef)
  for move in moves {
    voyage.play(move.map(arm => arm % level.reef.crown.arms.size))
  }

  if voyage.is_won() { return }
  end = follow_hints(level, voyage, glide % 24)
  expect end.is_won() and end.now().twitches == level.par()
}

// The hint in the ticket's words, worked out with the solver alone: the turn that it goes back to,
// the turn that it waits until, and the arms that keep par there.
fn plain_hint(level: Level, so_far: Voyage) -> (Int, Int, List<Int>) {
  kept = so_far.turns.find_last_where(turn => keeps_par(level, turn.after)) else panic("no par")
  var swim = so_far.turns[kept].after
  if swim.twitches == level.par() { return (kept, kept, []) }
  loop {
    arms = List.filled_by(swim.crown.arms.size, arm => arm).filter(arm => {
      swim.crown.can_twitch(arm) and keeps_par(level, swim.next(level.reef, arm).after)
    })

    if not arms.is_empty() { return (kept, swim.turn, arms) }
    swim = swim.next(level.reef, none).after
  }
}

fn keeps_par(level: Level, swim: Swim) -> Bool {
  swim.twitches <= level.par() and solve(level.reef, swim, level.par() - swim.twitches) is not none
}

// Random moves seldom keep par, so the swim begins with some turns of a route that does.
test "a hint goes back and waits no further than par needs" (
  number: u16,
  is_wild: Bool,
  good_turns: u8,
  waits: u8,
  moves: List<u8?>,
) {
  set_time_limit(300s)

  // The solver is too slow for many swims on the last reef, which has a test of its own.
  level = if is_wild { wild_level(number) } else { levels[number % (levels.size - 1)] }
  var voyage = Voyage(level.reef)
  for turn in 0..good_turns % 24 {
    voyage.play(level.best_plan.first_where(twitch => twitch.turn == turn)?.arm)
  }

  for _ in 0..waits % 12 { voyage.play(none) }
  for move in moves {
    voyage.play(move.map(arm => arm % level.reef.crown.arms.size))
  }

  expect_plain_hint(level, voyage)
}

fn expect_plain_hint(level: Level, voyage: Voyage) {
  hint = Hint(level, voyage)
  (kept, turn, arms) = plain_hint(level, voyage)
  expect (hint.kept, hint.voyage.now().turn, hint.arm) == (kept, turn, arms.first())
}

test "on the largest reef, a hint goes back and waits no further than par needs" {
  set_time_limit(300s)
  (level, turns) = (levels[levels.size - 1], each(0, 4, 7, 12, 25))
  var voyage = Voyage(level.reef)
  for turn in 0..turns {
    voyage.play(level.best_plan.first_where(twitch => twitch.turn == turn)?.arm)
  }

  for _ in 0..turns - 4 { voyage.play(none) }
  expect_plain_hint(level, voyage)
}
