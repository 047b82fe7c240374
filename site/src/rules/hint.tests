import ../atlas { levels }
import ./samples { par_moves, played, waits }
import ./solver { solve }
import ./star { Star }
import ./wild { wild_level }

// The player asks up to `hints` times, and does just what each one says. They then let turns go by
// while `glides_on`, which is given the star and how many have gone by.
fn follow_hints(
  level: Level,
  take start: Voyage,
  hints: Int,
  glides_on: fn(Star, Int) -> Bool,
) -> Voyage {
  var voyage = start
  for _ in 0..hints {
    if voyage.is_won() { break }
    hint = Hint(level, voyage)
    voyage = hint.voyage
    voyage.play(hint.arm)
    first = voyage.now().turn
    while glides_on(voyage.now(), voyage.now().turn - first) { voyage.play(none) }
  }

  voyage
}

test "hints lead through every reef in par, even if each twitch is left to glide" {
  level = levels[each(0..levels.size)]
  start = played(level, [(level.best_plan[0].arm + 2) % 6]).voyage
  end = follow_hints(level, start, level.par(), (star, _) => not star.crown.is_still())
  expect end.is_won() and end.now().twitches == level.par()
}

// Generated moves, for the arms that this level's star has.
fn on_arms(level: Level, moves: [u8?]) -> List<Int?> {
  moves.map(move => move.map(arm => arm % level.reef.crown.arms.size))
}

test "after any moves on any reef, doing what the hints say finishes it in par" (
  number: u16,
  is_wild: Bool,
  moves: List<u8?>,
  glide: u8,
) {
  set_time_limit(300s)
  level = if is_wild { wild_level(number) } else { levels[number % levels.size] }
  start = played(level, on_arms(level, moves)).voyage
  if start.is_won() { return }

  // That's enough to ask on every turn of the last wave, and of a lap of the food after it.
  hints = level.par() + level.reef.crown.arms.size + level.reef.period()
  end = follow_hints(
    level,
    start,
    hints,
    (star, turns) => turns < glide % 24 and star.can_glide(level.reef),
  )
  expect end.is_won() and end.now().twitches == level.par()
}

// A hint goes back to the latest turn from which par can be reached, and waits until a twitch keeps
// par. This works that out with the solver alone, and gives both turns and every arm that would do.
fn plain_hint(level: Level, so_far: Voyage) -> (Int, Int, List<Int>) {
  kept = so_far.turns.find_last_where(turn => keeps_par(level, turn.after)) else panic("no par")
  var star = so_far.turns[kept].after
  if star.twitches == level.par() { return (kept, kept, []) }
  loop {
    arms = List.filled_by(star.crown.arms.size, arm => arm).filter(arm => {
      star.crown.can_twitch(arm) and keeps_par(level, star.next(level.reef, arm).after)
    })

    if not arms.is_empty() { return (kept, star.turn, arms) }
    star = star.next(level.reef, none).after
  }
}

fn keeps_par(level: Level, star: Star) -> Bool {
  star.twitches <= level.par() and solve(level.reef, star, level.par() - star.twitches) is not none
}

// Random moves seldom keep par, so the swim begins with some turns of a route that does.
test "a hint goes back and waits no further than par needs" (
  number: u16,
  is_wild: Bool,
  good_turns: u8,
  idle_turns: u8,
  moves: List<u8?>,
) {
  set_time_limit(300s)

  // The solver is too slow for many swims on the last reef, which has a test of its own.
  level = if is_wild { wild_level(number) } else { levels[number % (levels.size - 1)] }
  expect_plain_hint(
    level,
    par_moves(level, good_turns % 24) + waits(idle_turns % 12) + on_arms(level, moves),
  )
}

fn expect_plain_hint(level: Level, moves: [Int?]) {
  voyage = played(level, moves).voyage
  hint = Hint(level, voyage)
  (kept, turn, arms) = plain_hint(level, voyage)
  expect (hint.kept, hint.voyage.now().turn, hint.arm) == (kept, turn, arms.first())
}

test "on the largest reef, a hint goes back and waits no further than par needs" {
  set_time_limit(300s)
  (level, turns) = (levels[levels.size - 1], each(0, 4, 7, 12, 25))
  expect_plain_hint(level, par_moves(level, turns) + waits(max(turns - 4, 0)))
}
