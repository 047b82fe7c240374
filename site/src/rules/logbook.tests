import ../atlas { levels }
import ./samples { played, waits }

test "any unfinished swim comes back from its saved text" (
  number: u8,
  with_hint: Bool,
  moves: List<u8?>,
  picked: u8,
) {
  level = levels[number % levels.size]
  var left = Swim(level)
  if with_hint { _ = left.follow_hint() }
  for move in moves { left.play(move.map(arm => arm % 20)) }
  left.pick(picked % left.voyage.turns.size)

  if left.voyage.is_won() or (moves.is_empty() and not with_hint) {
    expect Logbook.of(left) is none
  } else {
    logbook = Logbook.of(left) else panic("the swim wasn't kept")
    expect json.try_decode<Logbook>(json.encode(logbook))?.replay(level) == left
  }
}

// On the first reef, arm 2 finishes on turn 7.
test "moves that the rules couldn't have played, or that finish, don't come back" {
  expect Logbook { moves: [2] + waits(5), is_helped: false }.replay(levels[0]) is not none

  impossible: List<List<Int?>> = [
    [12],
    [-1],
    [Int.max_value()],
    [2, 2],
    [2, 3],
    [2] + waits(6),
    [2] + waits(7),
  ]

  for moves in impossible {
    expect Logbook { moves, is_helped: false }.replay(levels[0]) is none
  }
}

test "a swim of 10,000 turns is kept, and a longer one isn't" {
  var swim = played(levels[0], waits(10_000))
  expect Logbook.of(swim)?.replay(levels[0]) == swim
  swim.play(none)
  expect Logbook.of(swim) is none
  expect Logbook { moves: swim.voyage.moves, is_helped: false }.replay(levels[0]) is none
}

test "the 10,000 turns count the whole timeline, whichever turn is shown" {
  var swim = played(levels[0], waits(10_001))
  swim.pick(3)
  expect Logbook.of(swim) is none
  swim.play(0)
  expect Logbook.of(swim)?.moves == [none, none, none, 0]
}

test "a swim comes back on the turn that was shown, or on its last if none was written down" {
  (field, turn) = each(
    ("", some(2)),
    (`,"shown":0`, some(0)),
    (`,"shown":2`, some(2)),
    (`,"shown":3`, none),
    (`,"shown":-1`, none),
  )

  text = `{"moves":[3,null],"is_helped":false` + field + "}"
  expect json.try_decode<Logbook>(text)?.replay(levels[0])?.shown == turn
}
