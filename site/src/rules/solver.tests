import ./chart { read_chart }

test "one push against the coral is enough" {
  reef = read_chart(Crown.at_rest(1), [], "S . P")
  expect solve(reef, Swim(reef), 0) is none
  expect solve(reef, Swim(reef), 3) == [Twitch { turn: 0, arm: 4 }]
}

test "food that comes by itself takes no twitches" {
  reef = read_chart(Crown.at_rest(1), [:tide(:west)], "O . . . a")
  expect solve(reef, Swim(reef), 3)?.size == 0
}

test "a perch behind a wall can't be reached" {
  reef = read_chart(Crown.at_rest(1), [], "S . # P")
  expect solve(reef, Swim(reef), 9) is none
}

// Tries every choice on every turn, and remembers nothing.
fn can_settle(reef: Reef, swim: Swim, twitches: Int, turns: Int) -> Bool {
  if swim.has_settled(reef) { return true }
  if turns == 0 { return false }
  for arm in 0..6 {
    if twitches > 0 and can_settle(reef, swim.next(reef, arm).after, twitches - 1, turns - 1) {
      return true
    }
  }

  can_settle(reef, swim.next(reef, none).after, twitches, turns - 1)
}

const pool = """
   . a . . .
  S . . # . .
   . . . . .
  """

test "the search agrees with trying everything, wherever the perch is" {
  base = read_chart(Crown.at_rest(1), [:tide(:east)], pool.replace("S", "O"))
  reef = Reef { ..base, perch: base.water.keys()[each(0..15)] }
  most = each(1, 2)
  found = solve(reef, Swim(reef), most)
  expect (found is not none) == can_settle(reef, Swim(reef), most, 20)
  if found is some(plan) {
    expect plan.size <= most and replay(reef, plan).any(swim => swim.has_settled(reef))
  }
}
