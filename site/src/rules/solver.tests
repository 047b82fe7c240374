import ../atlas { levels }
import ./chart { read_chart }
import ./reef { Morsel }
import ./samples { cove }
import ./wild { wild_level }

test "one push against the coral is enough" {
  reef = read_chart(Crown.at_rest(1), [], "S . P")
  expect solve(reef, Star(reef), 0) is none
  expect solve(reef, Star(reef), 3) == [Twitch { turn: 0, arm: 4 }]
}

test "food that comes by itself takes no twitches" {
  reef = read_chart(Crown.at_rest(1), [:tide(:west)], "O . . . a")
  expect solve(reef, Star(reef), 3)?.size == 0
}

test "a perch behind a wall can't be reached" {
  reef = read_chart(Crown.at_rest(1), [], "S . # P")
  expect solve(reef, Star(reef), 9) is none
}

// Tries every choice on every turn, and remembers nothing.
fn can_settle(reef: Reef, star: Star, twitches: Int, turns: Int) -> Bool {
  if star.has_settled(reef) { return true }
  if turns == 0 { return false }
  for arm in 0..6 {
    if twitches > 0 and can_settle(reef, star.next(reef, arm).after, twitches - 1, turns - 1) {
      return true
    }
  }

  can_settle(reef, star.next(reef, none).after, twitches, turns - 1)
}

const pool = """
   . a . . .
  S . . # . .
   . . . . .
  """

test "the search agrees with trying everything, wherever the perch is" {
  base = read_chart(Crown.at_rest(1), [:tide(:east)], pool.replace("S", "O"))
  reef = Reef { ..base, perch: base.water.keys()[each(0..15)] }
  most = each(1, 2)
  found = solve(reef, Star(reef), most)
  expect (found is not none) == can_settle(reef, Star(reef), most, 20)
  if found is some(plan) {
    expect plan.size <= most and play_plan(reef, plan).any(star => star.has_settled(reef))
  }
}

// The fewest twitches that leave a fed star still on each cell. This tries every arm on every turn,
// and merges two stars only if they're equal, so it owes nothing to the search's Position or
// period.
fn fewest_to_stop(reef: Reef, most_twitches: Int, turns: Int) -> Map<Hex, Int> {
  var fewest = Map<Hex, Int>(), stars = Set.of([Star(reef)])
  for _ in 0..=turns {
    for star in replace(edit stars, Set()) {
      if star.uneaten.is_empty() and star.crown.is_still() {
        fewest[star.at] = min(star.twitches, fewest.get(star.at) else star.twitches)
      }

      stars.add(star.next(reef, none).after)
      if star.twitches == most_twitches { continue }
      for arm in 0..star.crown.arms.size { stars.add(star.next(reef, arm).after) }
    }
  }

  fewest
}

// This is long enough to let the food go round twice before and after each whole wave.
fn turns_for(reef: Reef, twitches: Int) -> Int { 12 + twitches * (reef.crown.arms.size + 14) }

test "trying every move finds no way under a charted reef's par" {
  set_time_limit(300s)
  level = levels[each(0..levels.size)]
  (reef, fewer) = (level.reef, level.par() - 1)
  expect not fewest_to_stop(reef, fewer, turns_for(reef, fewer)).has(reef.perch)
}

test "trying every move agrees with a wild reef's par" {
  set_time_limit(300s)
  level = wild_level(each(-1, 0, 1, 2, 3, 4, 7, 9999))
  fewest = fewest_to_stop(level.reef, 2, turns_for(level.reef, 2))
  expect level.par() == (fewest.get(level.reef.perch) else 3)
}

test "the search finds the fewest twitches for every size of star, whole or not, and any perch" {
  set_time_limit(300s)
  crown = Crown.at_rest(each(1, 2, 3), lost: [5, 2][..each(0, 1, 2)])
  var reef = read_chart(crown, [:tide(:east), :swirl(:northeast)], cove)

  // No chart has a circuit of two, but with one the food's period isn't that of its last morsel.
  reef.food.push(Morsel { circuit: [Hex { q: 0, r: 2 }, Hex { q: 1, r: 2 }] })
  fewest = fewest_to_stop(reef, 2, turns_for(reef, 2))
  expect not fewest.is_empty()
  for perch in reef.water.keys() {
    reef.perch = perch
    found = solve(reef, Star(reef), 2)
    expect found?.size == fewest.get(perch)
    if found is some(plan) {
      expect play_plan(reef, plan)
        .any(star => star.has_settled(reef) and star.twitches == plan.size)
    }
  }
}

// Food that's spread out can be caught in either order, so it matters which morsel is left.
test "the search finds the fewest twitches wherever two morsels are" {
  set_time_limit(300s)
  var reef = read_chart(Crown.at_rest(1), [], pool.replace("S", "O"))
  cells = reef.water.keys()
  first = each(0..cells.size)
  for second in cells[..first] {
    reef.food = [Morsel { circuit: [cells[first]] }, Morsel { circuit: [second] }]
    fewest = fewest_to_stop(reef, 3, 20)
    for perch in cells {
      reef.perch = perch
      expect solve(reef, Star(reef), 3)?.size == fewest.get(perch)
    }
  }
}
