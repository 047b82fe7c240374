import ../atlas { levels }
import ./chart { read_chart }
import ./samples { cove }
import ./solver { solve }

fn settles(reef: Reef, take start: Star, moves: [Int?]) -> Bool {
  var star = start
  for move in moves { star = star.next(reef, move).after }

  star.has_settled(reef)
}

test "on every charted reef, a pilot finds par and nothing less" {
  set_time_limit(120s)
  level = levels[each(0..levels.size)]
  (reef, start) = (level.reef, Star(level.reef))
  var pilot = Pilot(reef)
  expect pilot.route(start, level.par() - 1) is none
  moves = pilot.route(start, level.par()) else panic("par wasn't found")
  expect settles(reef, start, moves) and moves.count(move => move is not none) == level.par()
  expect pilot.route(start, level.par()) == moves
}

test "a pilot agrees with the solver, for any star and perch and after each turn of a swim" (
  size: u8,
  lost: u8,
  perch: u8,
  moves: List<u8?>,
) {
  set_time_limit(120s)
  crown = Crown.at_rest(1 + size % 3, lost: [5, 2][..lost % 3])
  var reef = read_chart(crown, [:tide(:east), :swirl(:northeast)], cove)
  reef.perch = reef.water.keys()[perch % reef.water.size]
  var pilot = Pilot(reef), star = Star(reef)
  for move in moves[..min(moves.size, 5)] + [none] {
    star = star.next(reef, move.map(arm => arm % crown.arms.size)).after
    for twitches in 0..=2 {
      found = pilot.route(star, twitches)
      expect (found is none) == (solve(reef, star, twitches) is none)
      if found is some(route) {
        expect settles(reef, star, route) and route.count(step => step is not none) <= twitches
      }
    }
  }
}
