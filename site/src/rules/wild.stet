// Grows a reef from a number. A star swims at random, and then food is scattered along its route
// and the perch is put where it stopped, so there's always a way to finish.
import random { Rng }
import ./chart { Current }
import ./crown { Crown }
import ./hex { Direction, Hex }
import ./level { Level }
import ./reef { Morsel, Reef }
import ./solver { Twitch, play_plan, solve }
import ./star { Star }

const route_twitches = 3
const morsels = 3
const name_prefix = "Wild Reef "

pub fn wild_name(number: Int) -> Text { "{name_prefix}{number}" }

pub fn is_wild_name(name: Str) -> Bool { name.starts_with(name_prefix) }

// No reef's number is written as "07" or "+7".
pub fn wild_number(name: Str) -> Int? {
  claim every number: Int { (result == number) == (name == "Wild Reef {number}") }

  number = try name.strip_prefix(name_prefix)?.to_int()
  if name == wild_name(number) { number } else { none }
}

pub fn wild_level(number: Int) -> Level {
  var rng = random.new(number)
  loop {
    (reef, route) = try_reef(edit rng) else continue
    best_plan = solve(reef, Star(reef), route.size - 1) else route
    if best_plan.size < 2 { continue }
    tip = "No one has charted this one, but it can be done. Share the page's address to let a friend try it."
    return Level { name: wild_name(number), tip, reef, best_plan }
  }
}

fn try_reef(edit rng: Rng) -> (Reef, List<Twitch>)? {
  var reef = try empty_lagoon(edit rng)
  (route, stops) = wander(reef, edit rng)
  reef.perch = try stops.last()
  if reef.perch.distance(reef.start) < 4 { return none }

  for _ in 0..40 {
    morsel = any_current(edit rng).morsel(try rng.choice(stops))
    if reef.food.size < morsels and has_room(reef, morsel) { reef.food.push(morsel) }
  }

  end = try play_plan(reef, route).last()
  if reef.food.size == morsels and end.has_settled(reef) { (reef, route) } else { none }
}

fn empty_lagoon(edit rng: Rng) -> Reef? {
  var water = Set<Hex>()
  for r in -4..=4 {
    for q in -5..=5 {
      cell = Hex { q, r }
      if Hex {}.distance(cell) <= 5 and rng.chance(0.92) { water.add(cell) }
    }
  }

  start = try rng.choice(water.keys())
  lost: List<Int> = if rng.chance(0.4) { [rng.below(12)] } else { [] }
  Reef { water, food: [], start, perch: start, crown: Crown.at_rest(2, lost: lost) }
}

// Gives the twitches, and where the star was after each turn.
fn wander(reef: Reef, edit rng: Rng) -> (List<Twitch>, List<Hex>) {
  var star = Star(reef), route = List<Twitch>(), stops = List<Hex>()
  while route.size < route_twitches or not star.crown.is_at_rest() {
    arm = rng.below(star.crown.arms.size)
    is_twitch = star.crown.is_at_rest() and star.crown.can_twitch(arm)
    if is_twitch { route.push(Twitch { turn: star.turn, arm }) }
    star = star.next(reef, if is_twitch { arm } else { none }).after
    stops.push(star.at)
  }

  (route, stops)
}

fn any_current(edit rng: Rng) -> Current {
  direction = Direction.all[rng.below(6)]
  match rng.below(4) {
    0 => :swirl(direction)
    1 => :tide(direction)
    else => :eddy(direction)
  }
}

fn has_room(reef: Reef, morsel: Morsel) -> Bool {
  morsel.circuit.all(cell => {
    is_taken = cell == reef.perch or reef.food.any(other => other.circuit.has(cell))
    reef.water.has(cell) and cell.distance(reef.start) > 1 and not is_taken
  })
}
