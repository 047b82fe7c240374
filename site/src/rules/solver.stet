// Searches for a way to finish a reef with the fewest twitches.
import ./crown { Crown }
import ./hex { Hex }
import ./reef { Reef }
import ./star { Star }

// `turn` is how many turns have been played when the arm is twitched.
pub data Twitch { turn: Int, arm: Int }

data Lead { star: Star, plan: List<Twitch> }

// Two stars that agree on all of this have the same future.
data Position { at: Hex, crown: Crown, uneaten: List<Int>, phase: Int }

type Search { seen: Set<Position> = Set(), leads: List<Lead> = [] }

// Waiting is free, so this tries every wait before it spends one more twitch.
pub fn solve(reef: Reef, star: Star, most_twitches: Int) -> List<Twitch>? {
  var search = Search {}
  if search.coast(reef, star, []) { return [] }

  for _ in 0..most_twitches {
    for lead in replace(edit search.leads, []) {
      for arm in 0..lead.star.crown.arms.size {
        if not lead.star.crown.can_twitch(arm) { continue }
        plan = lead.plan + [Twitch { turn: lead.star.turn, arm }]
        if search.coast(reef, lead.star.next(reef, arm).after, plan) { return plan }
      }
    }
  }

  none
}

// Waits until nothing new happens, and keeps each turn as a lead. Returns true if the star settles.
fn Search.coast(edit self, reef: Reef, take start: Star, plan: [Twitch]) -> Bool {
  period = reef.period()
  var star = start
  while not star.has_settled(reef) {
    position = Position {
      at: star.at,
      crown: copy star.crown,
      uneaten: copy star.uneaten,
      phase: star.turn % period,
    }

    if not @seen.add(position) { return false }
    @leads.push(Lead { star, plan })
    star = star.next(reef, none).after
  }

  true
}

// Plays a plan from the start of a reef, and gives the star before each turn and after the last.
pub fn play_plan(reef: Reef, plan: [Twitch]) -> List<Star> {
  // By this turn, the last wave has died out and the food has been round once more.
  last_turn = (plan.last()?.turn else 0) + 1 + reef.crown.arms.size + reef.period()
  var star = Star(reef), stars: List<Star> = [star]
  while star.turn < last_turn and not star.has_settled(reef) {
    twitched = plan.first_where(twitch => twitch.turn == star.turn)?.arm
    star = star.next(reef, twitched).after
    stars.push(star)
  }

  stars
}
