// Searches for a way to finish a reef with the fewest twitches.
import ./crown { Crown }
import ./hex { Hex }
import ./reef { Reef }
import ./swim { Swim }

// `turn` is how many turns have been played when the arm is twitched.
pub data Twitch { turn: Int, arm: Int }

data Lead { swim: Swim, plan: List<Twitch> }

// Two swims that agree on all of this have the same future.
data Position { at: Hex, crown: Crown, uneaten: List<Int>, phase: Int }

type Search { seen: Set<Position> = Set(), leads: List<Lead> = [] }

// Waiting is free, so this tries every wait before it spends one more twitch.
pub fn solve(reef: Reef, swim: Swim, most_twitches: Int) -> List<Twitch>? {
  var search = Search {}
  if search.coast(reef, swim, []) { return [] }

  for _ in 0..most_twitches {
    for lead in replace(edit search.leads, []) {
      for arm in 0..lead.swim.crown.arms.size {
        if not lead.swim.crown.can_twitch(arm) { continue }
        plan = lead.plan + [Twitch { turn: lead.swim.turn, arm }]
        if search.coast(reef, lead.swim.next(reef, arm).after, plan) { return plan }
      }
    }
  }

  none
}

// Waits until nothing new happens, and keeps each turn as a lead. Returns true if the star settles.
fn Search.coast(edit self, reef: Reef, take start: Swim, plan: [Twitch]) -> Bool {
  period = reef.period()
  var swim = start
  while not swim.has_settled(reef) {
    position = Position {
      at: swim.at,
      crown: copy swim.crown,
      uneaten: copy swim.uneaten,
      phase: swim.turn % period,
    }

    if not @seen.add(position) { return false }
    @leads.push(Lead { swim, plan })
    swim = swim.next(reef, none).after
  }

  true
}

// Plays a plan from the start of a reef, and gives the swim before each turn and after the last.
pub fn play_plan(reef: Reef, plan: [Twitch]) -> List<Swim> {
  // By this turn, the last wave has died out and the food has been round once more.
  last_turn = (plan.last()?.turn else 0) + 1 + reef.crown.arms.size + reef.period()
  var swim = Swim(reef), swims: List<Swim> = [swim]
  while swim.turn < last_turn and not swim.has_settled(reef) {
    twitched = plan.first_where(twitch => twitch.turn == swim.turn)?.arm
    swim = swim.next(reef, twitched).after
    swims.push(swim)
  }

  swims
}
