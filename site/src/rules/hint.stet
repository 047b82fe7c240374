// A hint gives away one more twitch of the best route than the player has found.
import ./level { Level }
import ./voyage { Voyage }

// `voyage` has followed the best route up to the turn on which `arm` should be twitched.
pub data Hint { voyage: Voyage, arm: Int }

pub fn Hint.new(level: Level, so_far: Voyage) -> Hint {
  require level.best_plan.size > 0
  claim identical(result.voyage.reef, level.reef)

  plan = level.best_plan
  var found = 0
  while found < plan.size - 1 and so_far.twitched.get(found) == plan[found].arm { found += 1 }

  var voyage = Voyage(level.reef)
  for turn in 0..plan[found].turn {
    voyage.play(plan.first_where(twitch => twitch.turn == turn)?.arm)
  }

  Hint { voyage, arm: plan[found].arm }
}
