// A hint gives away one more twitch of the best route than the player has found.
import ./level { Level }
import ./solver { solve }
import ./voyage { Voyage }

// `voyage` has followed the best route up to the turn on which `arm` should be twitched. There's
// no arm if the player needs only to wait.
pub data Hint { voyage: Voyage, arm: Int? }

pub fn Hint.new(level: Level, so_far: Voyage) -> Hint {
  require level.best_plan.size > 0
  proved require identical(so_far.reef, level.reef)
  claim identical(result.voyage.reef, level.reef)

  if needs_only_waiting(level, so_far) { return Hint { voyage: so_far, arm: none } }

  (plan, twitched) = (level.best_plan, so_far.twitched())
  var found = 0
  while found < plan.size - 1 and twitched.get(found) == plan[found].arm { found += 1 }

  var voyage = Voyage(level.reef)
  for turn in 0..plan[found].turn {
    voyage.play(plan.first_where(twitch => twitch.turn == turn)?.arm)
  }

  Hint { voyage, arm: plan[found].arm }
}

// Whether the star will settle in par by itself, as its wave runs on or its food drifts by.
fn needs_only_waiting(level: Level, voyage: Voyage) -> Bool {
  not voyage.is_won()
    and voyage.now().twitches == level.par()
    and solve(level.reef, voyage.now(), 0) is not none
}
