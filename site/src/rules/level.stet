// A level is a reef with a name, and a score to match.
import ./reef { Reef }
import ./solver { Twitch }

pub data Level { name: Text, tip: Text, reef: Reef, best_plan: List<Twitch> }

// The fewest twitches that finish the reef.
pub fn Level.par(self) -> Int { @best_plan.size }

pub const most_pearls = 3
pub const helped_pearls = 1

// Par earns three pearls, up to two twitches more earns two, and any other finish earns one.
pub fn Level.pearls(self, twitches: Int) -> Int {
  spec over_par = twitches - @best_plan.size
  claim result == if over_par <= 0 { 3 } else if over_par <= 2 { 2 } else { 1 }

  if twitches <= @par() { most_pearls } else if twitches <= @par() + 2 { 2 } else { 1 }
}
