// What each reef has earned, by the reef's name.
import json { Json }
import ./level { Level, helped_pearls }
import ./swim { Swim }

// Only this file can write a score, and it takes one only from a swim that has finished.
// `fewest` has the twitches of each best finish that was made alone, and `helped` has the reefs
// that have been finished with hints.
pub type Records {
  pub readonly fewest: Map<Text, Int> = Map(),
  pub readonly helped: Set<Text> = Set(),
}

pub Records is Json { omits_defaults = true }

pub fn Records.new() -> Records {
  claim result.fewest.size == 0 and result.helped.size == 0

  Records {}
}

// No swim can beat par, so a saved score that does wasn't earned.
pub fn Records.best(self, level: Level) -> Int? {
  claim every score: Int {
    (result == score) == (@fewest.get(level.name) == score and score >= level.best_plan.size)
  }

  score = try @fewest.get(level.name)
  if score >= level.par() { score } else { none }
}

pub fn Records.pearls(self, level: Level) -> Int {
  if @best(level) is some(twitches) { return level.pearls(twitches) }
  if @helped.has(level.name) { helped_pearls } else { 0 }
}

pub fn Records.add_finish(edit self, swim: Swim) {
  spec level = swim.level
  spec score = swim.voyage.moves.count(move => move is not none)
  spec has_settled = swim.voyage.now().has_settled(level.reef)
  claim if not has_settled { identical(self, old self) }

  // Only a finish that was made alone can be a best.
  claim if swim.has_finished_alone and score >= level.par() {
    @fewest.get(level.name) == min(score, old @best(level) else score)
  } else {
    @best(level) == old @best(level)
  }

  // The reef has the most pearls that any finish there has earned.
  claim if score >= level.par() { @pearls(level) == max(old @pearls(level), swim.pearls()) }

  // No other reef gains a score or loses one.
  claim every other: Text {
    other == level.name
      or (@fewest.get(other) == (old @fewest).get(other)
        and @helped.has(other) == (old @helped).has(other))
  }

  // No finish can lose a record, make one worse or cost a pearl, and hints never earn a second.
  claim if old @best(level) is some(record) { @best(level) is some(now) and now <= record }
  claim @pearls(level) >= old @pearls(level)
  claim swim.has_finished_alone or @pearls(level) <= max(old @pearls(level), 1)

  if swim.has_finished_alone {
    @add_score(swim.level, swim.voyage.now().twitches)
  } else if swim.voyage.is_won() {
    @add_helped(swim.level)
  }
}

// If a par were ever wrong, a finish that beat it mustn't replace a score that counts.
fn Records.add_score(edit self, level: Level, twitches: Int) {
  if twitches >= level.par() {
    @fewest[level.name] = min(twitches, @best(level) else twitches)
  }
}

// Like any finish, this replaces an impossible score.
fn Records.add_helped(edit self, level: Level) {
  if @best(level) is none { _ = @fewest.swap_remove(level.name) }
  @helped.add(level.name)
}
