// The fewest twitches that each reef has been finished in, by the reef's name.
import json { Json }
import ./attempt { Attempt }
import ./level { Level }

// Only this file can write a score, and it takes one only from an attempt that has finished.
pub type Records { pub readonly fewest: Map<Text, Int> = Map() }
pub Records is Json

pub fn Records.new() -> Records {
  claim result.fewest.size == 0

  Records {}
}

// No swim can beat par, so a saved score that does wasn't earned.
pub fn Records.best(self, level: Level) -> Int? {
  claim every score: Int {
    (result == score) == (@fewest.get(level.name) == score and score >= level.best_plan.size)
  }

  score = try @fewest.get(level.name)
  if score >= level.par() { score } else { none }
}

pub fn Records.add_finish(edit self, attempt: Attempt) {
  spec level = attempt.level
  spec score = attempt.voyage.twitched.size
  claim if attempt.voyage.now().has_settled(level.reef) and score >= level.par() {
    @fewest.get(level.name) == min(score, old @best(level) else score)
  } else {
    identical(self, old self)
  }

  // No other reef gains a score or loses one.
  claim every other: Text {
    other == level.name or @fewest.get(other) == (old @fewest).get(other)
  }

  // No finish can lose a record, or make one worse.
  claim if old @best(level) is some(record) { @best(level) is some(now) and now <= record }

  if attempt.voyage.is_won() { @add(attempt.level, attempt.voyage.now().twitches) }
}

// If a par were ever wrong, a finish that beat it mustn't replace a score that counts.
fn Records.add(edit self, level: Level, twitches: Int) {
  if twitches >= level.par() {
    @fewest[level.name] = min(twitches, @best(level) else twitches)
  }
}
