// The fewest twitches that each reef has been finished in, by the reef's name.
import json { Json }
import ./attempt { Attempt }

// Only this file can write a score, and it takes one only from an attempt that has finished.
pub type Records { pub readonly fewest: Map<Text, Int> = Map() }
pub Records is Json

pub fn Records.new() -> Records {
  claim result.fewest.size == 0

  Records {}
}

pub fn Records.add_finish(edit self, attempt: Attempt) {
  spec name = attempt.level.name
  spec score = attempt.voyage.twitched.size
  claim if attempt.voyage.now().has_settled(attempt.level.reef) {
    @fewest.get(name) == min(score, (old @fewest).get(name) else score)
  } else {
    identical(self, old self)
  }

  // No other reef gains a score or loses one.
  claim every other: Text {
    other == name or @fewest.get(other) == (old @fewest).get(other)
  }

  if attempt.voyage.is_won() { @add(attempt.level.name, attempt.voyage.now().twitches) }
}

fn Records.add(edit self, name: Str, twitches: Int) {
  claim @fewest.get(name) == min(twitches, (old @fewest).get(name) else twitches)

  // No finish can lose a record, or make one worse.
  claim every other, record in old @fewest { @fewest.get(other) is some(now) and now <= record }

  @fewest[name] = min(twitches, @fewest.get(name) else twitches)
}
