// The fewest twitches that each reef has been finished in, by the reef's name.
import json { Json }

pub data Records { fewest: Map<Text, Int> = Map() }
pub Records is Json

pub fn Records.add(edit self, name: Str, twitches: Int) {
  claim @fewest.get(name) == min(twitches, (old @fewest).get(name) else twitches)

  // No finish can lose a record, or make one worse.
  claim every other, record in old @fewest { @fewest.get(other) is some(now) and now <= record }

  @fewest[name] = min(twitches, @fewest.get(name) else twitches)
}
