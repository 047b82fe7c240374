// The swims behind the best scores, which are kept in the browser. Each has a key of its own, apart
// from the scores, so one that's damaged or has no room costs nothing else.
import json
import storage
import ./progress
import ./rules/best { BestSwim }
import ./rules/level { Level }
import ./rules/swim { Swim }

const key_prefix = "best/"

var texts = read_texts()
live other_tabs = storage.watch(key_prefix, on.outside_change: @texts = read_texts())

fn read_texts() -> Map<Text, Text?> {
  keys = Storage.keys(:local).filter(key => key.starts_with(key_prefix))
  Map.of(keys, key => (key, Storage.get(:local, key)))
}

pub fn offered(level: Level) -> Swim? {
  text = try try @texts.get(key_prefix + level.name)
  json.try_decode<BestSwim>(text)?.replay(level, progress.fewest(level))
}

// Call this once the finish's score has been recorded.
pub fn record(finish: Swim) {
  claim before Storage.set(_, written, _) {
    written == "best/" + finish.level.name and finish.has_finished_alone
  }

  level = finish.level
  @texts = read_texts()
  best = BestSwim.of(finish, progress.fewest(level), offered(level)?.voyage.moves.size) else return
  _ = Storage.set(:local, key_prefix + level.name, json.encode(best))
  @texts = read_texts()
}
