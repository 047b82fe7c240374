// The unfinished swims, which are kept in the browser. A browser has no lock on its storage, so
// each reef has a key of its own, and tabs on different reefs never write over each other's swims.
import json
import ./rules/attempt { Attempt }
import ./rules/level { Level }
import ./rules/logbook { Logbook }

const key_prefix = "swim/"

pub fn resume(level: Level) -> Attempt {
  text = Storage.get(:local, key_prefix + level.name) else return Attempt(level)
  json.try_decode<Logbook>(text)?.replay(level) else Attempt(level)
}

// Call this only for a move. A tab that merely shows a reef has to leave another tab's swim alone.
pub fn keep(attempt: Attempt) {
  key = key_prefix + attempt.level.name
  text = Logbook.of(attempt).map(logbook => json.encode(logbook))

  // If there's no room, an earlier state mustn't come back instead. It may be from before a hint.
  if not Storage.set(:local, key, text) { _ = Storage.set(:local, key, none) }
}
