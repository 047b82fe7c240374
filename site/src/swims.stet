// The unfinished swims, which are kept in the browser. A browser has no lock on its storage, so
// each reef has a key of its own, and tabs on different reefs never write over each other's swims.
import json
import ./rules/attempt { Attempt }
import ./rules/level { Level }
import ./rules/logbook { Logbook }
import ./rules/recency { Shelf, latest_numbers }
import ./rules/wild { wild_name }

const key_prefix = "swim/"
const wild_prefix = key_prefix + wild_name
const order_key = "swim order"

pub fn resume(level: Level) -> Attempt {
  claim identical(result.level, level)

  text = Storage.get(:local, key_prefix + level.name) else return Attempt(level)
  json.try_decode<Logbook>(text)?.replay(level) else Attempt(level)
}

// Call this only for a move. A tab that merely shows a reef has to leave another tab's swim alone.
pub fn keep(attempt: Attempt) {
  // It leaves the scores alone, and the swims of all other charted reefs.
  claim before Storage.set(_, written, _) {
    written == "swim/" + attempt.level.name
      or written.starts_with("swim/Wild Reef ")
      or written == "swim order"
  }

  key = key_prefix + attempt.level.name
  text = Logbook.of(attempt).map(logbook => json.encode(logbook))

  // If there's no room, an earlier state mustn't come back instead. It may be from before a hint.
  if not Storage.set(:local, key, text) { _ = Storage.set(:local, key, none) }
  if key.starts_with(wild_prefix) { drop_old_wild_swims(key) }
}

fn drop_old_wild_swims(moved_on: Text) {
  keys = Storage.keys(:local).filter(key => key.starts_with(wild_prefix))
  shelf = Shelf(keys, saved_order(), moved_on)
  for key in shelf.dropped { _ = Storage.set(:local, key, none) }

  _ = Storage.set(:local, order_key, json.encode(shelf.kept))
}

// The wild reefs that have a swim, with the latest first. It grows none of them, which is slow.
pub fn wild_numbers() -> List<Int> {
  latest_numbers(wild_prefix, Storage.keys(:local), saved_order())
}

// An order that's lost or damaged costs no swim. It only changes which goes first.
fn saved_order() -> List<Text> {
  json.try_decode<List<Text>>(Storage.get(:local, order_key) else "[]") else []
}
