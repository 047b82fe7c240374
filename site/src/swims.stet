// The unfinished swims, which are kept in the browser. A browser has no lock on its storage, so
// each reef has a key of its own, and tabs on different reefs never write over each other's swims.
import json
import storage
import ./rules/level { Level }
import ./rules/logbook { Logbook }
import ./rules/shelf { Shelf, is_wild_key, key_of, key_prefix, latest_numbers }
import ./rules/swim { Swim }

const order_key = "swim order"

// `storage.watch` hears only other tabs, so this tab counts its own changes.
var wild_saves = 0

pub fn resume(level: Level) -> Swim {
  claim identical(result.level, level)

  text = Storage.get(:local, key_of(level.name)) else return Swim(level)
  json.try_decode<Logbook>(text)?.replay(level) else Swim(level)
}

// Call this only for a move. A tab that merely shows a reef has to leave another tab's swim alone.
pub fn keep(swim: Swim) {
  // It leaves the scores alone, and the swims of all other charted reefs.
  claim before Storage.set(_, written, _) {
    written == "swim/" + swim.level.name
      or written.starts_with("swim/Wild Reef ")
      or written == "swim order"
  }

  key = key_of(swim.level.name)
  text = Logbook.of(swim).map(logbook => json.encode(logbook))

  // If there's no room, an earlier state mustn't come back instead. It may be from before a hint.
  if not Storage.set(:local, key, text) { _ = Storage.set(:local, key, none) }
  if is_wild_key(key) { drop_old_wild_swims(key) }
}

fn drop_old_wild_swims(moved_on: Text) {
  shelf = Shelf(wild_keys(), saved_order(), moved_on)
  for key in shelf.dropped { _ = Storage.set(:local, key, none) }

  _ = Storage.set(:local, order_key, json.encode(shelf.kept))
  @wild_saves += 1
}

// Follows which wild reefs have a swim, with the latest first. It grows none of them, which is
// slow.
pub helper watch_wild_reefs() {
  pub var numbers = wild_numbers()
  live others_swims = storage.watch(key_prefix, on.outside_change: @numbers = wild_numbers())
  live others_order = storage.watch(order_key, on.outside_change: @numbers = wild_numbers())

  task follow_this_tab {
    restart on @wild_saves

    @numbers = wild_numbers()
  }
}

fn wild_numbers() -> List<Int> { latest_numbers(wild_keys(), saved_order()) }

fn wild_keys() -> List<Text> { Storage.keys(:local).filter(key => is_wild_key(key)) }

// An order that's lost or damaged costs no swim. It only changes which goes first.
fn saved_order() -> List<Text> {
  json.try_decode<List<Text>>(Storage.get(:local, order_key) else "[]") else []
}
