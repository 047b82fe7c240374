// What the player has finished, which is kept in the browser.
import storage
import ./atlas { levels }
import ./rules/level { Level }
import ./rules/records { Records }
import ./rules/swim { Swim }

live saved = storage.slot("records", Records())

pub live pearls = levels.sum(level => pearls_for(level))

pub fn fewest(level: Level) -> Int? { @saved.value.best(level) }

pub fn pearls_for(level: Level) -> Int { @saved.value.pearls(level) }

pub fn first_unfinished() -> Int { levels.find_where(level => pearls_for(level) == 0) else 0 }

pub fn record(swim: Swim) { @saved.change(it => it.add_finish(swim)) }
