// Puts the picture into words: where a twitch would lead, and what's left to do.
import ./rules/crown { Arm }
import ./rules/forecast { Forecast }
import ./rules/voyage { Voyage }

pub fn narrate(voyage: Voyage, pointed_arm: Int?) -> Text {
  swim = voyage.now()
  if voyage.is_won() { return "Settled on the perch." }
  if pointed_arm is some(arm) and swim.crown.arms.get(arm) is some(state) {
    if not swim.crown.can_twitch(arm) { return excuse(state) }
    return "This twitch {outcome(voyage, arm)}"
  }

  if not swim.crown.is_still() {
    "Left to glide, this wave {outcome(voyage, none)}"
  } else if swim.uneaten.is_empty() {
    "All fed. Now come to rest on the perch."
  } else if swim.twitches == 0 {
    "Catch the green food, then come to rest on the white perch."
  } else {
    "{swim.uneaten.size.with_noun("morsel", "morsels")} still to catch."
  }
}

table excuse(state: Arm) -> Str {
  :rested   => "The wave is about to reach that arm anyway."
  :stroking => "That arm has only just stroked."
  :tired    => "That arm is tired. It needs one more turn."
  :lost     => "That arm is gone."
}

fn outcome(voyage: Voyage, twitched: Int?) -> Text {
  ahead = Forecast(voyage.reef, voyage.now(), twitched)
  var events = List<Text>()
  if not ahead.meals.is_empty() {
    events.push("catches {ahead.meals.size.with_noun("morsel", "morsels")}")
  }

  if not ahead.corals.is_empty() { events.push("bumps coral") }
  if events.is_empty() {
    ending(voyage, ahead)
  } else {
    "{events.join(", ")} and {ending(voyage, ahead)}"
  }
}

fn ending(voyage: Voyage, ahead: Forecast) -> Text {
  gap = ahead.end.at.distance(voyage.reef.perch)
  if ahead.end.has_settled(voyage.reef) {
    "settles on the perch!"
  } else if gap == 0 {
    "ends on the perch, with food left."
  } else if ahead.end.at == voyage.now().at {
    "ends back here."
  } else {
    "ends {gap.with_noun("cell", "cells")} from the perch."
  }
}
