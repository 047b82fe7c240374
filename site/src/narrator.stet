// Puts the picture into words: where a twitch would lead, and what's left to do.
import ./rules/crown { Arm }
import ./rules/forecast { Forecast }
import ./rules/reef { Reef }
import ./rules/star { Star }

pub fn narrate(reef: Reef, star: Star, pointed_arm: Int?) -> Text {
  if star.has_settled(reef) { return "Settled on the perch." }
  if pointed_arm is some(arm) and star.crown.arms.get(arm) is some(state) {
    if not star.crown.can_twitch(arm) { return excuse(state) }
    return "This twitch {outcome(reef, star, arm)}"
  }

  if not star.crown.is_still() {
    "Left to glide, this wave {outcome(reef, star, none)}"
  } else if star.uneaten.is_empty() {
    "All fed. Now come to rest on the perch."
  } else if star.twitches == 0 {
    "Catch the green food, then come to rest on the white perch."
  } else {
    "{star.uneaten.size.with_noun("morsel", "morsels")} still to catch."
  }
}

table excuse(state: Arm) -> Str {
  :rested   => "The wave is about to reach that arm anyway."
  :stroking => "That arm has only just stroked."
  :tired    => "That arm is tired. It needs one more turn."
  :lost     => "That arm is gone."
}

fn outcome(reef: Reef, star: Star, twitched: Int?) -> Text {
  ahead = Forecast(reef, star, twitched)
  var events = List<Text>()
  if not ahead.meals.is_empty() {
    events.push("catches {ahead.meals.size.with_noun("morsel", "morsels")}")
  }

  if not ahead.corals.is_empty() { events.push("bumps coral") }
  if events.is_empty() {
    ending(reef, star, ahead)
  } else {
    "{events.join(", ")} and {ending(reef, star, ahead)}"
  }
}

fn ending(reef: Reef, star: Star, ahead: Forecast) -> Text {
  gap = ahead.end.at.distance(reef.perch)
  if ahead.end.has_settled(reef) {
    "settles on the perch!"
  } else if gap == 0 {
    "ends on the perch, with food left."
  } else if ahead.end.at == star.at {
    "ends back here."
  } else {
    "ends {gap.with_noun("cell", "cells")} from the perch."
  }
}
