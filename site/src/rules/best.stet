// The swim behind a reef's best score. Like a logbook, it has only the player's moves.
import json { Json }
import ./level { Level }
import ./logbook { most_turns, retrace }
import ./swim { Swim }

pub data BestSwim { moves: List<Int?> }
pub BestSwim is Json { is_saved = true }

// Gives none unless these moves finish this reef in `score` twitches.
pub fn BestSwim.replay(self, level: Level, score: Int?) -> Swim? {
  claim if result is some(best) {
    identical(best.level, level)
      and best.voyage.moves == @moves
      and @moves.size <= 10_000
      and best.voyage.now().has_settled(level.reef)
      and score == best.voyage.now().twitches
      and best.has_finished_alone
      and not best.is_helped
      and best.shown == 0
  }

  // Every swim that could be a best comes back, turn for turn.
  claim every swum: Swim {
    if identical(swum.level, level) and BestSwim.of(swum, score, none) == self {
      result?.voyage == swum.voyage
    }
  }

  var best = try retrace(level, @moves, false)
  if not best.voyage.is_won() or score != best.voyage.now().twitches { return none }
  best.pick(0)
  best
}

// Gives none unless `finish` should become the best swim. `score` is the reef's best, now that this
// finish has been counted, and `rival_turns` is the length of the swim that it has so far.
pub fn BestSwim.of(finish: Swim, score: Int?, rival_turns: Int?) -> BestSwim? {
  spec end = finish.voyage.now()
  claim (result is not none)
    == (finish.has_finished_alone
      and score == end.twitches
      and end.turn <= 10_000
      and if rival_turns is some(turns) { end.turn < turns })
  claim if result is some(best) { best.moves == finish.voyage.moves }

  moves = finish.voyage.moves
  if not finish.has_finished_alone or score != finish.voyage.now().twitches { return none }
  if moves.size > most_turns or (rival_turns is some(turns) and turns <= moves.size) { return none }
  BestSwim { moves }
}

pub proof fn a_best_swim_reads_back(best: BestSwim) {
  claim json.try_decode<BestSwim>(json.encode(best)) == best
}
