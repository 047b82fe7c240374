// The rules go a whole turn at a time. This works out where things are in between.
import math { pi }
import ../rules/reef { Morsel }
import ../rules/star { Star, Turn }
import ../rules/voyage { Voyage }
import ./plane { Point, middle }

// `part` is how much of `turn` has been shown, from 0 to 1.
pub data Frame { before: Star, turn: Turn, part: F64 }

// A `playhead` of 2.5 is halfway through the third turn.
pub fn Frame.new(voyage: Voyage, playhead: F64) -> Frame {
  number = playhead.ceil().to_int_clamped(0, voyage.turns.size - 1)
  Frame {
    before: voyage.turns[max(number - 1, 0)].after,
    turn: voyage.turns[number],
    part: playhead - F64(number - 1),
  }
}

pub fn ease(part: F64) -> F64 { part * part * (3.0 - 2.0 * part) }

pub fn Frame.body(self) -> Point {
  cells = @turn.passage.cells
  last = cells.size - 1

  // The body surges with each stroke, but doesn't stop dead between them.
  along = (@part + ease(@part)) / 2.0 * F64(last)
  i = along.floor().to_int_clamped(0, last)
  middle(cells[i]).toward(middle(cells[min(i + 1, last)]), along - F64(i)) + @bump()
}

// Late in a turn, the body leans into the coral that stopped it, and springs back.
fn Frame.bump(self) -> Point {
  coral = @turn.passage.coral else return Point {}
  (middle(coral) - middle(@turn.after.at)) * (0.22 * (pi * @part * @part).sin())
}

// How many turns ago an arm began its stroke. It's 0 again once the arm has rested.
pub fn Frame.stroke_age(self, arm: Int) -> F64 {
  match (@before.crown.arms[arm], @turn.after.crown.arms[arm]) {
    (_, :stroking) => @part
    (_, :tired) => 1.0 + @part
    (:tired, _) if @part < 1.0 => 2.0 + @part
    else => 0.0
  }
}

pub fn Frame.place_of(self, morsel: Morsel) -> Point {
  middle(morsel.at(@before.turn)).toward(middle(morsel.at(@turn.after.turn)), @part)
}
