// A reef is the part of a puzzle that the player can't change: its water, its food and its perch.
import ./crown { Crown }
import ./hex { Hex, line }

type Circuit = List<Hex> where it.size > 0

// A morsel of food drifts round and round its circuit, one cell each turn.
pub data Morsel { circuit: Circuit }

pub fn Morsel.at(self, turn: Int) -> Hex { @circuit[turn.floor_mod(@circuit.size)] }

pub proof fn food_goes_round(morsel: Morsel, turn: Int, lap_later: Int) {
  require lap_later == turn + morsel.circuit.size
  claim if 0 <= turn < morsel.circuit.size { morsel.at(turn) == morsel.circuit[turn] }
  claim morsel.at(lap_later) == morsel.at(turn)
}

// Every cell that isn't water is coral, so there's no edge to swim off.
pub data Reef { water: Set<Hex>, food: List<Morsel>, start: Hex, perch: Hex, crown: Crown }

// After this many turns, all the food is back where it began.
pub fn Reef.period(self) -> Int {
  var period = 1
  for morsel in @food {
    period *= morsel.circuit.size / period.gcd(morsel.circuit.size)
  }

  period
}

// The cells that the body passes through in one turn, starting with the one that it was in, and the
// coral that stopped it.
pub data Passage { cells: List<Hex>, coral: Hex? }

pub fn Passage.end(self) -> Hex { @cells[@cells.size - 1] }

pub fn Reef.passage(self, from: Hex, push: Hex) -> Passage {
  spec path = line(from, push)
  spec passed = result.cells.size

  // The body follows its path through water, and stops early only if the next cell is coral.
  claim 1 <= passed <= path.size and result.cells == path[..passed]
  claim every i in 1..passed { @water.has(result.cells[i]) }
  claim result.coral == path.get(passed)
  claim if result.coral is some(coral) { not @water.has(coral) }

  // It never jumps over a cell, and with nothing in its way it moves by exactly the push.
  claim every i in 1..passed { result.cells[i - 1].distance(result.cells[i]) == 1 }
  claim if result.coral is none { result.end() == from.plus(push) }

  cells = line(from, push)
  for i in 1..cells.size {
    if not @water.has(cells[i]) { return Passage { cells: cells[..i], coral: cells[i] } }
  }

  Passage { cells, coral: none }
}
