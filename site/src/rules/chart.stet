// Reads a reef from a chart, in which each row is shifted by half a cell from the one above it:
//
//      . . a
//     S . # .      . water   # coral   S start   P perch   O both start and perch
//      . P .       a, b, c… where each morsel begins
import ./crown { Crown }
import ./hex { Direction, Hex }
import ./reef { Morsel, Reef }

// How a morsel drifts, and the way that it sets out.
pub type Current = swirl(Direction) | eddy(Direction) | tide(Direction)

fn Current.steps(self) -> List<Direction> {
  match self {
    :swirl(first) => [0, 2, 4].map(sixths => first.turned(sixths))
    :eddy(first) => [0, 1, 2, 3, 4, 5].map(sixths => first.turned(sixths))
    :tide(first) => [0, 0, 0, 3, 3, 3].map(sixths => first.turned(sixths))
  }
}

pub fn Current.morsel(self, start: Hex) -> Morsel {
  var circuit = List<Hex>(), here = start
  for direction in @steps() {
    circuit.push(here)
    here = here.step(direction)
  }

  Morsel { circuit }
}

// The charts are all written in the source, so a mistake in one is a panic.
pub fn read_chart(crown: Crown, currents: [Current], chart: Str) -> Reef {
  marks = water_marks(chart)
  Reef {
    water: Set.of(marks.keys()),
    food: List.filled_by(
      currents.size,
      i => currents[i].morsel(find_mark(marks, "abcdef"[i..i + 1])),
    ),
    start: find_mark(marks, "SO"),
    perch: find_mark(marks, "PO"),
    crown,
  }
}

fn water_marks(chart: Str) -> Map<Hex, u8> {
  var marks = Map<Hex, u8>()
  for row, text in chart.lines() {
    for column, mark in text.bytes {
      if mark is not ' ' | '#' { marks[Hex { q: (column - row).floor_div(2), r: row }] = mark }
    }
  }

  marks
}

fn find_mark(marks: Map<Hex, u8>, wanted: Str) -> Hex {
  for cell, mark in marks {
    if wanted.bytes.has(mark) { return cell }
  }

  panic("a chart is missing one of its marks")
}
