// The honeycomb: its cells, its six directions, and the straight way from one cell to another.

// A cell, or the distance between two. `q` runs to the east, and `r` to the southeast.
pub data Hex { q: Int = 0, r: Int = 0 }

// These go clockwise, and `q` and `r` are one step that way.
pub table Direction | q: Int | r: Int {
  northeast         | 1      | -1
  east              | 1      | 0
  southeast         | 0      | 1
  southwest         | -1     | 1
  west              | -1     | 0
  northwest         | 0      | -1
}

// Turns clockwise, or the other way if `sixths` is negative.
pub fn Direction.turned(self, sixths: Int) -> Direction {
  Direction.all[(Int(self) + sixths).floor_mod(6)]
}

pub fn Hex.plus(self, other: Hex) -> Hex { Hex { q: @q + other.q, r: @r + other.r } }

pub fn Hex.step(self, direction: Direction) -> Hex {
  Hex { q: @q + direction.q, r: @r + direction.r }
}

// How many steps it takes to get to `other`.
pub fn Hex.distance(self, other: Hex) -> Int {
  (q, r) = (other.q - @q, other.r - @r)
  max(max(q.abs(), r.abs()), (q + r).abs())
}

// The claims about paths and food say "within one cell" by `distance`, so this is what that means.
pub proof fn one_cell_is_one_step(from: Hex, to: Hex) {
  claim (from.distance(to) < 1) == (from == to)
  claim (from.distance(to) == 1)
    == any way: Direction { to.q == from.q + way.q and to.r == from.r + way.r }
}

// Any move is some steps in one direction, and some in the next one clockwise.
pub data Legs { left: Direction, left_steps: Int, right: Direction, right_steps: Int }

pub fn Hex.legs(self) -> Legs {
  claim result.right == result.left.turned(1)
  claim result.left_steps >= 0 and result.right_steps >= 0
  claim result.left_steps + result.right_steps == Hex {}.distance(self)
  claim @q == result.left.q * result.left_steps + result.right.q * result.right_steps
  claim @r == result.left.r * result.left_steps + result.right.r * result.right_steps

  (q, r, sum) = (@q, @r, @q + @r)
  if r <= 0 and sum >= 0 {
    Legs { left: :northeast, left_steps: -r, right: :east, right_steps: sum }
  } else if q >= 0 and r >= 0 {
    Legs { left: :east, left_steps: q, right: :southeast, right_steps: r }
  } else if sum >= 0 {
    Legs { left: :southeast, left_steps: sum, right: :southwest, right_steps: -q }
  } else if r >= 0 {
    Legs { left: :southwest, left_steps: r, right: :west, right_steps: -sum }
  } else if q <= 0 {
    Legs { left: :west, left_steps: -q, right: :northwest, right_steps: -r }
  } else {
    Legs { left: :northwest, left_steps: -sum, right: :northeast, right_steps: q }
  }
}

// How far `cell` is to the right of the straight line that `move` makes. It's 0 on the line, and
// the move's length for each cell to the side.
spec fn drift(from: Hex, move: Hex, cell: Hex) -> Int {
  move.q * (cell.r - from.r) - move.r * (cell.q - from.q)
}

// The cells along a straight move, with both of its ends. Where the line runs exactly between two
// cells, it keeps to the right.
pub fn line(from: Hex, move: Hex) -> List<Hex> {
  claim result.size == Hex {}.distance(move) + 1
  claim result[0] == from and result[result.size - 1] == from.plus(move)
  claim every i in 1..result.size { result[i - 1].distance(result[i]) == 1 }

  // No cell is more than half a cell to the side, and one that's exactly half is on the right.
  spec length = Hex {}.distance(move)
  claim every cell in result {
    length == 0 or -length < 2 * drift(from, move, cell) <= length
  }

  legs = move.legs()
  var cells: List<Hex> = [from], here = from, lefts = 0, rights = 0
  while lefts < legs.left_steps or rights < legs.right_steps {
    invariant 0 <= lefts <= legs.left_steps and 0 <= rights <= legs.right_steps
    invariant here.q == from.q + legs.left.q * lefts + legs.right.q * rights
    invariant here.r == from.r + legs.left.r * lefts + legs.right.r * rights
    invariant cells.size == lefts + rights + 1 and cells[0] == from and cells.last() == here
    invariant drift(from, move, here) == legs.left_steps * rights - legs.right_steps * lefts
    invariant every cell in cells {
      length == 0 or -length < 2 * drift(from, move, cell) <= length
    }

    // Each leg's steps are spread evenly, so the next is from whichever leg is further behind.
    is_right_due = (2 * rights + 1) * legs.left_steps <= (2 * lefts + 1) * legs.right_steps
    if lefts == legs.left_steps or (rights < legs.right_steps and is_right_due) {
      here = here.step(legs.right)
      rights += 1
    } else {
      here = here.step(legs.left)
      lefts += 1
    }

    cells.push(here)
  }

  cells
}
