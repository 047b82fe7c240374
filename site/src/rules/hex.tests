expect Direction.northwest.turned(1) == :northeast
expect Direction.northeast.turned(-2) == :west
expect Hex { q: 1, r: 1 }.distance(Hex { q: -1, r: 0 }) == 3
expect line(Hex { q: 4, r: 2 }, Hex {}) == [Hex { q: 4, r: 2 }]

test "a line that runs between two cells keeps to the right" {
  left = each(Direction.all)
  right = Hex {}.step(left.turned(1))
  expect line(Hex {}, right.step(left)) == [Hex {}, right, right.step(left)]
}

// The square of the distance on paper from a cell's middle to a point.
fn gap(cell: Hex, q: F64, r: F64) -> F64 {
  (across, down) = (F64(cell.q) - q, F64(cell.r) - r)
  across * across + across * down + down * down
}

test "a line's cells are the ones that a ruler would cross" {
  for q in -7..=7 {
    for r in -7..=7 {
      cells = line(Hex {}, Hex { q, r })
      for i, cell in cells {
        along = F64(i) / F64(max(cells.size - 1, 1))
        (x, y) = (F64(q) * along, F64(r) * along)
        expect Direction.all.all(way => gap(cell, x, y) <= gap(cell.step(way), x, y) + 1e-9)
      }
    }
  }
}
