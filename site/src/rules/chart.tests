const chart = """
   . a .
  S . # .
   . P .
  """

test "a chart gives the water, the start and the perch" {
  reef = read_chart(Crown.at_rest(1), [:tide(:west)], chart)
  expect reef.water.size == 9 and not reef.water.has(Hex { q: 1, r: 1 })
  expect reef.start == Hex { q: -1, r: 1 } and reef.perch == Hex { q: 0, r: 2 }
}

test "a tide carries food three cells out, and back" {
  reef = read_chart(Crown.at_rest(1), [:tide(:west)], chart)
  expect List.filled_by(8, turn => reef.food[0].at(turn).q) == [1, 0, -1, -2, -1, 0, 1, 0]
}

test "every current moves its food one cell a turn, for ever" (current: Current, turn: u8) {
  morsel = current.morsel(Hex {})
  expect morsel.at(turn).distance(morsel.at(Int(turn) + 1)) == 1
}
