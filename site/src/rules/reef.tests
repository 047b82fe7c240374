import ./chart { read_chart }

const channel = read_chart(Crown.at_rest(1), [], "O . . # . # .")

test "in open water, the body moves by the whole push" {
  expect channel.passage(Hex {}, Hex { q: 2 })
    == Passage { cells: [Hex {}, Hex { q: 1 }, Hex { q: 2 }], coral: none }
}

test "the first coral stops the body, even with water beyond it" {
  passage = channel.passage(Hex {}, Hex { q: 6 })
  expect passage.end() == Hex { q: 2 } and passage.coral == Hex { q: 3 }
}

test "whatever is off the chart is coral" {
  expect channel.passage(Hex {}, Hex { q: -1 }) == Passage { cells: [Hex {}], coral: Hex { q: -1 } }
}

test "the food repeats once every circuit has come round" {
  expect channel.period() == 1
  expect read_chart(Crown.at_rest(1), [:swirl(:east), :eddy(:west)], "O a b").period() == 6
}

test "circuits whose sizes don't divide each other still come round together" {
  food = [4, 6, 5].map(size => Morsel { circuit: List.filled(size, Hex {}) })
  expect Reef { ..channel, food }.period() == 60
}
