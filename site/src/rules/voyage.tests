import ./chart { read_chart }
import ./crown { Crown }

test "a voyage lists just the twitches that were counted, in order" {
  var voyage = Voyage(read_chart(Crown.at_rest(1), [], "S . . . . P"))
  for arm in [1, 0, 4] { voyage.play(arm) }
  expect voyage.moves == [1, none, 4] and voyage.now().twitches == 2
}

test "no turn follows a finish" {
  var voyage = Voyage(read_chart(Crown.at_rest(1), [], "S . P"))
  voyage.play(4)
  for _ in 0..9 { voyage.play(none) }
  voyage.play(4)
  expect voyage.is_won() and voyage.now().turn == 4 and voyage.moves == [4, none, none, none]
}
