import ./rules/chart { read_chart }
import ./rules/crown { Crown }
import ./rules/voyage { Voyage }

const east = 1
const west = 4

fn lane(chart: Str) -> Voyage { Voyage(read_chart(Crown.at_rest(1), [:tide(:west)], chart)) }

fn caption(voyage: Voyage, arm: Int?) -> Text { narrate(voyage.reef, voyage.now(), arm) }

test "a twitch is described by what it catches, what it bumps and where it ends" {
  expect caption(lane("S . P . . a"), west)
    == "This twitch catches 1 morsel, bumps coral and settles on the perch!"
  expect caption(lane("S . P . . a"), east) == "This twitch catches 1 morsel and ends back here."
  expect caption(lane("S . P . . . . a"), west)
    == "This twitch bumps coral and ends on the perch, with food left."
  expect caption(lane("S . . . . P . a"), west)
    == "This twitch bumps coral and ends 3 cells from the perch."
  expect caption(lane("S . . . . P . a"), east) == "This twitch ends back here."
}

test "the words keep up with a wave" {
  var voyage = lane("S . P . . a")
  voyage.play(east)
  expect caption(voyage, none)
    == "Left to glide, this wave catches 1 morsel and ends 2 cells from the perch."
  expect caption(voyage, east) == "That arm has only just stroked."
  expect caption(voyage, 0) == "The wave is about to reach that arm anyway."
  voyage.play(none)
  expect caption(voyage, east) == "That arm is tired. It needs one more turn."
  voyage.play(none)
  expect caption(voyage, east).starts_with("This twitch")
  voyage.play(none)
  expect caption(voyage, none) == "All fed. Now come to rest on the perch."
}

test "after a miss, the food that's left is counted" {
  var voyage = lane("S . P . . . . a")
  voyage.play(east)
  for _ in 0..3 { voyage.play(none) }
  expect caption(voyage, none) == "1 morsel still to catch."
}
