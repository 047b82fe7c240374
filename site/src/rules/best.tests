import ../atlas { levels }
import ./samples { played, waits }

// On the first reef, arm 2 finishes in seven turns whenever the food has come round again.
fn finish(delay: Int, is_helped: Bool = false) -> Swim {
  swim = played(levels[0], waits(delay) + [2] + waits(6), is_helped: is_helped)
  expect swim.shows_finish()
  swim
}

test "a finish becomes the best swim only if it's alone, has the best score and is quicker" {
  expect [none, some(11), some(10), some(9)].map(
    rival => BestSwim.of(finish(3), 1, rival) is not none
  ) == [true, true, false, false]
  expect BestSwim.of(finish(3, is_helped: true), 1, none) is none
  expect BestSwim.of(finish(3), 2, none) is none and BestSwim.of(finish(3), none, none) is none
}

test "a best swim of 10,000 turns comes back, and a longer one doesn't" {
  (longest, too_long) = (finish(9993), finish(9996))
  expect BestSwim.of(longest, 1, none)?.replay(levels[0], 1)?.voyage == longest.voyage
  expect BestSwim.of(too_long, 1, none) is none
  expect BestSwim { moves: too_long.voyage.moves }.replay(levels[0], 1) is none
}
