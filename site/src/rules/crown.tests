table letter(arm: Arm) -> Str {
  :rested   => "."
  :stroking => "S"
  :tired    => "t"
  :lost     => "x"
}

// The arms after each of these turns.
fn wave(start: Crown, twitches: [Int?]) -> List<Text> {
  var crown = start, pictures = List<Text>()
  for twitched in twitches {
    crown = crown.after(twitched)
    pictures.push(crown.arms.map(arm => letter(arm)).join(""))
  }

  pictures
}

test "a stroke spreads both ways, until the two waves meet and die out" {
  expect wave(Crown.at_rest(1), [0, none, none, none, none, none])
    == ["S.....", "tS...S", ".tS.St", "..tSt.", "...t..", "......"]
}

test "an arm that's stroking or tired ignores a twitch" {
  expect wave(Crown.at_rest(1), [0, 0, 0, 0]) == ["S.....", "tS...S", ".tS.St", "S.tSt."]
}

test "waves from two twitches wipe each other out" {
  expect wave(Crown.at_rest(1), [0, 3, none, none]) == ["S.....", "tS.S.S", ".tStSt", "..t.t."]
}

test "a wave can't cross a lost arm" {
  expect wave(Crown.at_rest(1, lost: [5]), [5, 0, none, none])
    == [".....x", "S....x", "tS...x", ".tS..x"]
}

test "pushes add up" {
  expect Crown.at_rest(2).after(2).push() == Hex { q: 1 }
  expect Crown.at_rest(2).after(2).after(none).push() == Hex { q: 2, r: -1 }
  expect Crown.at_rest(3).after(4).after(none).push() == Hex { q: 2 }
  expect Crown.at_rest(1).after(1).after(4).push() == Hex {}
}

type Pick = Int where 0 <= it < 18

test "left alone, any waves die out within one turn for each arm" (
  twitches: List<Pick?>,
  lost: Pick?,
) {
  var crown = Crown.at_rest(each(1, 2, 3), lost: [lost else -1])
  for twitched in twitches { crown = crown.after(twitched) }
  for _ in 0..crown.arms.size { crown = crown.after(none) }
  expect crown.is_still()
}

test "a twitch is offered just when it would make a difference" (crown: Crown, arm: Int) {
  expect crown.can_twitch(arm) == (crown.after(arm) != crown.after(none))
}
