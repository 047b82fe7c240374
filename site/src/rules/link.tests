import ../atlas { levels }
import ./samples { played, waits }
import ./wild { wild_level }

// A text whose checksum is right, whatever it says.
fn forged(fields: Str) -> Text { "{fields}-{checksum(levels[0].name, fields)}" }

// These checksums were worked out apart from this code, with zlib.
test "links that people have kept still open" {
  var swim = played(levels[6], [3] + waits(8))
  swim.pick(4)
  expect write_link(swim) == "4-alone-dzzzzzzzz-2cb35238"
  expect read_link("4-alone-dzzzzzzzz-2cb35238", levels[6]) == swim
  swim.mark_helped()
  expect read_link("4-helped-dzzzzzzzz-78dd7880", levels[6]) == swim
}

test "any swim that can be linked opens as it was copied" (
  number: u8,
  is_helped: Bool,
  moves: List<u8?>,
  picked: u8,
) {
  level = levels[number % levels.size]
  var copied =
    played(level, moves.map(move => move.map(arm => Int(arm % 20))), is_helped: is_helped)
  copied.pick(picked % copied.voyage.turns.size)

  expect can_link(copied) == not (moves.is_empty() or copied.voyage.is_won())
  if can_link(copied) { expect read_link(write_link(copied), level) == copied }
}

test "every arm of every star has a letter" {
  for level in levels + [wild_level(14)] {
    for arm in 0..level.reef.crown.arms.size {
      copied = played(level, [arm])
      expect read_link(write_link(copied), level) == copied
    }
  }
}

test "a link is refused if it's cut short, or if any letter is lost, added or changed" {
  text = write_link(played(levels[0], [3, none, 9, none]))
  expect read_link(text, levels[0]) is not none
  for at in 0..text.size {
    (before, after) = (text[..at], text[at + 1..])
    for damaged in [Text(before), "{before}{after}"] {
      expect read_link(damaged, levels[0]) is none
    }

    for other in "0134adezAZ-+ é".chars {
      for damaged in ["{before}{other}{after}", "{text[..at + 1]}{other}{after}"] {
        expect damaged == text or read_link(damaged, levels[0]) is none
      }
    }
  }
}

test "a link opens on no other reef, though any could play its waits" {
  text = write_link(played(levels[0], [none, none]))
  expect levels.filter(level => read_link(text, level) is not none) == [levels[0]]
}

// On the first reef, the arm "c" finishes on turn 7.
test "the right checksum doesn't get a swim past the rules or the limits" {
  for fields in ["0-alone-z", "6-helped-czzzzz", "1000-alone-{"z".repeat(1000)}"] {
    expect read_link(forged(fields), levels[0]) is not none
  }

  for fields in [
    "0-alone-", "0-helped-", "0-alone-{"z".repeat(1001)}", "0-alone-{"z".repeat(100_000)}",
    "2-alone-z", "-1-alone-z", "99999999999999999999-alone-z", "0-maybe-z", "0-alone-m",
    "0-alone-A", "0-alone-cc", "0-alone-cd", "0-alone-czzzzzz", "0-alone-czzzzzzz",
  ] {
    expect read_link(forged(fields), levels[0]) is none
  }
}

test "the 1,000 turns count the whole timeline, whichever turn is shown" {
  (turns, is_linked) = each((0, false), (1, true), (1000, true), (1001, false))
  var swim = played(levels[0], waits(turns))
  swim.pick(0)
  expect can_link(swim) == is_linked
}
