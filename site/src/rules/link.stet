// A swim as it's written in a link, such as "4-alone-dzzzzzzzz-2cb35238": the turn that's shown,
// the help, a letter for each move, and a checksum. People keep links, so this has to stay
// readable.
import crc
import ./attempt { Attempt }
import ./level { Level }
import ./logbook { Logbook }

const most_linked_turns = 1000

// The arms have the letters before this one, from "a".
const wait_letter: u8 = 'z'

pub fn can_link(attempt: Attempt) -> Bool {
  spec end = attempt.voyage.now()
  claim result == (1 <= end.turn <= 1000 and not end.has_settled(attempt.level.reef))

  1 <= attempt.voyage.moves.size <= most_linked_turns and not attempt.voyage.is_won()
}

pub fn write_link(attempt: Attempt) -> Text {
  require can_link(attempt)
  claim result.size <= 1021

  var letters = ""
  for move in attempt.voyage.moves { letters.push(letter_of(move)) }

  swim = "{attempt.shown}-{if attempt.is_helped { "helped" } else { "alone" }}-{letters}"
  "{swim}-{checksum(attempt.level, swim)}"
}

// Gives none unless `text` is just what would be written for a swim on this reef.
pub fn read_link(text: Str, level: Level) -> Attempt? {
  claim if result is some(opened) {
    identical(opened.level, level) and can_link(opened) and write_link(opened) == text
  }

  // Every link opens the swim that it was copied from, with its turn and its help.
  claim every copied: Attempt {
    if identical(copied.level, level) and can_link(copied) and write_link(copied) == text {
      result == copied
    }
  }

  (shown, some(after_shown)) = text.cut('-') else return none
  (help, some(after_help)) = after_shown.cut('-') else return none
  (letters, _) = after_help.cut('-')
  logbook = Logbook {
    moves: letters.bytes.map(move_of),
    is_helped: help == "helped",
    shown: try shown.to_int(),
  }

  opened = try logbook.replay(level)
  if can_link(opened) and write_link(opened) == text { opened } else { none }
}

fn letter_of(move: Int?) -> u8 {
  claim 'a' <= result <= 'z' and move_of(result) == move

  arm = move else return wait_letter
  if not 0 <= arm < wait_letter - 'a' { panic("no star has that many arms") }
  'a' + u8(arm)
}

fn move_of(letter: u8) -> Int? {
  if letter == wait_letter { none } else { Int(letter) - 'a' }
}

// It covers the reef's name, so that a swim isn't opened on another reef that could also play it.
fn checksum(level: Level, swim: Str) -> Text { crc.crc32(0, "{level.name}/{swim}").hex(8) }
