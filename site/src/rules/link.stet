// A swim as it's written in a link, such as "4-alone-dzzzzzzzz-2cb35238": the turn that's shown,
// the help, a letter for each move, and a checksum. People keep links, so this has to stay
// readable.
import crc
import ./level { Level }
import ./logbook { Logbook }
import ./swim { Swim }

const most_linked_turns = 1000

// The arms have the letters before this one, from "a".
const wait_letter: u8 = 'z'

pub fn can_link(swim: Swim) -> Bool {
  spec end = swim.voyage.now()
  claim result == (1 <= end.turn <= 1000 and not end.has_settled(swim.level.reef))

  1 <= swim.voyage.moves.size <= most_linked_turns and not swim.voyage.is_won()
}

pub fn write_link(swim: Swim) -> Text {
  require can_link(swim)
  claim result.size <= 1030
  claim logbook_in(result) == Logbook.of(swim)

  spell(swim.level.name, swim.shown, swim.is_helped, swim.voyage.moves)
}

// Gives none unless `text` is just what would be written for a swim on this reef.
pub fn read_link(text: Str, level: Level) -> Swim? {
  claim if result is some(opened) {
    identical(opened.level, level) and can_link(opened) and write_link(opened) == text
  }

  // Every link opens the swim that it was copied from, with its turn and its help.
  claim every copied: Swim {
    if identical(copied.level, level)
        and can_link(copied)
        and write_link(copied) returns written
        and written == text {
      result == copied
    }
  }

  opened = try logbook_in(text)?.replay(level)
  if can_link(opened) and write_link(opened) == text { opened } else { none }
}

// The checksum covers the reef's name, so that a swim isn't opened on another reef that could also
// play it.
fn spell(reef_name: Str, shown: Int, is_helped: Bool, moves: [Int?]) -> Text {
  require 0 <= shown <= most_linked_turns
  claim result.size <= moves.size + 30
  claim logbook_in(result) == Logbook { moves, is_helped, shown }

  help = if is_helped { "helped" } else { "alone" }
  letters = letters_of(moves)
  fields = "{shown}-{help}-{letters}"
  "{fields}-{checksum(reef_name, fields)}"
}

fn logbook_in(text: Str) -> Logbook? {
  (shown, some(after_shown)) = text.cut('-') else return none
  (help, some(after_help)) = after_shown.cut('-') else return none
  (letters, some(_)) = after_help.cut('-') else return none
  Logbook {
    moves: letters.bytes.map(move_of),
    is_helped: help == "helped",
    shown: try shown.to_int(),
  }
}

fn letters_of(moves: [Int?]) -> Text {
  claim result.size == moves.size and result.bytes.map(move_of) == moves and not result.has('-')

  var letters = ""
  for move in moves { letters.push(letter_of(move)) }

  letters
}

fn letter_of(move: Int?) -> u8 {
  claim 'a' <= result <= 'z' and move_of(result) == move

  arm = move else return wait_letter
  if not 0 <= arm < wait_letter - 'a' { panic("no star has that many arms") }
  'a' + u8(arm)
}

fn move_of(letter: u8) -> Int? {
  if letter == wait_letter { none } else { Int(letter) - 'a' }
}

fn checksum(reef_name: Str, fields: Str) -> Text { crc.crc32(0, "{reef_name}/{fields}").hex(8) }

// What's left of a link that has been cut short is never taken for a shorter swim.
pub proof fn a_cut_link_is_refused(copied: Swim, link: Str, cut: Str) {
  require can_link(copied) and write_link(copied) returns _ and write_link(copied) == link
  require link.starts_with(cut) and cut.size < link.size
  claim if read_link(cut, copied.level) returns opened { opened is none }

  if read_link(cut, copied.level) returns opened and opened is some(other) {
    a_cut_keeps_the_fields(link, cut)
  }
}

proof fn a_cut_keeps_the_fields(link: Str, cut: Str) {
  require link.starts_with(cut) and logbook_in(cut) is not none
  claim logbook_in(link) == logbook_in(cut)
}
