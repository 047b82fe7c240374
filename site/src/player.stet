// All that the player can do to the game, by a button, a key or a link.
import ./aim
import ./game
import ./hints
import ./motion
import ./rules/link { read_link }
import ./rules/swim { Swim }
import ./spot { Spot }
import ./swims

pub var is_turn_by_turn = false

pub fn twitch(arm: Int) {
  if not motion.can_twitch(arm) { return }
  game.play_step(arm)
  if not @is_turn_by_turn { motion.glide() }
}

pub fn wait_a_turn() {
  if motion.is_players_turn { game.play_step(none) }
}

pub fn glide_or_pause() {
  if motion.is_gliding {
    motion.pause()
  } else if motion.can_glide {
    wait_a_turn()
    motion.glide()
  }
}

pub fn set_turn_by_turn(is_on: Bool) {
  @is_turn_by_turn = is_on
  if is_on and motion.is_gliding { motion.pause() }
}

pub fn pick(turn: Int) {
  game.move_along(turn)
  motion.pause_at_once()
}

pub fn step(turns: Int) {
  turn = game.star.turn + turns
  if 0 <= turn <= game.voyage.moves.size { pick(turn) }
}

pub fn play_or_pause() {
  if motion.is_playing { motion.pause() } else if game.has_later_turns { motion.play() }
}

pub fn take_back() {
  if not game.can_undo { return }
  game.take_back()
  motion.pause_at_once()
}

pub fn show_hint() {
  if not game.can_hint { return }
  hints.show(game.follow_hint())
  aim.at(:nothing)
  motion.pause_at_once()
}

pub fn open(chosen: Spot) {
  claim never uses Storage.set

  game.open(chosen)
  hints.forget()
  aim.at(:nothing)
  motion.pause_at_once()
}

// The four functions below each put another swim on the timeline, as a step for Undo. These are
// all of their differences.
//
//                    keeps any help   forgets a hint's mark   is saved at once
//   start_over       no               yes                     yes
//   show_kept_swim   no               yes                     no, since it already is
//   show_best        yes              no                      no, so a reload undoes it
//   open_link        yes              there's none yet        yes
fn swap_in(take other: Swim, is_pinned: Bool = false) {
  game.swap_in(other, is_pinned)
  motion.pause_at_once()
}

pub fn start_over() {
  if not game.can_restart { return }
  swap_in(Swim(game.level))
  hints.forget()
  game.keep_swim()
}

// The kept swim may not be the one on the screen, after "My best" or a move in another tab.
pub fn show_kept_swim() {
  claim never uses Storage.set

  swap_in(swims.resume(game.level))
  hints.forget()
}

pub fn show_best() {
  claim never uses Storage.set

  if game.best is some(best) { swap_in(best.with_help_of(game.swim)) }
}

// Gives false, and changes nothing, unless this is the text of a swim on the reef that's open.
pub fn open_link(text: Str) -> Bool {
  claim never uses Storage.set except [swims.keep]

  linked = read_link(text, game.level) else return false

  // The player's own turns are then saved nowhere, so Undo has to reach them from any distance.
  drops_turns = game.voyage.moves.size > 0 and game.voyage.moves != linked.voyage.moves
  swap_in(linked.with_help_of(game.swim), is_pinned: drops_turns)
  game.keep_swim()
  true
}
