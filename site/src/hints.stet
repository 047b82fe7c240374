// The latest hint, and what it shows.
import ./game
import ./motion
import ./rules/hint { Hint }

var hint: Hint? = none

// A hint applies only while the star is paused on the turn that it was given for.
live is_showing = motion.is_players_turn
  and @hint is some(hint)
  and not game.has_later_turns
  and hint.voyage == game.voyage

pub live marked_arm: Int? = if @is_showing { @hint?.arm } else { none }
pub live says_to_wait = @is_showing and @marked_arm is none

pub live went_back_to: Int? = if @is_showing and @hint?.has_gone_back == true {
  @hint?.kept
} else {
  none
}

tested claim if @marked_arm is some(arm) { motion.can_twitch(arm) }

// No hint is ever shown for free.
tested claim if @is_showing { game.is_helped }

pub fn show(take hint: Hint) { @hint = hint }

pub fn forget() { @hint = none }
