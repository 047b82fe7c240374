// Which arm the player is pointing at, and where each twitch would lead.
import ./draw/plane { Point, middle }
import ./draw/star { arm_toward }
import ./game
import ./hints
import ./motion
import ./rules/forecast { Forecast }

// The pointer is kept as a place, since the arm that's under it changes as the star moves.
pub type Target = nothing | arm(Int) | place(Point)

var target = Target.nothing

pub live pointed_arm: Int? = match @target {
  :nothing => hints.marked_arm
  :arm(arm) => arm
  :place(point) => arm_toward(game.star.crown, point - middle(game.star.at))
}

// The arm that's pointed at, if it can be twitched now.
pub live arm: Int? = if @pointed_arm is some(arm) and motion.can_twitch(arm) { arm } else { none }

// Where the star will go with the twitch that's being aimed, or else with none.
pub live course: Forecast? = if motion.is_players_turn and (motion.can_glide or @arm is not none) {
  Forecast(game.level.reef, game.star, @arm)
} else {
  none
}

live ready_arms =
  List.filled_by(game.star.crown.arms.size, arm => arm).filter(arm => motion.can_twitch(arm))

pub live choices = @ready_arms.map(arm => Forecast(game.level.reef, game.star, arm))

pub fn at(target: Target) { @target = target }

// The mouse and the focus can be on different arms, so leaving one keeps an aim at another.
pub fn leave(arm: Int) {
  if @target == :arm(arm) { @target = :nothing }
}
