// The game that's being played, and all that the player can do to it.
import extra/undo { History }
import ./draw/plane { Point, middle }
import ./draw/star { arm_toward }
import ./progress
import ./rules/attempt { Attempt }
import ./rules/forecast { Forecast }
import ./rules/hint { Hint }
import ./spot { Spot, hold_address, put_in_address }
import ./swims

const turns_per_second = 2.4

// The pointer is kept as a place, since the arm that's under it changes as the star moves.
pub type Aim = nothing | arm(Int) | place(Point)

pub var spot = Spot.from_address()
live chosen_level = @spot.level()
var attempt = swims.resume(@chosen_level)
pub live level = @attempt.level
pub live voyage = @attempt.voyage
pub live is_helped = @attempt.is_helped
pub live has_finished_alone = @attempt.has_finished_alone
pub live pearls = @attempt.pearls()

// Undo never leads back to a reef that the player has left.
tested claim @level == @chosen_level

// While the star glides, each turn follows the last by itself.
pub var is_gliding = false
pub var is_turn_by_turn = false

// The rules take a turn at once, and this is how many turns the picture has shown so far.
pub var playhead = F64(@voyage.now().turn)

var aim = Aim.nothing
var hint: Hint? = none
var history = History<Attempt>.new()

pub live swim = @voyage.now()
pub live is_won = @voyage.is_won()
pub live can_glide = @swim.can_glide(@level.reef)
pub live is_players_turn = not @is_won and not @is_gliding
pub live can_undo = @history.can_undo()
pub live can_restart = not @attempt.is_fresh()
live is_picture_behind = @playhead < F64(@swim.turn)
pub live is_finished = @is_won and not @is_picture_behind

// The picture never shows a turn that hasn't been played, or one that has been taken back.
tested claim 0.0 <= @playhead <= F64(@swim.turn)

// A hint applies only on the turn that it was given for.
live is_hinting = @hint is some(hint) and hint.voyage == @voyage
pub live hinted_arm: Int? = if @is_hinting { @hint?.arm } else { none }
pub live is_hinted_to_wait = @is_hinting and @hinted_arm is none

tested claim if @hinted_arm is some(arm) { can_twitch(arm) }

// No hint is ever shown for free.
tested claim if @is_hinting { @is_helped }

pub live pointed_arm: Int? = match @aim {
  :nothing => @hinted_arm
  :arm(arm) => arm
  :place(point) => arm_toward(@swim.crown, point - middle(@swim.at))
}

pub live aimed_arm: Int? = if @pointed_arm is some(arm) and can_twitch(arm) { arm } else { none }

// Where the star will go with the twitch that's being aimed, or else with none.
pub live course: Forecast? = if @is_players_turn and (@can_glide or @aimed_arm is not none) {
  Forecast(@level.reef, @swim, @aimed_arm)
} else {
  none
}

live ready_arms = List.filled_by(@swim.crown.arms.size, arm => arm).filter(arm => can_twitch(arm))
pub live choices = @ready_arms.map(arm => Forecast(@level.reef, @swim, arm))

pub fn open(chosen: Spot) {
  @spot = chosen
  @attempt = swims.resume(@chosen_level)
  @history.clear()
  @hint = none
  @aim = :nothing
  show_at_once()
  put_in_address(chosen)
}

pub fn aim_at(target: Aim) { @aim = target }

// The mouse and the focus can be on different arms, so leaving one keeps an aim at another.
pub fn stop_aiming_at(arm: Int) {
  if @aim == :arm(arm) { @aim = :nothing }
}

pub fn can_twitch(arm: Int) -> Bool { @is_players_turn and @swim.crown.can_twitch(arm) }

pub fn twitch(arm: Int) {
  if not can_twitch(arm) { return }
  @history.change(edit @attempt, it => it.play(arm))
  keep_swim()
  @is_gliding = not @is_turn_by_turn
}

pub fn wait_a_turn() {
  if not @is_players_turn { return }
  @history.change(edit @attempt, it => it.play(none))
  keep_swim()
}

pub fn glide_or_pause() {
  if @is_gliding {
    @is_gliding = false
  } else if @can_glide {
    wait_a_turn()
    @is_gliding = true
  }
}

pub fn set_turn_by_turn(is_on: Bool) {
  @is_turn_by_turn = is_on
  if is_on { @is_gliding = false }
}

// A glide is taken back together with whatever began it.
pub fn take_back() {
  var earlier = @attempt
  if not @history.undo(edit earlier) { return }
  @attempt = @attempt.back_to(earlier)
  keep_swim()
  show_at_once()
}

pub fn start_over() {
  if not @can_restart { return }
  @history.record(replace(edit @attempt, Attempt(@level)))
  keep_swim()
  @hint = none
  show_at_once()
}

// Undo can't take back the help, so a hint that leaves the star where it was isn't a step.
pub fn show_hint() {
  before = copy @attempt
  @hint = @attempt.follow_hint()
  if @voyage != before.voyage { @history.record(before) }
  keep_swim()
  @aim = :nothing
  show_at_once()
}

fn keep_swim() {
  swims.keep(@attempt)
  hold_address(@spot, @can_restart and not @is_won)
}

fn show_at_once() {
  @is_gliding = false
  @playhead = F64(@swim.turn)
}

task record_finish {
  run while @is_won

  progress.record(@attempt)
}

task move_playhead {
  run while @is_picture_behind or @is_gliding

  var last_frame = await Window.next_frame()
  loop {
    now = await Window.next_frame()

    // A hidden tab gets no frames, so a long gap counts as a short one.
    advance(min(now - last_frame, 250.0) / 1000.0)
    last_frame = now
  }
}

fn advance(seconds: F64) {
  // The picture hurries if it has fallen behind, and through turns in which nothing strokes.
  hurry = max(F64(@swim.turn) - @playhead, if @swim.crown.arms.has(:stroking) { 1.0 } else { 1.6 })
  wanted = @playhead + seconds * turns_per_second * hurry
  if @is_gliding and wanted >= F64(@swim.turn) {
    if @can_glide {
      @attempt.play(none)
      keep_swim()
    } else {
      @is_gliding = false
    }
  }

  @playhead = min(wanted, F64(@swim.turn))
}
