// The game that's being played, and all that the player can do to it.
import ./bests
import ./draw/plane { Point, middle }
import ./draw/star { arm_toward }
import ./progress
import ./rules/attempt { Attempt }
import ./rules/forecast { Forecast }
import ./rules/hint { Hint }
import ./rules/history { History }
import ./rules/link { can_link, read_link, write_link }
import ./spot { Spot, hold_address, put_in_address }
import ./swims

const turns_per_second = 2.4

// The pointer is kept as a place, since the arm that's under it changes as the star moves.
pub type Aim = nothing | arm(Int) | place(Point)

pub var spot = Spot.from_address()
live chosen_level = @spot.level()
var attempt = swims.resume(@chosen_level)
pub live level = @attempt.level
pub live voyage = @attempt.voyage
pub live is_helped = @attempt.is_helped
pub live has_finished_alone = @attempt.has_finished_alone
pub live pearls = @attempt.pearls()

// Undo never leads back to a reef that the player has left.
tested claim @level == @chosen_level

// Unless the star is paused, each turn follows the last by itself. A glide waits on each, and Play
// does what the timeline has.
type Motion = paused | gliding | playing

var motion = Motion.paused
pub live is_gliding = @motion == :gliding
pub live is_playing = @motion == :playing
pub var is_turn_by_turn = false

// The rules take a turn at once, and this is how many turns the picture has shown so far.
pub var playhead = F64(@attempt.shown)

// Whether the star came to its turn along the timeline, and not by a twitch or a wait.
pub var is_browsing = false

var aim = Aim.nothing
var hint: Hint? = none
var history = History()

// The step that a link made is pinned until the player has their own swim back.
pub live has_replaced_swim = @history.pinned() is not none

task notice_swim_is_back {
  run while @motion == :paused and @history.pinned()?.voyage.moves == @voyage.moves

  @history.unpin()
}

pub live swim = @attempt.swim()
pub live is_won = @attempt.shows_finish()
pub live has_later_turns = @swim.turn < @voyage.moves.size
pub live can_glide = @swim.can_glide(@level.reef) and not @is_playing
pub live is_players_turn = not @is_won and @motion == :paused
pub live can_undo = @history.can_undo()
pub live can_restart = not @attempt.is_fresh()
pub live can_hint = @attempt.can_hint()
pub live can_copy_link = @motion == :paused and can_link(@attempt)
live best = bests.offered(@level)
pub live has_best = @best is not none
live is_picture_behind = @playhead < F64(@swim.turn)
pub live is_finished = @is_won and not @is_picture_behind

// The picture never shows a turn that hasn't been played, or one that has been taken back.
tested claim 0.0 <= @playhead <= F64(@swim.turn)

// A hint applies only while the star is paused on the turn that it was given for.
live is_hinting =
  @is_players_turn and @hint is some(hint) and not @has_later_turns and hint.voyage == @voyage

pub live hinted_arm: Int? = if @is_hinting { @hint?.arm } else { none }

pub live hint_went_back_to: Int? = if @is_hinting and @hint?.has_gone_back == true {
  @hint?.kept
} else {
  none
}

pub live is_hinted_to_wait = @is_hinting and @hinted_arm is none

tested claim if @hinted_arm is some(arm) { can_twitch(arm) }

// No hint is ever shown for free.
tested claim if @is_hinting { @is_helped }

pub live pointed_arm: Int? = match @aim {
  :nothing => @hinted_arm
  :arm(arm) => arm
  :place(point) => arm_toward(@swim.crown, point - middle(@swim.at))
}

pub live aimed_arm: Int? = if @pointed_arm is some(arm) and can_twitch(arm) { arm } else { none }

// Where the star will go with the twitch that's being aimed, or else with none.
pub live course: Forecast? = if @is_players_turn and (@can_glide or @aimed_arm is not none) {
  Forecast(@level.reef, @swim, @aimed_arm)
} else {
  none
}

live ready_arms = List.filled_by(@swim.crown.arms.size, arm => arm).filter(arm => can_twitch(arm))
pub live choices = @ready_arms.map(arm => Forecast(@level.reef, @swim, arm))

pub fn open(chosen: Spot) {
  claim never uses Storage.set

  @spot = chosen
  @attempt = swims.resume(@chosen_level)
  @history = History()
  @hint = none
  @aim = :nothing
  show_at_once()
  put_in_address(chosen)
}

// Even on the reef that's open, the kept swim may not be the one on the screen, after "My best" or
// a move in another tab. The player hasn't left that reef, so Undo still works there.
pub fn open_kept_swim(chosen: Spot) {
  claim never uses Storage.set

  if chosen != @spot { return open(chosen) }
  swap_in(swims.resume(@level))
  @hint = none
}

pub fn aim_at(target: Aim) { @aim = target }

// The mouse and the focus can be on different arms, so leaving one keeps an aim at another.
pub fn stop_aiming_at(arm: Int) {
  if @aim == :arm(arm) { @aim = :nothing }
}

pub fn can_twitch(arm: Int) -> Bool { @is_players_turn and @swim.crown.can_twitch(arm) }

pub fn twitch(arm: Int) {
  if not can_twitch(arm) { return }
  @history.record(@attempt)
  play_turn(arm)
  if not @is_turn_by_turn { @motion = :gliding }
}

pub fn wait_a_turn() {
  if not @is_players_turn { return }
  @history.record(@attempt)
  play_turn(none)
}

// A finish earns something only as it's first swum.
fn play_turn(twitched: Int?) {
  is_repeat = @attempt.repeats(twitched)
  @attempt.play(twitched)
  @is_browsing = false
  if is_repeat { return keep_place() }
  keep_swim()
  if @is_won {
    progress.record(@attempt)
    bests.record(@attempt)
  }
}

pub fn glide_or_pause() {
  if @is_gliding {
    @motion = :paused
  } else if @can_glide {
    wait_a_turn()
    @motion = :gliding
  }
}

pub fn pick(turn: Int) {
  move_along(turn)
  show_at_once()
}

pub fn step(turns: Int) {
  turn = @swim.turn + turns
  if 0 <= turn <= @voyage.moves.size { pick(turn) }
}

pub fn play_or_pause() {
  if @is_playing { @motion = :paused } else if @has_later_turns { @motion = :playing }
}

// Picking, stepping and Play all go by this.
fn move_along(turn: Int) {
  claim never uses Storage.set except [swims.keep]

  if turn == @swim.turn { return }
  @attempt.pick(turn)
  @is_browsing = true
  keep_place()
}

pub fn set_turn_by_turn(is_on: Bool) {
  @is_turn_by_turn = is_on
  if is_on and @is_gliding { @motion = :paused }
}

// A glide is taken back together with whatever began it.
pub fn take_back() {
  earlier = @history.undo(@attempt) else return
  is_same_timeline = earlier.voyage.moves == @voyage.moves
  @attempt = earlier
  if is_same_timeline { keep_place() } else { keep_swim() }
  show_at_once()
}

// Puts another swim on the timeline, paused. That's a step for Undo, unless it's the very same one.
// Its callers say what else they do: whether the help stays, the mark goes, or the swim is saved.
fn swap_in(take other: Attempt, is_pinned: Bool = false) {
  if other != @attempt {
    @history.record(replace(edit @attempt, other), is_pinned: is_pinned)
  }

  show_at_once()
}

pub fn start_over() {
  if not @can_restart { return }
  swap_in(Attempt(@level))
  @hint = none
  keep_swim()
}

// This saves nothing, so a reload brings back the swim that it replaces.
pub fn show_best() {
  claim never uses Storage.set

  if @best is some(best) { swap_in(best.with_help_of(@attempt)) }
}

// The address that opens this swim, while "Copy link" is offered.
pub fn link() -> Text? {
  if @can_copy_link { @spot.address_with(write_link(@attempt)) } else { none }
}

// Gives false, and changes nothing, unless this is the text of a swim on the reef that's open.
pub fn open_link(text: Str) -> Bool {
  claim never uses Storage.set except [swims.keep]

  linked = read_link(text, @level) else return false
  drops_turns = @voyage.moves.size > 0 and @voyage.moves != linked.voyage.moves
  swap_in(linked.with_help_of(@attempt), is_pinned: drops_turns)
  keep_swim()
  true
}

// Undo can't take back the help, so a hint that leaves the star where it was isn't a step.
pub fn show_hint() {
  if not @can_hint { return }
  before = copy @attempt
  @hint = @attempt.follow_hint()
  @history.note_hint()
  if @voyage != before.voyage or @swim.turn != before.shown { @history.record(before) }
  keep_swim()
  @aim = :nothing
  show_at_once()
}

fn keep_swim() {
  swims.keep(@attempt)
  hold_address(@spot, @can_restart and not @voyage.is_won())
}

// This is for when only the turn that's shown has changed. A timeline that ends in a finish isn't
// kept, and looking through one leaves whatever is, such as the swim that "My best" replaced.
fn keep_place() {
  if not @voyage.is_won() { keep_swim() }
}

fn show_at_once() {
  @motion = :paused
  @playhead = F64(@swim.turn)
}

task move_playhead {
  run while @is_picture_behind or @motion != :paused

  var last_frame = await Window.next_frame()
  loop {
    now = await Window.next_frame()

    // A hidden tab gets no frames, so a long gap counts as a short one.
    advance(min(now - last_frame, 250.0) / 1000.0)
    last_frame = now
  }
}

fn advance(seconds: F64) {
  // The picture hurries if it has fallen behind, and through turns in which nothing strokes.
  hurry = max(F64(@swim.turn) - @playhead, if @swim.crown.arms.has(:stroking) { 1.0 } else { 1.6 })
  wanted = @playhead + seconds * turns_per_second * hurry
  if wanted >= F64(@swim.turn) {
    match @motion {
      :gliding if @can_glide => play_turn(none)
      :playing if @has_later_turns => move_along(@swim.turn + 1)
      else => @motion = :paused
    }
  }

  @playhead = min(wanted, F64(@swim.turn))
}
