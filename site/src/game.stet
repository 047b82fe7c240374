// The reef that's open, the swim on its timeline, and the steps that Undo can take back. Buttons
// and keys go through player.stet, which keeps the picture, the hint and the aim in step with
// these.
import ./bests
import ./progress
import ./rules/hint { Hint }
import ./rules/history { History }
import ./rules/swim { Swim }
import ./spot { Spot, hold_address, put_in_address }
import ./swims

pub var spot = Spot.from_address()
live chosen_level = @spot.level()
pub var swim = swims.resume(@chosen_level)
var history = History()

// Whether the star came to its turn along the timeline, and not by a twitch or a wait.
pub var is_browsing = false

pub live level = @swim.level
pub live voyage = @swim.voyage
pub live star = @swim.star()
pub live is_helped = @swim.is_helped
pub live has_finished_alone = @swim.has_finished_alone
pub live pearls = @swim.pearls()
pub live is_won = @swim.shows_finish()
pub live has_later_turns = @star.turn < @voyage.moves.size
pub live can_undo = @history.can_undo()
pub live can_restart = not @swim.is_fresh()
pub live can_hint = @swim.can_hint()
pub live best = bests.offered(@level)
pub live has_pinned_swim = @history.pinned() is not none
pub live is_pinned_swim_back = @history.pinned()?.voyage.moves == @voyage.moves

// Undo never leads back to a reef that the player has left.
tested claim @level == @chosen_level

pub fn open(chosen: Spot) {
  @spot = chosen
  @swim = swims.resume(@chosen_level)
  @history = History()
  put_in_address(chosen)
}

// A twitch or a wait that the player chose, which is a step for Undo.
pub fn play_step(twitched: Int?) {
  @history.record(@swim)
  play_turn(twitched)
}

// A finish earns something only as it's first swum.
pub fn play_turn(twitched: Int?) {
  is_repeat = @swim.repeats(twitched)
  @swim.play(twitched)
  @is_browsing = false
  if is_repeat { return keep_place() }
  keep_swim()
  if @is_won {
    progress.record(@swim)
    bests.record(@swim)
  }
}

// Picking, stepping and Play all go by this.
pub fn move_along(turn: Int) {
  claim never uses Storage.set except [swims.keep]

  if turn == @star.turn { return }
  @swim.pick(turn)
  @is_browsing = true
  keep_place()
}

// Undo can't take back the help, so a hint that leaves the star where it was isn't a step.
pub fn follow_hint() -> Hint {
  before = copy @swim
  hint = @swim.follow_hint()
  @history.note_hint()
  if @voyage != before.voyage or @star.turn != before.shown { @history.record(before) }
  keep_swim()
  hint
}

// This is a step for Undo, unless it's the very same swim. It saves nothing.
pub fn swap_in(take other: Swim, is_pinned: Bool) {
  if other != @swim {
    @history.record(replace(edit @swim, other), is_pinned: is_pinned)
  }
}

pub fn unpin() { @history.unpin() }

// A glide is taken back together with whatever began it.
pub fn take_back() {
  earlier = @history.undo(@swim) else panic("there's no step to undo")
  is_same_timeline = earlier.voyage.moves == @voyage.moves
  @swim = earlier
  if is_same_timeline { keep_place() } else { keep_swim() }
}

pub fn keep_swim() {
  swims.keep(@swim)
  hold_address(@spot, @can_restart and not @voyage.is_won())
}

// This is for when only the turn that's shown has changed. A timeline that ends in a finish isn't
// kept, and looking through one leaves whatever is, such as the swim that "My best" replaced.
fn keep_place() {
  if not @voyage.is_won() { keep_swim() }
}
