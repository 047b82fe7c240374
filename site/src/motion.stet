// The animation's clock: whether turns follow by themselves, and how far the picture has got.
import ./game

const turns_per_second = 2.4

// Unless the star is paused, each turn follows the last by itself. A glide waits on each, and Play
// does what the timeline has.
type Motion = paused | gliding | playing

var motion = Motion.paused
pub live is_paused = @motion == :paused
pub live is_gliding = @motion == :gliding
pub live is_playing = @motion == :playing

// The rules take a turn at once, and this is how many turns the picture has shown so far.
pub var playhead = F64(game.swim.shown)
live is_picture_behind = @playhead < F64(game.star.turn)
pub live has_shown_finish = game.is_won and not @is_picture_behind

// The picture never shows a turn that hasn't been played, or one that has been taken back.
tested claim 0.0 <= @playhead <= F64(game.star.turn)

pub live is_players_turn = not game.is_won and @is_paused
pub live can_glide = game.star.can_glide(game.level.reef) and not @is_playing

pub fn can_twitch(arm: Int) -> Bool { @is_players_turn and game.star.crown.can_twitch(arm) }

pub fn glide() { @motion = :gliding }

pub fn play() { @motion = :playing }

// The picture goes on to the end of the turn.
pub fn pause() { @motion = :paused }

pub fn pause_at_once() {
  pause()
  @playhead = F64(game.star.turn)
}

task move_playhead {
  run while @is_picture_behind or not @is_paused

  var last_frame = await Window.next_frame()
  loop {
    now = await Window.next_frame()

    // A hidden tab gets no frames, so a long gap counts as a short one.
    advance(min(now - last_frame, 250.0) / 1000.0)
    last_frame = now
  }
}

fn advance(seconds: F64) {
  // The picture hurries if it has fallen behind, and through turns in which nothing strokes.
  is_stroking = game.star.crown.arms.has(:stroking)
  hurry = max(F64(game.star.turn) - @playhead, if is_stroking { 1.0 } else { 1.6 })
  wanted = @playhead + seconds * turns_per_second * hurry
  if wanted >= F64(game.star.turn) {
    match @motion {
      :gliding if @can_glide => game.play_turn(none)
      :playing if game.has_later_turns => game.move_along(game.star.turn + 1)
      else => pause()
    }
  }

  @playhead = min(wanted, F64(game.star.turn))
}
