// The buttons that move time forward and back.
import icons { Icon }
import ../game
import ../motion
import ../player

pub view Controls() {
  <div class="controls">
    <button id="wait" aria-disabled={not motion.is_players_turn} on.click={player.wait_a_turn()}>
      <Icon name={icons.step_forward}/>"Wait"
    </button>
    <button aria-disabled={not motion.can_glide} on.click={player.glide_or_pause()}>
      if motion.is_gliding {
        <Icon name={icons.pause}/>"Pause"
      } else {
        <Icon name={icons.play}/>"Glide"
      }
    </button>
    <button aria-disabled={not game.can_undo} on.click={player.take_back()}>
      <Icon name={icons.undo_2}/>"Undo"
    </button>
    <button aria-disabled={not game.can_restart} on.click={player.start_over()}>
      <Icon name={icons.rotate_ccw}/>"Restart"
    </button>
    <label>
      <input
        type="checkbox"
        role="switch"
        checked={player.is_turn_by_turn}
        on.change={player.set_turn_by_turn(checked)}
      />
      "Turn by turn"
    </label>
  </div>
}
