// The buttons that move time forward and back.
import icons { Icon }
import ../game

pub view Controls() {
  <div class="controls">
    <button id="wait" aria-disabled={not game.is_players_turn} on.click={game.wait_a_turn()}>
      <Icon name={icons.step_forward}/>"Wait"
    </button>
    <button aria-disabled={not game.can_glide} on.click={game.glide_or_pause()}>
      if game.is_gliding {
        <Icon name={icons.pause}/>"Pause"
      } else {
        <Icon name={icons.play}/>"Glide"
      }
    </button>
    <button aria-disabled={not game.can_undo} on.click={game.take_back()}>
      <Icon name={icons.undo_2}/>"Undo"
    </button>
    <button aria-disabled={not game.can_restart} on.click={game.start_over()}>
      <Icon name={icons.rotate_ccw}/>"Restart"
    </button>
    <label>
      <input
        type="checkbox"
        role="switch"
        checked={game.is_turn_by_turn}
        on.change={game.set_turn_by_turn(checked)}
      />
      "Turn by turn"
    </label>
  </div>
}
