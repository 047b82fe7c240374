// The keyboard's shortcuts.
import widgets/shortcuts { Command, Listener }
import ./aim
import ./game
import ./hints
import ./player

pub type Shortcut =
  | aim_left
  | aim_right
  | twitch
  | wait
  | glide
  | turn_by_turn
  | back
  | forward
  | play
  | best
  | undo
  | restart
  | hint

pub const commands: List<Command<Shortcut>> = [
  Command { id: :aim_right, label: "Aim at the next arm", keys: "right" },
  Command { id: :aim_left, label: "Aim at the one before", keys: "left" },
  Command { id: :twitch, label: "Twitch", keys: "up" },
  Command { id: :wait, label: "Wait a turn", keys: "down" },
  Command { id: :glide, label: "Glide or pause", keys: "g" },
  Command { id: :turn_by_turn, label: "Turn by turn", keys: "t" },
  Command { id: :back, label: "Back a turn", keys: "b" },
  Command { id: :forward, label: "Forward a turn", keys: "f" },
  Command { id: :play, label: "Play or pause", keys: "p" },
  Command { id: :best, label: "My best", keys: "m" },
  Command { id: :undo, label: "Undo", keys: "z" },
  Command { id: :restart, label: "Restart", keys: "r" },
  Command { id: :hint, label: "Hint", keys: "h" },
]

var listener = Listener()

pub fn press(event: KeyEvent) {
  shortcut = @listener.press(event, commands) else return
  match shortcut {
    :aim_left => aim_at((aim.pointed_arm else 0) - 1)
    :aim_right => aim_at((aim.pointed_arm else -1) + 1)
    :twitch => if aim.arm is some(arm) { player.twitch(arm) }
    :wait => player.wait_a_turn()
    :glide => player.glide_or_pause()
    :turn_by_turn => player.set_turn_by_turn(not player.is_turn_by_turn)
    :back => player.step(-1)
    :forward => player.step(1)
    :play => player.play_or_pause()
    :best => player.show_best()
    :undo => player.take_back()
    :restart => player.start_over()
    :hint => show_hint()
  }
}

// The focus goes to what the hint says to do, so that Enter does it.
fn show_hint() {
  if not game.can_hint { return }
  player.show_hint()
  if hints.marked_arm is some(arm) { aim_at(arm) } else { Window.focus("wait") }
}

// The arm's button takes the focus too, so that a screen reader names it and Enter twitches it.
fn aim_at(place_in_ring: Int) {
  arm = place_in_ring.floor_mod(game.star.crown.arms.size)
  aim.at(:arm(arm))
  Window.focus("arm-{arm}")
}
