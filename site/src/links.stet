// Links that carry a swim to another browser.
import browser
import widgets/toasts
import ./game
import ./motion
import ./player
import ./rules/link { can_link, write_link }
import ./spot { drop_swim_from_address, swim_in_address }
import ./views/shield

// A link that the browser wouldn't copy, which is shown until it's dismissed.
pub var refused: Text? = none

pub live can_copy = motion.is_paused and can_link(game.swim)

pub action copy_link() {
  skip if running

  claim never uses Storage.set

  if not @can_copy { return }
  link = "{window.origin}{game.spot.address_with(write_link(game.swim))}"
  if await Clipboard.write(link) {
    toasts.show("Link copied.", kind: :success)
  } else {
    @refused = link
  }
}

pub fn dismiss() { @refused = none }

// The swim leaves the address, or a reload would put it back over whatever has been played since.
pub fn open_from_address() {
  text = swim_in_address() else return
  drop_swim_from_address()
  if not player.open_link(text) {
    toasts.show("Couldn't read the link.", kind: :error, duration: 0s)
  }
}

// The swim that a link replaced is pinned in Undo's history until the player has it back.
task notice_swim_is_back {
  run while motion.is_paused and game.is_pinned_swim_back

  game.unpin()
}

// Only a toast with a button goes away when its task is stopped.
task tell_of_replaced_swim {
  run while game.has_pinned_swim

  _ = await toasts.show_with_button(
    "The link replaced your swim. Undo brings yours back, until you reload or leave the reef.",
    "OK",
    kind: :warning,
    duration: 0s,
  )
  shield.raise()
}
