// Links that carry a swim to another browser.
import widgets/toasts
import ./game
import ./spot { drop_swim_from_address, swim_in_address }

// The swim leaves the address, or a reload would put it back over whatever has been played since.
pub fn open_from_address() {
  text = swim_in_address() else return
  drop_swim_from_address()
  if not game.open_link(text) {
    toasts.show("Couldn't read the link. It may have been cut short.", kind: :error, duration: 0s)
  }
}
