// A puzzle in which a feather star swims through a reef, one twitch at a time.
import icons { Icon }
import widgets/toasts
import ./bests
import ./game
import ./keys
import ./links
import ./motion
import ./player
import ./progress
import ./sound
import ./swims
import ./views/controls { Controls }
import ./views/dial { Dial }
import ./views/finish { Finish }
import ./views/help { Help }
import ./views/link_dialog { LinkDialog }
import ./views/panel { Brief, Caption, Tally }
import ./views/reef_list { ReefList }
import ./views/shield { Shield }
import ./views/stage { Stage }
import ./views/timeline { Timeline }

// No handler saves anything but a finish, a swim, or whether the sound is on.
claim never uses Storage.set except [progress.record, bests.record, swims.keep, sound.toggle]

var shows_reefs = false
var shows_help = false

task open_link { links.open_from_address() }

fn close_dialog() {
  @shows_reefs = false
  @shows_help = false
  links.dismiss()
  shield.raise()
}

view Page() {
  <main
    class="game dark"
    on.pointerup={sound.wake()}
    on.keydown={
      sound.wake()
      keys.press(event)
    }
  >
    <header>
      <h1>"Swimming With Every Arm"</h1>
      <HeaderButton label="Hint" is_offered={game.can_hint} on.press={player.show_hint()}>
        <Icon name={icons.lightbulb}/>
      </HeaderButton>
      <HeaderButton label="Reefs" on.press={@shows_reefs = true}>
        <Icon name={icons.map}/>
      </HeaderButton>
      <HeaderButton label="How to play" on.press={@shows_help = true}>
        <Icon name={icons.book_open}/>
      </HeaderButton>
      <HeaderButton label={if sound.is_on { "Mute" } else { "Unmute" }} on.press={sound.toggle()}>
        <Icon name={if sound.is_on { icons.volume_2 } else { icons.volume_x }}/>
      </HeaderButton>
    </header>
    <Brief/>
    <Stage/>
    <Caption/>
    if motion.has_shown_finish { <Finish/> }
    <Timeline/>
    <Tally/>
    <Dial/>
    <Controls/>
    if @shows_reefs { <ReefList on.close={close_dialog()}/> }
    if @shows_help { <Help on.close={close_dialog()}/> }
    if links.refused is some(link) { <LinkDialog link={link} on.close={close_dialog()}/> }
    <toasts.ToastList/>
    <Shield/>
  </main>
}

// A phone has room only for the icon.
view HeaderButton(label: Str, is_offered: Bool = true, children: view(), on.press) {
  <button class="ghost" aria-label={label} aria-disabled={not is_offered} on.click={on.press()}>
    children()
    <span class="wide-only">{label}</span>
  </button>
}
