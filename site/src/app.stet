// A puzzle in which a feather star swims through a reef, one twitch at a time.
import icons { Icon }
import ./game
import ./views/controls { Controls }
import ./views/dial { Dial }
import ./views/finish { Finish }
import ./views/panel { Brief, Caption, Tally }
import ./views/reef_list { ReefList }
import ./views/stage { Stage }

var shows_reefs = false

view Page() {
  <main class="game dark">
    <header>
      <h1>"Swimming With Every Arm"</h1>
      <button class="ghost" aria-label="Hint" on.click={game.show_hint()}>
        <Icon name={icons.lightbulb}/><span class="wide-only">"Hint"</span>
      </button>
      <button class="ghost" aria-label="Reefs" on.click={@shows_reefs = true}>
        <Icon name={icons.map}/><span class="wide-only">"Reefs"</span>
      </button>
    </header>
    <Brief/>
    <Stage/>
    <Caption/>
    if game.is_finished { <Finish/> }
    <Tally/>
    <Dial/>
    <Controls/>
    if @shows_reefs { <ReefList on.close={@shows_reefs = false}/> }
  </main>
}
