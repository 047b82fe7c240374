// A puzzle in which a feather star swims through a reef, one twitch at a time.
import ./views/controls { Controls }
import ./views/dial { Dial }
import ./views/panel { Brief, Caption, Tally }
import ./views/stage { Stage }

view Page() {
  <main class="game dark">
    <header><h1>"Swimming With Every Arm"</h1></header>
    <Brief/>
    <Stage/>
    <Caption/>
    <Tally/>
    <Dial/>
    <Controls/>
  </main>
}
