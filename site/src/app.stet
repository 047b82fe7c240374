// A puzzle in which a feather star swims through a reef, one twitch at a time.
import ./views/stage { Stage }

view Page() {
  <main class="game dark">
    <header><h1>"Swimming With Every Arm"</h1></header>
    <Stage/>
  </main>
}
