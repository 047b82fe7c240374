import widgets/dialog
import widgets/shortcuts
import ../keys

pub view Help(on.close) {
  <dialog.Dialog class="help" aria-label="The rules" on.close={on.close()}>
    <header>
      <h2>"How to swim"</h2>
      <button class="ghost" on.click={on.close()}>"Close"</button>
    </header>
    <div class="pages">
      <div>
        <p>
          "You're a feather star. Catch all the food and come to rest on the perch, in as few "
          "twitches as you can. Match par for three pearls."
        </p>
        <h3>"A stroke spreads"</h3>
        <p>
          "Each turn you may twitch one rested arm. It strokes, and on the next turn so do its "
          "rested neighbors, until the waves meet and die out. An arm is gold when it's rested, "
          "white as it strokes, and then red and tired for a turn."
        </p>
        <h3>"Pushes add up"</h3>
        <p>
          "Each stroking arm pushes you one cell the way that it points, so opposite arms cancel. "
          "You stop at the first coral in your path, and lose the rest of that push."
        </p>
        <h3>"Food drifts"</h3>
        <p>"Your arms catch any food within a cell of you. Waiting for it costs nothing."</p>
        <h3>"Look before you twitch"</h3>
        <p>
          "Point along an arm, or hold a finger on the water, to see its path. A blue outline is "
          "where you'll stop, a green ring is a catch, and a pink outline is coral that you'll bump."
        </p>
        <h3>"Hints cost pearls"</h3>
        <p>
          "Once you press Hint, the swim is helped and earns one pearl, even if you undo. Restart "
          "to swim alone. A reef never loses the pearls that it has earned."
        </p>
        <h3>"Your swim is kept"</h3>
        <p>
          "Reload, or look at another reef, and your swim will be waiting, paused. Glide carries "
          "on. Restart forgets it, and so does a finish."
        </p>
      </div>
      <div class="wide-only"><shortcuts.Sheet commands={keys.commands}/></div>
    </div>
  </dialog.Dialog>
}
