import widgets/dialog
import widgets/shortcuts
import ../keys

pub view Help(on.close) {
  <dialog.Dialog class="help" aria-label="The rules" on.close={on.close()}>
    <header>
      <h2>"How to swim"</h2>
      <button class="ghost" on.click={on.close()}>"Close"</button>
    </header>
    <div class="pages">
      <div>
        <p>
          "You're a feather star. Catch all the food and come to rest on the perch, a white "
          "shell, in as few twitches as you can. Match par for three pearls."
        </p>
        <h3>"A stroke spreads"</h3>
        <p>
          "Each turn you may twitch one rested arm. It strokes, and on the next turn so do its "
          "rested neighbors, until the waves meet and die out. An arm is gold when it's rested, "
          "white as it strokes, and then red and tired for a turn."
        </p>
        <h3>"Pushes add up"</h3>
        <p>
          "Each stroking arm pushes you one cell the way that it points, so opposite arms cancel. "
          "You stop at the first coral in your path, and lose the rest of that push."
        </p>
        <h3>"Food drifts"</h3>
        <p>
          "Food moves one stop along its green circuit each turn. Your arms catch any within a cell "
          "of you, and waiting for it costs nothing."
        </p>
        <h3>"Look before you twitch"</h3>
        <p>
          "Point along an arm, or hold a finger on the water, to see its path. The numbers show "
          "where you'll be on each turn. A blue outline is where you'll stop, a green ring is a "
          "catch, and a pink outline is coral that you'll bump."
        </p>
        <h3>"Try another turn"</h3>
        <p>
          "The timeline has every turn of your swim, with the twitches in gold. Pick any turn, step "
          "Back and Forward, or Play the rest. A different twitch or wait drops the later turns, "
          "and Undo brings them back."
        </p>
        <h3>"Improve on your best"</h3>
        <p>
          "My best puts the swim behind your best score on the timeline, to watch or to change. "
          "Undo brings back the swim that it replaced."
        </p>
        <h3>"Hints cost pearls"</h3>
        <p>
          "Hint goes back only as far as par needs, and marks the arm to twitch next. "
          "Once you press it, the swim is helped and earns one pearl, even if you undo. Restart "
          "to swim alone. A reef never loses the pearls that it has earned."
        </p>
        <h3>"Your swim is kept"</h3>
        <p>
          "Reload, or look at another reef, and your swim will be waiting, paused, with its "
          "whole timeline. Play or Glide carries on. Restart forgets it, and so does a finish. "
          "Reefs lists the last 20 wild reefs where you've left a swim."
        </p>
        <h3>"Carry a swim away"</h3>
        <p>
          "Copy link takes a paused, unfinished swim of up to 1,000 turns to another browser, or to "
          "a friend. Opening the link replaces the swim on that reef, and Undo brings that one "
          "back, until you reload or leave the reef. If either swim was helped, the link opens as "
          "helped."
        </p>
      </div>
      <div class="wide-only"><shortcuts.Sheet commands={keys.commands}/></div>
    </div>
  </dialog.Dialog>
}
