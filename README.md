# Swimming With Every Arm

A puzzle in a web page. You're a feather star: twitch one arm, and the stroke spreads around your
body and pushes you through the reef along a curling path. Catch all the drifting food and come to
rest on the perch, in as few twitches as you can.

There are sixteen charted reefs, for stars with six, twelve and eighteen arms and some that have
lost one or two, and then thousands of wild reefs that are grown from a number.

It's written in Stet, whose pages are experimental, and has been tried only in Chromium.

    stet run --watch    # serves it on this computer, and needs Node 22.15 or later
    stet test           # needs Chromium too, and --scripts also opens the built site in it
    stet prove
    stet release        # writes the site to site/dist

## How to play

- **Point along an arm** to see the path that it would swim, with its direction and its turns, and
  **click** to twitch it. With a finger, slide around to look and lift to twitch, or lift on the
  body to call it off. Of several fingers, the last to touch is the one that counts.
- The ring of buttons has one for each arm. ← and → aim, and ↑ twitches. In a wide window, "How to
  play" lists the other keys.
- After a twitch, the star **glides** until its arms have rested. To twitch again in the middle of a
  wave, press **Pause** or switch on **Turn by turn**.
- In open water, a whole star's wave brings it back to where it began. To get anywhere, push against
  coral.
- The **timeline** has every turn of your swim, with the twitches in gold. Pick a turn on its strip
  or its slider, step **Back** and **Forward**, or **Play** the later turns. Do something else on
  any turn, and the swim goes on from there.
- **My best** puts the swim behind your best score on the timeline, to watch or to change.
- **Wait** and **Undo** are free, and Undo goes back up to 1,000 steps. **Hint** keeps as much of
  your swim as can still make par, and marks the next twitch, or tells you when all that's left is
  to wait.
- Par earns three pearls, up to two twitches more earns two, and any other finish earns one. A swim
  on which Hint was pressed is **helped**, and earns one pearl whatever its twitches. **Restart** to
  swim alone.
- The browser keeps your pearls, and each reef's unfinished swim. That comes back paused after a
  reload or a look at another reef, and **Glide** carries on. **Reefs** lists the wild reefs that
  have one.
- **Copy link** carries an unfinished swim to another browser, or to a friend. Opening the link
  takes the place of the swim on that reef, and Undo brings that one back, until you reload or leave
  the reef.

## The rules

From SPEC.md:

1. An arm strokes only when it's rested, and either twitched or next to one that just stroked.
2. The body's movement is the exact sum of the pushes, so opposite arms cancel.
3. The body stops at the first coral in its path.

Where the spec is silent, the page has decided:

- Arms grow on six rays, one for each direction of the honeycomb. A stroke pushes the body one cell
  the way that its ray points.
- An arm is tired for one turn after it strokes. A lost arm never strokes, so no wave crosses it.
- The page takes no twitch that would change nothing, as of an arm that a wave is about to reach.
- A move's path is the cells along a straight line. Where that runs exactly between two, it keeps to
  the right. Everything outside the water is coral.
- Each turn, food drifts one cell round its circuit. It's then caught if it's within one cell of any
  cell that the body was in during that turn.
- The star has settled when the food is all eaten, the body is on the perch, and no wave has an arm
  left to reach.

### What must always hold

- A swim that comes back is exactly the one that was left, and is one that the rules can play from
  that reef's start.
- A helped swim never earns more than one pearl, whatever is pressed or reloaded along the way.
- Nothing that's done on the page lowers the pearls that any reef has earned.
- Any turn that's picked is exactly as it was when it was played. Picking, stepping and Play never
  change the timeline, a score or a best swim. Nor does any arrow key on the slider.
- A best swim that's offered is played by the rules, and finishes in exactly the best score.
- Hint goes back no further than par needs, and doing what it says finishes in par.
- An arm that a hint marks can be twitched at that moment.
- Choosing a reef, by one click or two, changes no kept swim.
- Every wild swim that's kept can be reached from Reefs.
- A link opens exactly the turns that were copied, and never a swim that the rules couldn't play.
- Copying or opening a link, even a damaged one, changes no score, no best swim, and no swim on any
  other charted reef.
- Whenever the window has room for the reef, the picture has its water and coral, the star, the perch
  and the food that's left, however the page was opened or resized. A window with no room, such as
  300 by 200, isn't an error, and the picture is back as soon as there's room.
- If the browser restarts its graphics, the whole picture is back within two seconds, with nothing
  pressed and the swim unchanged.

### Double clicks

- After a click or a tap on "Next reef" or "Swim again", or one that closes a dialog, a second at the
  same place **within half a second** does nothing. Keys, and quick clicks on anything else, all
  count.

Where the owner hasn't said, the page has decided:

- The same place is anywhere within 20 pixels.
- Dismissing the notice of a replaced swim counts as closing a dialog, since it lies over the water.
- The half second starts once the page has done what the first click asked, such as growing a reef.

### The timeline

- Picking a turn, Back and Forward pause the star there. The later turns stay, dimmed, and Play runs
  through them, twitches included, until it's paused or they end.
- A twitch or a wait, even within a glide, just moves forward if it repeats what was played on that
  turn. Any other drops the later turns, and dropped twitches don't count.
- While the slider has the focus, ← and ↓ go back a turn, and → and ↑ go forward.
- Picking, stepping and Play aren't steps for Undo. Undo restores the whole timeline, and the turn
  that was shown, from before the step that it takes back.
- Going back from a finish hides its card. Coming forward to it shows the same card, and earns
  nothing new.

Where the owner hasn't said, the page has decided:

- A twitch is marked on the turn that it was made from, so that's the turn to pick to change it.
- A twitch or a wait is a step for Undo even when it only moves forward.
- Play takes no twitch, Wait or Glide until it's paused. "Turn by turn" doesn't stop it.

### My best

- Every reef, wild ones too, keeps the swim behind its best score: fewest twitches, then fewest
  turns, then the first swum. Helped finishes never count. A score with no swim gets one when a
  finish equals or beats it.
- "My best" puts that swim on the timeline, paused at turn 0. Undo brings back the swim that it
  replaced. So does a reload, unless the timeline has since been changed or Hint pressed.
- It isn't offered if that swim is missing, damaged, over 10,000 turns, or doesn't finish in the
  saved score. The score stays.

Where the owner hasn't said, the page has decided:

- If "My best" is pressed on a helped swim, the best swim's card is as it was, but any other finish
  that's made from it is helped.
- Undoing a change to the best swim doesn't make a reload bring back the swim that it replaced.
  Undoing "My best" itself does.

### Hints and pearls

- Hint goes back to the latest turn, up to the one shown, from which par can still be reached by any
  route, says so if that's an earlier one, and drops the later turns. It then waits only as long as
  par needs, and marks an arm that keeps par, or says that only waiting is left. If several arms
  would do, it marks the one with the lowest number.
- The mark shows whenever the star is paused on the hint's turn, with the timeline as Hint left it,
  and never during a glide or Play. A glide doesn't stop on that turn by itself. Restart, a reload
  and a change of reef forget the mark.
- Hint answers within two seconds on a computer, and isn't offered while a finish in par is shown.
- A swim is helped from the moment that Hint is pressed. Undo, the timeline, "My best", a reload and
  a change of reef never clear that. Restart and "Swim again" do, and undoing one brings a helped
  swim back as helped.
- A helped finish earns one pearl and finishes the reef, but is never "Your best".
- A reef shows the most pearls that any finish there has earned. Pressing Hint after a finish takes
  nothing from that finish. If Undo leads back to it, its card is as it was, but the swim is helped
  from there on.
- Scores that were saved before hints had a cost count as unhelped.
- A saved score below its reef's par counts as no score, and the next finish replaces it. Any other
  saved score is believed.
- Scores and swims are saved by their reef's name, so **a reef that's redrawn must get a new name.**
  That goes for the wild reefs too, if the way that they grow is changed.

### Kept swims

- What's kept is the swim on the screen, also after Undo or Hint. Restart forgets it, and a timeline
  that ends in a finish isn't kept. It comes back with its whole timeline, paused on the turn that
  was shown, with nothing to undo and no arm marked. One that was kept before there was a timeline
  comes back on its last turn.
- Swims are kept for every charted reef, and for the 20 wild reefs that were most recently moved on.
  A swim whose whole timeline has more than 10,000 turns isn't kept.
- Reefs lists, by name, each wild reef that has a kept swim, with the one most recently moved on
  first. Choosing one opens it as its address would. With none, there's no list. One whose swim is
  damaged is listed too.
- A kept swim that's damaged, or that its reef's rules couldn't have played, opens at turn 0 and
  harms nothing else. If the browser won't store anything, the game still plays.
- Tabs on different reefs never lose each other's swims. On one reef, the last move made is what's
  kept, and a move in one tab never moves the star in another.

Where the owner hasn't said, the page has decided:

- A twitch, a wait, each turn of a glide, Undo, Hint and Restart are moves, and so is going to
  another turn of an unfinished swim. A look at a reef isn't, and nor is "My best" or looking through
  a finished swim. A wild reef with no swim to keep takes none of the 20 places.
- Choosing the wild reef that's already open shows its kept swim, paused, but isn't leaving the reef.
  So Undo still works, and brings back the swim that was on the screen if that was another.
- Help belongs to a swim. So when a swim isn't kept, its reef opens at turn 0 and unhelped, as after
  a Restart, and a hint in one tab doesn't mark the swim in another.
- If there's no room for a swim, it's lost without a notice, and no earlier state of it comes back.
- An address with no reef opens the first unfinished one. If a swim is under way on any other, the
  address names that reef until the swim is over, so that a reload comes back to it.

### Links

- "Copy link" is offered on any reef while the star is paused, and the timeline has 1 to 1,000 turns
  and doesn't end in a finish. It copies a link of at most 2,000 characters, and says so. If the
  browser refuses, the page shows the link to copy by hand. Copying changes nothing in the swim, and
  isn't a step for Undo.
- A link opens its reef with the whole timeline, paused on the turn that was shown, with no arm
  marked. It's then a swim like any other. It takes the place of any swim on that reef, and Undo
  brings that one back.
- If the swim that it replaces has at least one turn, and other turns than the link's, a notice says
  so, and that Undo brings it back until a reload or a change of reef. The notice never covers Undo.
  It stays until it's dismissed, that swim is back, the page is reloaded or the reef is left. Other
  links that open get no notice.
- If a link's swim is cut short, breaks those limits, or couldn't have been played on its reef, the
  page says that it couldn't read the link, and opens as it would with no swim in the address.

Where the owner hasn't said, the page has decided:

- A link is no way to shed help. A helped swim's link opens as helped. So does any link that takes
  the place of a helped swim, as with "My best". Restart first to open it unhelped.
- A link's help doesn't spread to the swim that it replaced. Undo brings that back as it was, unless
  Hint has been pressed since.
- Opening a link is a move, so its swim is kept at once, and a wild one takes one of the 20 places.
  It's a step for Undo unless the very same swim was there. On a reef with no swim, Undo leads to
  turn 0.
- A replaced swim is back once the star is paused with that swim's turns on the timeline, by Undo or
  by swimming them again. Until then Undo reaches it, even from more than 1,000 steps on.
- Once a link has been read or refused, its swim leaves the address. So a reload keeps what's been
  played since, and as always has nothing to undo.
- A link has a checksum, so one with a changed letter or another reef's number is refused too. The
  notice of that stays until it's dismissed.

## What's proved, and what's tested

The proofs are about the rules, and hold for every input, short of numbers so large that they
overflow and panic. **How the page uses those rules is only tested:** that each button calls the
right one, with the reef and the arm that were chosen, that the answer is what's shown, and that it's
saved at the right time and read back from the same place. All that Undo does is only tested too.

These are proved about swimming:

- An arm strokes exactly when rule 1 allows it, and is tired for just the turn after.
- Waves always die out. Whatever was twitched, a star that's left alone for one turn more than it
  has arms is at rest.
- The combined push is the sum of the arms' pushes. A stroking arm pushes one cell along its own
  ray, no other arm pushes, and opposite arms cancel on stars of all three sizes.
- A move's path is a shortest chain of neighboring cells, which stays within half a cell of the
  straight line and keeps right in a tie. The body follows it, and stops short exactly when the next
  cell is coral. Otherwise it moves by the whole push.
- A turn moves the star by those rules alone, and a star that starts in water stays in water.
- A swim begins at its reef's start, with all the food left and no twitches. A turn counts one
  twitch exactly when the arms would have done something else without it.
- A morsel is caught exactly when it has drifted to within one cell of that turn's path, and it
  stays eaten. That it drifts one cell at a time is only tested.
- The star has settled exactly when it's fed, on the perch, and no arm is about to stroke.
- The preview of a twitch has the path, stops, bumps, meals and end of its whole glide.
- Whatever is pressed, in any order, the swim has been played by the rules from its reef's start,
  and no turn follows a finish.
- Picking a turn changes nothing but which turn is shown, and gives the star just as it was then.
  Repeating that turn's move only goes forward. Any other move keeps the earlier turns and drops the
  later ones, whose twitches no longer count.

About hints and scores:

- A hint keeps the player's own turns up to the one that it goes back to, adds only waits, and knows
  whether it has gone back. That doing what it says can still make par is checked on every call.
- A hint marks the swim as helped, and no twitch, wait or change of turn clears that. A finish that's
  first swum while helped earns one pearl, and never becomes a best. It's only tested that the swim
  stays helped through Undo, "My best" and opening a link over it.
- A best score is recorded only for a finish that was made alone. It's that swim's count of
  twitches, and goes under its own reef's name. That no two charted reefs share a name is only
  tested.
- A saved score counts exactly when it's at least par. A finish in par or more leaves its reef with
  the greater of the pearls that it had and those just earned. No finish lowers a reef's pearls,
  makes its best worse or changes another reef's. That saving it then keeps the other scores is only
  tested.

About swims that are kept or carried:

- Every unfinished swim of up to 10,000 turns comes back from what's saved of it with the same
  turns, the same turn shown and the same help. Whatever is saved, a swim that comes back was played
  by the rules from its reef's start, and isn't finished.
- Keeping a swim never changes a score, a best swim or another charted reef's swim. Of the wild
  swims, 20 stay, or all if there are fewer, and the one just moved on is among them. Finding those
  swims, and remembering which are the most recent, is only tested.
- Given the names that swims are saved under, the list for Reefs has exactly the wild reefs among
  them, and keeps to their saved order. Reading those names and that order, and showing the list, is
  only tested.
- A finish becomes the best swim exactly when it was made alone, has the best score, has at most
  10,000 turns, and has fewer turns than any swim that's kept for that score. It then comes back turn
  for turn, and saving it changes nothing else. Whatever is saved, a best swim that comes back was
  played by the rules, has at most 10,000 turns, and finishes in exactly the best score.
- A swim can be linked exactly when it's unfinished and has 1 to 1,000 turns. The swim's part of the
  link, after "swim=", has at most 1,030 characters. On its own reef, it reads back with the same
  turns, the same turn shown and the same help, and is refused if it's cut short. A link that's cut
  before the end of "&swim" is just an ordinary address, and opens with no notice.
- Whatever a link says, a swim that opens is within those limits, and was played by the rules from
  its reef's start. It's only tested that every arm can be written in a link, that the whole link
  fits in 2,000 characters, and that a changed letter or reef is refused.
- The page saves nothing but finishes, swims and the sound switch. "Copy link", "My best" and opening
  a reef from Reefs save nothing. Going to another turn, or putting a link's swim on the timeline, can
  save only unfinished swims. That opening a link leaves the other charted reefs' swims alone is only
  tested.

And about the picture:

- It's never scaled by a zoom of zero or less. That it's drawn whenever there's room is only tested.

These are only tested:

- That each charted reef can be finished in par and in no fewer. Each par is checked by the search,
  and again by trying every arm on every turn, for long enough to wait two laps of the food around
  each wave. The search is compared with that for all three sizes of star, with up to two arms lost,
  three morsels and a perch on each cell. Wild reefs get their par from the search. Eight of those
  pars are checked by trying every move, and 25 wild reefs are played through.
- That a hint finds a route, and goes back and waits no further than par needs. Hints have a quicker
  search of their own, which is compared with the other on charted and wild reefs. Doing what they
  say finishes those in par, whatever was played first.
- That the preview's numbers are on the right cells, in view and clear of each other, on each charted
  reef at three sizes of window.
- That the picture is whole after random runs of opening, reloading and resizing, among windows with
  and without room. A page test's first frame comes later than a player's, so test/first_load.mjs
  also opens the built site in Chromium on its own clock, and looks for the star, the shell, food and
  any error in the console.
- That the picture is back after a graphics reset. test/graphics_reset.mjs restarts Chromium's
  graphics among resizes, moves and changes of reef, and compares screenshots two seconds later.
- That a hint's arm is marked exactly while the star is paused on its turn, along random ways of
  coming to that turn on three reefs.
- That random arrow keys on the slider change only the turn that's shown, whichever arm is aimed.
- That a second click or tap does nothing once a card or a dialog has gone, in three windows.
  test/double_click.mjs also tries it in the built site, without waiting for the page in between.
- Reading the charts, the captions, and the pearls that the page shows.
- Reloads, two tabs, and damaged or full storage. Random runs of twitches, Wait, Hint, Undo, Restart,
  picks, steps, Play, "My best", links, reloads and changes of reef are compared with a plain model,
  on the first reef.
- That Reefs follows random moves on wild reefs in another tab, and leads to each of those swims.
- When "Copy link" is offered, what Undo brings back after a link, and when the notice of a replaced
  swim shows, which the plain model follows too. A page test's browser always copies, so
  test/links.mjs opens the built site in browsers that refuse, at a phone's size.
- The page. Its tests use the mouse, fingers and the keys, and read back the tally, the dial, the
  captions, what's saved and pixels of the canvas. After every event, they also check that the level
  is the one that was chosen, that the picture isn't ahead of the swim, that a hinted arm can be
  twitched, and that a hint is shown only on a helped swim.

A hint's time is only measured by hand. The slowest, before any twitch on The Great Reef, took about
0.6 seconds in Chromium on a computer, and it hasn't been timed on a phone.

Nothing checks how the notes sound, or that what's read back from the browser was earned. A score of
par or more is believed, and so is a kept or best swim that's been edited into another that could be
played. A link's checksum only catches accidents, so someone who works out a new one can change its
moves or its help.

## The code

All of it is in site/src, apart from the scripts in test/.

| | |
|-|-|
| rules/ | The rules and their claims, with no vars or views. Start at swim.stet. |
| rules/proofs/ | Why waves die out. |
| atlas.stet | The charted reefs. Renaming one loses its score and its swims, and one that's redrawn must get a new name. |
| game.stet | The game's state, and all that the player can do to it. |
| progress.stet, bests.stet, swims.stet | What's kept in the browser: the scores, the swims behind them, and the unfinished swims. |
| links.stet | Copying and opening links. rules/link.stet has their format, which has to go on reading the links that people have kept. |
| draw/ | What's painted on the canvas. |
| views/ | The markup and its styles. |

The page uses Stet's look, icons, dialog, shortcuts and undo, and toasts for the notices about links.
The notice of a replaced swim has an OK beside its ×, since only a toast with a button can be taken
away by the page. The caption isn't a toast, since it has to stay for as long as an arm is aimed. The
page leaves out tooltips, since a tip beside an arm's button would cover its neighbors, and the
caption already says what it does. The timeline's slider is the browser's own, since range_slider has
two thumbs. Its strip draws just the turns in view by itself, since a loop's `row_height` is for a
list that runs downward.
