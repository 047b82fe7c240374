# Swimming With Every Arm

This is a puzzle in a web page. You're a feather star, a sea animal that swims by waving its arms.
Twitch one arm, and the stroke spreads around your body and pushes you through the reef along a
curling path. Catch all the drifting food and come to rest on the perch, in as few twitches as you
can. There are sixteen charted reefs, for stars with up to eighteen arms, and then thousands of wild
reefs that are each grown from a number.

It's written in Stet, whose pages are experimental, and it has been tried only in Chromium.

## Your first reef

You need Stet, and Node 22.15 or later. Run this in the project's folder, and open the address that
it prints.

    stet run --watch

The page opens on First Stroke. Press **→ three times** to aim at Arm 3, and the picture shows the
path that it would swim. Press **↑** to twitch it. The star swims out, catches the food, and settles
on its perch on turn 7. That's 1 twitch, which earns three pearls.

"Next reef" leads on. In open water, a whole star's wave brings it back to where it began, so to get
anywhere you have to push against coral.

You can also point along an arm and click, or use the ring of buttons. With a finger, slide around
to look and lift to twitch, or lift on the body to call it off. Of several fingers, the last to
touch counts. In a wide window, "How to play" lists all the keys.

## The rules

A **swim** is one try at a reef, and its **timeline** has all of its turns. **Par** is the fewest
twitches that can finish the reef. A swim is **helped** from the moment that Hint is pressed.

### What must always hold

- An arm strokes only when it's rested, and either twitched or next to one that just stroked.
- The body moves by the exact sum of the pushes, so opposite arms cancel, and it stops at the first
  coral in its path.
- A swim that comes back from the browser or a link is exactly the one that was left, and is one
  that the rules can play from its reef's start.
- A best swim that's offered is played by the rules, and finishes in exactly the best score.
- A helped swim never earns more than one pearl, whatever is pressed or reloaded along the way.
- Nothing that's done on the page lowers the pearls that any reef has earned.
- A turn that's picked is exactly as it was when it was played. Picking, stepping, Play and the
  slider's arrow keys never change the timeline, a score or a best swim.
- Hint goes back no further than par needs, and doing what it says finishes in par. An arm that it
  marks can be twitched at that moment.
- Choosing a reef, by one click or two, changes no kept swim. Every wild swim that's kept can be
  reached from Reefs.
- Copying or opening a link, even a damaged one, changes no score, no best swim, and no swim on any
  other charted reef.
- Whenever the window has room for the reef, the picture has its water, coral, star, perch and
  uneaten food. A window with no room, such as 300 by 200, isn't an error.
- If the browser restarts its graphics, the whole picture is back within two seconds, with nothing
  pressed and the swim unchanged.

### Swimming

- Arms grow on six rays, one for each direction of the honeycomb. A stroke pushes the body one cell
  the way that its ray points.
- An arm is tired for one turn after it strokes. A lost arm never strokes, so no wave crosses it.
  The page takes no twitch that would change nothing.
- A move's path is the cells along a straight line, and keeps right where that runs exactly between
  two. Everything outside the water is coral.
- Each turn, food drifts one cell round its circuit. It's then caught if it's within one cell of any
  cell that the body was in during that turn.
- The star has settled when the food is all eaten, the body is on the perch, and no wave has an arm
  left to reach.
- After a twitch, the star **glides** until its arms have rested. To twitch again in the middle of a
  wave, press Pause or switch on "Turn by turn". Wait lets one turn go by, and is free.

### Pearls and "My best"

- Par earns three pearls, up to two twitches more earns two, and any other finish earns one. A
  helped finish earns one and finishes the reef, but is never a best. A reef shows the most that any
  finish there has earned.
- A saved score below par counts as none, and the next finish replaces it. Any other is believed,
  and one from before hints had a cost counts as unhelped.
- Every reef keeps the swim behind its best score, which is the one with the fewest twitches, then
  the fewest turns, and then the first swum. A score with no swim gets one when a finish equals or
  beats it.
- "My best" puts that swim on the timeline, paused at turn 0. It isn't offered if the swim is
  missing, damaged, over 10,000 turns, or doesn't finish in the saved score. The score stays.
- A reload brings back the swim that "My best" replaced, unless the timeline has since been changed
  or Hint pressed. After that, it takes undoing "My best" itself, and not just the change.

### The timeline and Undo

- Picking a turn, Back and Forward pause the star there, and dim the later turns. On the slider, ←
  and ↓ go back a turn, and → and ↑ go forward. A twitch is marked on the turn that it was made
  from.
- Play runs through the later turns, twitches included, until it's paused or they end. Meanwhile it
  takes no twitch, Wait or Glide, and "Turn by turn" doesn't stop it.
- A twitch or a wait, even within a glide, just moves forward if it repeats what was played on that
  turn. Any other drops the later turns, and dropped twitches don't count.
- Going back from a finish hides its card. Coming forward shows the same card, and earns nothing
  new.
- Undo is free, and goes back up to 1,000 steps. It restores the whole timeline and the turn that
  was shown. A twitch or a wait is a step even when it only moves forward, and so are putting
  another swim on the timeline and a Hint that changes the timeline or the turn. Picking, stepping,
  Play and "Copy link" aren't steps.

### Hints and help

- Hint goes back to the latest turn, up to the one shown, from which par can still be reached, says
  so if that's an earlier one, and drops the later turns. It then waits only as long as par needs,
  and marks the lowest-numbered arm that keeps par, or says that only waiting is left.
- Hint answers within two seconds on a computer, and isn't offered while a finish in par is shown.
- The mark shows exactly while the star is paused on the hint's turn, with the timeline as Hint left
  it. A glide doesn't stop there by itself. Restart, a reload and a change of reef forget the mark.
- Help belongs to a swim, so a hint in one tab doesn't mark the swim in another. Restart and "Swim
  again" clear it, and undoing them brings it back. The timeline, a reload and a change of reef
  don't clear it, and "My best" or a link that takes a helped swim's place is helped too.
- Once Hint has been pressed since the reef was opened, Undo on a helped swim leads to a helped
  swim. Until then it brings a swim back as it was, so a link's help doesn't spread to the swim that
  the link replaced.
- A finish that was made alone keeps its card and its pearls, even if Undo or "My best" leads to it
  after a hint. Any other finish that's then made from it is helped.

### Kept swims and Reefs

- The browser keeps each reef's swim after every **move**. A twitch, a wait, each turn of a glide,
  Undo, Hint, Restart and opening a link are moves, and so is going to another turn of an unfinished
  swim. A look at a reef isn't, and nor is "My best" or looking through a finished swim.
- Restart forgets the swim, and one that ends in a finish or has over 10,000 turns isn't kept. Of
  the wild reefs that have a swim to keep, only the 20 most recently moved on keep it.
- A kept swim comes back with its whole timeline, paused on the turn that was shown, with nothing to
  undo. One that was kept before there was a timeline comes back on its last turn.
- If a swim wasn't kept, is damaged or couldn't have been played, its reef opens at turn 0 and
  unhelped, and nothing else is harmed. If the browser has no room or stores nothing, the game still
  plays. The swim is then lost without a notice, and no earlier state of it comes back.
- Tabs on different reefs never lose each other's swims. On one reef, the last move made is what's
  kept, and a move in one tab never moves the star in another.
- Reefs lists any wild reefs that have a kept swim, even a damaged one, by name and with the latest
  first. Choosing one opens it as its address would. If it's open already, its kept swim is put on
  the timeline, paused and with no mark, and Undo still works. Choosing the charted reef that's open
  changes nothing.
- An address such as `/?reef=4` or `/?wild=14` opens that reef, and the wild one if it names both.
  One with no reef opens the first unfinished one. If a swim is under way on any other, the address
  names that reef until the swim is over, so that a reload comes back to it.
- Scores and swims are saved by their reef's name, so **a reef that's redrawn must get a new name.**
  That goes for the wild reefs too, if the way that they grow is changed.

### Links

- "Copy link" carries a swim to another browser. It's offered while the star is paused, and the
  timeline has 1 to 1,000 turns and doesn't end in a finish. It copies a link of at most 2,000
  characters and says so, or shows the link to copy by hand if the browser refuses.
- A link opens its reef with its whole timeline and its help, paused on the turn that was shown,
  with no arm marked. It takes the place of any swim there, and is a step for Undo unless that was
  the very same swim. On a reef with no swim, Undo leads to turn 0.
- If the replaced swim has turns, and they aren't the link's, a notice says that Undo brings it back
  until a reload or a change of reef. The notice never covers Undo, and stays until it's dismissed,
  the swim is back, the page is reloaded or the reef is left.
- That swim is back once the star is paused with its turns on the timeline, by Undo or by swimming
  them again. Until then Undo reaches it, even from more than 1,000 steps on.
- A link is refused if it's cut short, has a changed letter or reef, breaks those limits, or
  couldn't have been played. The page says so until that's dismissed, and opens as it would with no
  swim in the address. A link that's cut before the end of "&swim" is just an address, and gets no
  notice.
- Once a link has been read or refused, its swim leaves the address, so a reload keeps what's been
  played since.

### Double clicks

After a click or a tap on "Next reef" or "Swim again", or one that closes a dialog or the notice of
a replaced swim, a second one within 20 pixels does nothing for half a second. That time starts once
the page has done what the first asked, such as growing a reef. Keys are never held back.

## Known limits

- In a window 320 pixels wide, the page scrolls sideways by 12 pixels and Glide runs off the edge,
  though at 344 and wider it fits.
- One damaged score hides every reef's pearls with no notice, and the next finish starts the scores
  afresh, setting the old text aside as `records.unread`, which the page never offers.
- In a low window, such as 1024 by 600 or 568 by 320, the finish card or a hint's caption can cover
  part of the picture.

## What's proved, and what's only tested

    stet prove
    stet test             # needs Chromium, and takes several minutes
    stet test --scripts   # also opens the built site in it

The proofs are about the rules. They hold for every input, short of numbers so large that they
overflow and panic. **How the page uses the rules is only tested.** That includes which rule each
button calls, what's shown, and when things are saved and read back.

These things are proved.

- **Arms.** An arm strokes exactly when the rules allow, and is tired for just the turn after. A
  star that's left alone for one turn more than it has arms is at rest.
- **Movement.** Each stroking arm pushes one cell along its ray, the pushes add up, and opposite
  arms cancel on stars of all three sizes. The path is a shortest chain of cells within half a cell
  of the straight line, and keeps right in a tie. The body stops short exactly when the next cell is
  coral, so a star that starts in water stays in water.
- **Turns.** Whatever is pressed, a swim has been played by the rules from its reef's start, and no
  turn follows a finish. Twitches are counted, food is caught and the star settles exactly when the
  rules say. A twitch's preview has the path, stops, bumps, meals and end of its whole glide.
- **The timeline.** Picking a turn changes only which turn is shown. Repeating that turn's move only
  goes forward, and any other move drops just the later turns. Undo gives back the turns, the turn
  shown and any help of the latest step that it remembers. Which steps it remembers is only tested.
- **Hints.** A hint keeps the player's turns up to the one that it goes back to, adds only waits,
  and knows whether it has gone back. It marks the swim as helped, and no twitch, wait or change of
  turn clears that. That help outlasts Undo, "My best" and a link is only tested. That a hint can
  still lead to par is checked on every call.
- **Scores.** A finish that's first swum while helped earns one pearl, and never becomes a best. A
  best score is the twitches of a finish that was made alone, under its own reef's name, and a saved
  one counts exactly when it's at least par. A finish in par or more leaves its reef with the
  greater of its old pearls and the new. No finish lowers a reef's pearls, makes its best worse or
  changes another reef's. That saving it then keeps the other scores is only tested.
- **Kept and best swims.** Every unfinished swim of up to 10,000 turns comes back from what's saved
  with the same turns, turn shown and help. A finish becomes the best swim exactly when it was made
  alone, has the best score, has at most 10,000 turns, and has fewer than any swim that's kept for
  that score. It then comes back turn for turn. Whatever is saved, a swim that comes back was played
  by the rules, and a kept one is unfinished, while a best one finishes in exactly the best score.
- **Wild swims.** Given the saved keys, 20 wild swims stay, or all if there are fewer, and the one
  just moved on is among them. The list for Reefs has exactly the wild reefs that those keys name,
  and keeps to their saved order. Finding the keys, and remembering that order, is only tested.
- **Links.** A swim can be linked exactly when it's unfinished and has 1 to 1,000 turns. The link's
  part after "swim=" has at most 1,030 characters, reads back as the same swim on its own reef, and
  is refused if it's cut short. Any link that opens is within those limits, and was played by the
  rules.
- **Saving.** The page saves nothing but finishes, swims and the sound switch. Keeping a swim
  changes no score, no best swim and no other charted reef's swim, and saving a best swim changes
  nothing else. "Copy link", "My best" and opening a reef save nothing. Going to another turn or
  opening a link can save only unfinished swims.
- **The picture** is never scaled by a zoom of zero or less.

These things are only tested.

- **Par.** Each charted reef's par is checked by a search, and again by trying every arm on every
  turn. Wild reefs get their par from the search. Eight of those are checked by trying every move,
  and 25 are played through.
- **Hints' routes.** Hints have a quicker search of their own, which is compared with the other to
  check that they go back and wait no further than par needs. Following them finishes charted and
  wild reefs in par.
- **The charts and links.** Tests check that the charts are read correctly, that food drifts one
  cell at a time, and that no two reefs share a name. They also check that every arm has a letter,
  that a whole link fits in 2,000 characters, and that a changed letter or reef is refused.
- **The page.** Its tests use the mouse, fingers and the keys, and read back the words, what's saved
  and pixels of the canvas. They cover reloads, resizes, two tabs, and damaged or full storage.
  Random runs of moves, Undo, hints, "My best", links and reloads on the first reef are compared
  with a plain model, which follows the help, the pearls and the notice of a replaced swim.
- **The built site.** The scripts in test/ try the first frame, a graphics reset, real double
  clicks, a browser that won't copy, and Undo's limit.

A hint's time is only measured by hand. The slowest, on The Great Reef, took about 0.6 seconds on a
computer, and it hasn't been timed on a phone. Nothing checks how the notes sound, or that what's
saved was earned. So a kept swim, a best swim or a link that has been edited into another playable
one is believed, as long as the link's checksum is worked out again.

## The code

The program is in site/src, and `stet release` writes the site to site/dist. Four of its types are
easy to confuse.

| Type | What it is |
|-|-|
| `Star` | This is the star on one turn, with its cell, its arms and the food that's left. |
| `Voyage` | This has the star on every turn so far, and the moves between them. |
| `Swim` | This is the player's swim, which adds the level, the turn that's shown and any help. |
| `Logbook` | This is what's saved of a swim. Its moves are played again to get the swim back. |

| Place | What's there |
|-|-|
| rules/ | The rules and their claims, with no vars or views. Read star.stet, voyage.stet and swim.stet first. rules/proofs/ shows why waves die out. |
| atlas.stet | The charted reefs. |
| player.stet | All that the player can do. The buttons, keys.stet and links.stet call it. |
| game.stet | The open reef, its swim, and Undo's history. spot.stet keeps the reef in the address. |
| motion.stet, hints.stet, aim.stet | The animation's clock, the hint's mark, and the arm that's aimed at. |
| progress.stet, bests.stet, swims.stet | What the browser keeps, which is the scores, the best swims and the unfinished swims. |
| links.stet | Copying and opening links. rules/link.stet has their format, which has to go on reading the links that people have kept. |
| app.stet, views/, draw/ | The markup, its styles, and what's painted on the canvas. |
| narrator.stet, sound.stet | The captions and the notes. |
| helpers.tests, rules/samples.tests | What the page's tests and the rules' tests share. Hint's tests on the page are in hints.tests, and saved.tests has the exact texts that are saved. |

Some code is written twice on purpose, so that one slip can't change both a rule and its check. Keep
model.tests, `plain_hint`, `fewest_to_stop` and `along_ray` apart from what they check, and the
solver apart from the pilot. The same goes for the numbers and keys that claims write out again.

The page uses Stet's look, icons, dialog, shortcuts and toasts. The notice of a replaced swim has an
OK beside its ×, since the page can only take away a toast that has a button. It leaves out these
parts.

- extra/undo always forgets its oldest step, and the swim that a link replaced has to stay in reach,
  so rules/history.stet does that job.
- A tooltip beside an arm's button would cover its neighbors, so the caption says what it does. That
  isn't a toast, since it has to stay for as long as the arm is aimed.
- range_slider has two thumbs, so the timeline's slider is the browser's own. A loop's `row_height`
  is for a list that runs downward, so the strip finds the turns in view by itself.
