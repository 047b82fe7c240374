# Reviews

## 2027-01-08, after "Copy link" (a181d2b)

**No bug found.** Everything below was tried on the built site, in Chromium.

- 3,360 random steps on all sixteen charted reefs agreed with a separate model of the rules and of
  README.md. They mixed twitches, Wait, picks, Undo, Restart, Hint, "My best", reloads, copying and
  859 links (alone, helped or cut short), and came to 433 finishes. Following hints made par.
- Links with 1,000 to 10,001 turns, huge numbers, odd characters, extra parameters, and a wrong or
  missing reef. Wild reefs numbered 0, below 0, and at both ends of 64 bits.
- Copying with the clipboard allowed, refused and missing, and keys pressed behind a dialog.
- Two tabs, the browser's Back and Forward, and storage that's blocked, full or cut short.
- 300 wild reefs each opened within 0.7 seconds and gave a hint within 0.3. A swim of 10,000 turns
  on The Great Reef came back, and got its hint, each within a second.
- Eleven sizes of window, from 320 by 568 to 1280 by 800.

### For the owner to decide

Each of these was seen. None breaks a rule as it's written, and most are deliberate. The link in 1,
3 and 4 is the ticket's: The Pillar, Arm 7, turn 6.

1. **The swim that a link replaces is easily lost for good.** Twitch Arm 1 on The Pillar, and open
   the link. Then reload, or look at another reef and come back, or open the same link again in that
   tab. Undo is no longer offered, and your own swim is gone. Nothing had said that it was replaced.
   Should the page say so, or keep that swim for longer?
2. **A wild reef's link can cost a swim on another wild reef, and Undo doesn't bring it back.** Wait
   once on each of Wild Reefs 1 to 20, open a link to Wild Reef 99, and press Undo. There are 19
   swims left, and Wild Reef 1 opens at turn 0.
3. **A swim that never had a hint can earn one pearl.** Press Hint on The Pillar, open the link,
   which was swum alone, and twitch Arm 9. That's par, for one pearl. So an old hint at your desk
   costs the swim from your phone two pearls, though the ticket says that it's "scored as usual".
   The other way round, Copy link, Hint, Restart and opening that link gives the same turns back
   unhelped, and three pearls.
4. **With storage full, opening a link loses both swims.** Wait once on The Pillar, fill the
   browser's storage, and open the link. It opens with no warning, and a reload then shows turn 0.
5. **A link that's cut before the end of "&swim" gets no notice.** `/?reef=1&swi` shows your own swim
   on that reef, which could be taken for the one that was sent.
6. **At 320 pixels wide, the page scrolls sideways by 12 pixels,** and the Glide button runs off the
   edge. At 344 and wider it doesn't.

## 2027-01-08, a second look, where the first didn't (5f74f92)

**One bug found,** in the picture. It loses no swim or score.

### Bug: the water and the coral vanish when the browser resets its graphics

- **Input.** Open `/?reef=4` at 1280 by 800, and have Chromium restart its graphics process. I sent
  the DevTools command `Browser.crashGpuProcess`. The tab lives on, and the browser hands the
  canvases back blank. A player can meet that after a graphics driver's reset, or when a phone takes
  memory back from a browser in the background, though I couldn't try either.
- **The right answer.** The whole reef is drawn again. SPEC.md has the star crossing a honeycomb of
  water and stopping at coral, and the puzzle can't be read without seeing them.
- **What it did.** The star, the shell and the food came back, on an empty dark ground. There was no
  water, no honeycomb and no coral, and no notice or error in the console. The game played on, with
  the star stopping at coral that wasn't shown. A twitch, Undo, Hint, Restart, choosing the same reef
  and 30 seconds' wait brought nothing back. Resizing the window or reloading did. It happened all
  three times that I tried.

### What else was tried

All of it was on the built site in Chromium, apart from the first.

- The 16 charted reefs, and all 9,999 wild ones that the page can choose, were grown and played by
  their hints in a native build of the rules. A separate model and search agreed on every one: the
  hints finish in par, nothing finishes in fewer, and no food drifts through coral.
- Aiming on the canvas, by mouse and by finger. In 52 twitches, the arm that was aimed was the one
  that twitched, and it caught the food that the caption promised.
- A tap on each of 18 arm buttons at four sizes of phone and tablet, and tapping Wait on through a
  finish.
- 2,400 random clicks, taps, keys and resizes, with no error, and with the slider always on the turn
  that was shown.
- Holding ↓ for 5,000 turns, and then Restart and Undo. It didn't slow down, and took 62 MB.
- Hint after each first arm on The Great Reef, twitched on turn 0 or 5. The slowest took 0.62 seconds.
- Damaged scores, a finish with storage full (the page says that it couldn't save), and a best swim
  that was set in another tab.
- That notes are started for a glide and for Play, and none when muted. I couldn't listen to them.

### For the owner to decide

Each of these was seen, and none breaks a rule as it's written. The numbers go on from those above.

7. **The page has no way back to a wild reef's swim.** Press "Find a wild reef", twitch, and choose
   another reef. The swim is kept, but Reefs doesn't list it and the browser's Back doesn't lead to
   it. It takes the reef's address, as in `/?wild=6991`. "How to play" says that after a look at
   another reef "your swim will be waiting". Should Reefs list the wild swims that are kept?
8. **One damaged score hides every reef's pearls, with no notice.** With `records` saved as
   `{"fewest":{"The Pillar":2,"Curlicue":2,"Push Off":"x"}}`, Reefs shows 0 of 48 pearls. The next
   finish starts the scores afresh. The old text is set aside as `records.unread`, but the page never
   offers it. I found no way for the page itself to do such damage.
9. **A double click on "Next reef", or on a reef in the list, twitches an arm.** The second click
   lands on the new reef's water. At 1280 by 800, finish First Stroke and double-click "Next reef":
   Push Off has a twitch of Arm 5 already. Undo takes it back.
10. **On the timeline's slider, ↓ is Wait, though ← and → move the slider.** Twitch Arm 7 on The
    Pillar, pick turn 0, and press ↓ with the focus on the slider. The nine turns are dropped for one
    wait. Undo brings them back. Someone who uses the keys may expect ↓ to go back a turn there.
11. **The finish card and the caption can cover the picture.** At 1024 by 600, the card for a helped
    finish on Hatchling hides half of the star and its perch. At 568 by 320, a hint's three-line
    caption there hides the bottom row of water, and the morsel on it.
