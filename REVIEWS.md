# Reviews

## 2027-01-08, after "Copy link" (a181d2b)

**No bug found.** Everything below was tried on the built site, in Chromium.

- 3,360 random steps on all sixteen charted reefs agreed with a separate model of the rules and of
  README.md. They mixed twitches, Wait, picks, Undo, Restart, Hint, "My best", reloads, copying and
  859 links (alone, helped or cut short), and came to 433 finishes. Following hints made par.
- Links with 1,000 to 10,001 turns, huge numbers, odd characters, extra parameters, and a wrong or
  missing reef. Wild reefs numbered 0, below 0, and at both ends of 64 bits.
- Copying with the clipboard allowed, refused and missing, and keys pressed behind a dialog.
- Two tabs, the browser's Back and Forward, and storage that's blocked, full or cut short.
- 300 wild reefs each opened within 0.7 seconds and gave a hint within 0.3. A swim of 10,000 turns
  on The Great Reef came back, and got its hint, each within a second.
- Eleven sizes of window, from 320 by 568 to 1280 by 800.

### For the owner to decide

Each of these was seen. None breaks a rule as it's written, and most are deliberate. The link in 1,
3 and 4 is the ticket's: The Pillar, Arm 7, turn 6.

1. **The swim that a link replaces is easily lost for good.** Twitch Arm 1 on The Pillar, and open
   the link. Then reload, or look at another reef and come back, or open the same link again in that
   tab. Undo is no longer offered, and your own swim is gone. Nothing had said that it was replaced.
   Should the page say so, or keep that swim for longer?
2. **A wild reef's link can cost a swim on another wild reef, and Undo doesn't bring it back.** Wait
   once on each of Wild Reefs 1 to 20, open a link to Wild Reef 99, and press Undo. There are 19
   swims left, and Wild Reef 1 opens at turn 0.
3. **A swim that never had a hint can earn one pearl.** Press Hint on The Pillar, open the link,
   which was swum alone, and twitch Arm 9. That's par, for one pearl. So an old hint at your desk
   costs the swim from your phone two pearls, though the ticket says that it's "scored as usual".
   The other way round, Copy link, Hint, Restart and opening that link gives the same turns back
   unhelped, and three pearls.
4. **With storage full, opening a link loses both swims.** Wait once on The Pillar, fill the
   browser's storage, and open the link. It opens with no warning, and a reload then shows turn 0.
5. **A link that's cut before the end of "&swim" gets no notice.** `/?reef=1&swi` shows your own swim
   on that reef, which could be taken for the one that was sent.
6. **At 320 pixels wide, the page scrolls sideways by 12 pixels,** and the Glide button runs off the
   edge. At 344 and wider it doesn't.
