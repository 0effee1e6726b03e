# Reviews

## 2027-01-08, at eb0d22f

**No bug found.**

### What was tried

The built site was played in Chromium, with a mouse, keys and imitated touch. No real phone was used.

- **Pausing.** 60 random throws, at all twelve profiles and eight strangers, were each made twice:
  once skipped, and once paused, stepped and played on at random while Spin was changed. The verdict,
  the outline and the study's pencil line agreed every time, and no throw gave a second cutout. Also
  tried: a pause in the flash, steps at the hand and the cushions, a miss, double taps, Caps Lock, and
  a period that needs Shift.
- **Layout.** At 27 touch screen sizes, from 320 by 568 to 820 by 1180, scrolled and not, the pause
  buttons and the time were in sight and clear of the light and the profile. The sound switch kept its
  row at every width from 355 to 439, with no stars and with 36. Each of the twelve profiles spans at
  least 61% of the study's picture, by its longer side.
- **Saving.** Two tabs, a reload while paused, a browser crash in mid-throw, storage that's refused or
  never answers, and old albums that were cut short or altered. 400 throws at one profile left the
  page at 60 frames a second.
- **The rules, built as a program.** None of the 9,999 strangers is blank, and each scores 100% with
  its own throw. Of 30,000 random throws through the beam, half of them near its edge, none gave a
  blank cutout, ran off the grid or panicked.

### For the owner to decide

1. **A long, low throw can't be seen at the end of its flight.** Throw a Height of 60 and a Reach of
   600, pause, and step forward. At 390 by 800 and 667 by 375, the boot is a third or more off the
   stage at 0.75 s, and out of sight on the cushions at 0.83 s. At 1280 by 800, Back and the time cover
   part of it there. The opening arc loses only a corner. Should the whole flight be in sight?
2. **Storage that never answers looks like an empty album.** README.md names this gap, but it costs
   more than the first profile's best throw. With IndexedDB made to hang, an album of 8 stars opened as
   "0 of 36". A new 100% then showed its stars, unsaved, with no notice in the next 15 seconds. The
   page does ask before it's closed. Should it say that the album hasn't loaded?
3. **An earlier release's album that's cut short is left out whole, with no notice.** Without its last
   20 characters, an album of 36 stars opens with none, though eleven entries are intact. Its text is
   left alone, and a browser is unlikely to do this. Is it worth recovering?
