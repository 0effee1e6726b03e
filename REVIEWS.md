# Reviews

## 2027-01-08, at eb0d22f

**No bug found.**

### What was tried

The built site was played in Chromium, with a mouse, keys and imitated touch. No real phone was used.

- **Pausing.** 60 random throws, at all twelve profiles and eight strangers, were each made twice:
  once skipped, and once paused, stepped and played on at random while Spin was changed. The verdict,
  the outline and the study's pencil line agreed every time, and no throw gave a second cutout. Also
  tried: a pause in the flash, steps at the hand and the cushions, a miss, double taps, Caps Lock, and
  a period that needs Shift.
- **Layout.** At 27 touch screen sizes, from 320 by 568 to 820 by 1180, scrolled and not, the pause
  buttons and the time were in sight and clear of the light and the profile. The sound switch kept its
  row at every width from 355 to 439, with no stars and with 36. Each of the twelve profiles spans at
  least 61% of the study's picture, by its longer side.
- **Saving.** Two tabs, a reload while paused, a browser crash in mid-throw, storage that's refused or
  never answers, and old albums that were cut short or altered. 400 throws at one profile left the
  page at 60 frames a second.
- **The rules, built as a program.** None of the 9,999 strangers is blank, and each scores 100% with
  its own throw. Of 30,000 random throws through the beam, half of them near its edge, none gave a
  blank cutout, ran off the grid or panicked.

### For the owner to decide

1. **A long, low throw can't be seen at the end of its flight.** Throw a Height of 60 and a Reach of
   600, pause, and step forward. At 390 by 800 and 667 by 375, the boot is a third or more off the
   stage at 0.75 s, and out of sight on the cushions at 0.83 s. At 1280 by 800, Back and the time cover
   part of it there. The opening arc loses only a corner. Should the whole flight be in sight?
2. **Storage that never answers looks like an empty album.** README.md names this gap, but it costs
   more than the first profile's best throw. With IndexedDB made to hang, an album of 8 stars opened as
   "0 of 36". A new 100% then showed its stars, unsaved, with no notice in the next 15 seconds. The
   page does ask before it's closed. Should it say that the album hasn't loaded?
3. **An earlier release's album that's cut short is left out whole, with no notice.** Without its last
   20 characters, an album of 36 stars opens with none, though eleven entries are intact. Its text is
   left alone, and a browser is unlikely to do this. Is it worth recovering?

## 2027-01-08, second review, at 6bfccb7

**One small bug, in the phone's layout.** No wrong score, lost save or panic was found.

### The bug

**In a wider font, the sound switch still drops onto a row of its own.**

- **Input.** Open the page on a touch screen of 360 by 640, 375 by 667 or 390 by 800, in a browser
  that has none of the fonts that site/style.css names, and so uses its own serif. Here that was
  Chromium, with Liberation Serif hidden by a `<rejectfont>` in a `FONTCONFIG_FILE`, which left DejaVu
  Serif.
- **Right answer.** The switch is on the same row as Album and How to play. README.md promises that
  "at 360 wide or more", and it's the ticket's case 8. The page brings no font of its own, so the
  player's device chooses one.
- **What it did.** At all three sizes the switch is alone on a third row, and the room is 44 pixels
  lower. At 360 and 375, that puts the Spin slider behind Throw. A font that's only a tenth wider does
  it too, even at 390. These are the widths from 360 to 439 at which it drops:

  | Font | Width of the row's words | With 0 stars | With 12 stars |
  |-|-|-|-|
  | Liberation Serif, which the tests get here | 169 pixels | none | none |
  | DejaVu Serif Condensed | 185 pixels | 385 to 391 | 360 to 364, 385 to 400 |
  | DejaVu Serif | 206 pixels | 360 to 376, 385 to 412 | 360 to 422 |

  The fonts of real iPhones and Android phones weren't at hand, so it isn't known which phones show it.

### What was tried

The built site was played in Chromium, with a mouse, keys and imitated touch, where the first review
hadn't looked. Nobody listened to the sound.

- **Long games.** About 4,400 random actions, with 1,067 throws, mixed pauses, hints, old cutouts,
  studies, strangers, Next profile and reloads. The dials, marks, album and stars always agreed with a
  separate model. Each score was within 1.4 points of the overlap of the two shapes as they're drawn.
- **Saving.** Leaving by a link and coming back, while paused or while another tab saved. A frozen
  tab, and clearing the site's data in mid-game, after which new throws were still saved.
- **The fullest album,** of 1,212 records. With the processor slowed six times, the page and the album
  each opened in 1.2 s, and a step of the study took 0.15 s.
- **Input.** Drags that a panel, a hint, a throw or the right button interrupts, and a drag out of the
  study. Shortcuts inside each panel, two fingers on two sliders, a canceled touch, quick taps, a press
  on Pause that lasts into the flash, and turning the phone while paused or studying.
- **Looks.** Windows down to 320 by 256, as when zoomed to 400%, reduced motion, high contrast and
  three fonts.
- **The drawing, built as a program.** All 9,999 strangers fit their frame and their small picture,
  clear of the seal. In 150 poses of each object, compared with true depth, a farther face was painted
  over a nearer one on at most 3% of the object.

### For the owner to decide

The first review's three questions are still open.

1. **High contrast hides two things.** With forced colors, light or dark, the study's marks for thrown
   spins can't be seen, and nor can the open profile's title in the album. Should that mode be
   supported?
2. **The shortcuts follow the letter, and not the key.** With the key events of a Russian layout, the
   T key doesn't throw. The buttons still work. Should it?
