# Reviews

## 2027-01-09, at d2f83d8

Three small bugs. None loses work or misjudges a show.

### Bugs, worst first

**1. The + key doesn't grow a frame if it's typed with Shift.** That's how a US or UK keyboard types
it, unless it has a number pad.

- Input: open the Debut, press 3 for Fit, and press Shift and =, which types +.
- Right: frame A's size goes from 5/24 to 6/24. Help lists + as "Grow the frame", and README.md says
  that the game works with "the keys that Help lists".
- Seen: it stays at 5/24. A plain = does nothing either, so such a keyboard has a key to shrink a
  frame and none to grow it. The number pad's + works, and so does the Grow button.
- In a page test, `tab.key_down("shift")` before `tab.key_down("+")` shows it.

**2. On a narrow touch screen, Fit pushes the desk off the right edge.**

- Input: open the Debut on a touch screen of 360 by 740, and choose Fit.
- Right: the desk fits the screen, as it does under Probe and Sort, and at that width with a mouse.
  README.md says that the game works with a finger, and is tested on a small phone.
- Seen: the page becomes 379 pixels wide, and scrolls sideways. The third star and half of Start over
  are cut off. At 375 wide, it's 4 pixels over. At 320, Start over and the + buttons of Up and Turn
  are wholly off the screen. At 390 and 412, it fits.

**3. After the first ring is dragged, the second can be off the board, out of reach.**

- Input: in a fresh Midnight Whirl, probe three times from (12, 0) and three times from (−20, 0).
  Put the arrows that land at (−21, 0) and (−13, 0) in group A. Under Fit, drag the ring of the first
  onto its number at (−21, 0).
- Right: the other ring can now be dragged. README.md says "Drag one ring onto its number, and a
  second then swings the frame into place", and Fit says much the same.
- Seen: the frame goes to (−24, 0), and the other ring to about (−28, 0), where it isn't drawn. Its
  dotted line runs off the canvas, and a drag from there moves the whole frame. It's rare, and
  dragging the two rings in the other order works.

### For the owner to decide

README.md names each of these, so they aren't counted as bugs.

- **The flea can favor a move before any has rested too long,** though the ticket says "favoring
  none". In the Debut, say that four probes went from (0, 0) to (0, 12), from (4, 0) to (−8, −6),
  from (8, 0) to (4, 12) and from (12, 0) to (−4, −6). A fifth, from (0, 0), landed at (10, −6) in 30
  tries of 30, and never at (−10, −6). That move had rested for only four of its six probes. With
  those two moves swapped in the first four probes, the split was 14 to 16.
- **Coming back to a spot can still bring "again", and cost a probe.** In the Debut, say that a probe
  from (0, 0) landed at (0, 12), and six from other spots used only the other two moves. The next
  from (0, 0) said "Arrow 1 again" in 30 tries of 30, with two moves still unseen there. The brief's
  limit on unused moves requires it, but the page doesn't tell the player why.
- **Two arrows can read exactly alike.** Five probes from (−1, 22) in the Last Flutter leave two that
  both say "from (−1, 22) to (0, −11.4)". A player can only guess which goes in which group. With the
  wrong guess, the right frame "fits 3 of 4 arrows", and is "0.1 steps out".
- **A rollback to a release from before flips unflips saved frames, with no notice.** One probe of
  the Debut in 7303f27 unflipped a frame of the Looking Glass. A stale tab of that release did no
  such harm, though README.md's Limits say that it does. It saved nothing, and said so.

The owner has already accepted that a killed browser loses its latest work. A kill lost three of four
probes, with no notice.

### What was tried, and held

All of it was on the released site, in Chromium alone. Touch screens were emulated.

- All twelve acts, four wild fleas and four mirror fleas were won by clicks and ring drags, with the
  frames in a shuffled order. Every landing matched a separate model, and no run of as many probes
  as moves repeated a hop.
- 500 links with two moves, flipped and not, were accepted or refused just as a search of every spot
  says. Broken, huge and doubled links were handled.
- Held keys, quick clicks, keys behind each dialog, a drag that ends off the board, Back during a
  drag, and Back to a page that had missed another tab's work.
- Storage that's full, blocked, cleared by another tab, or damaged twice over.
- About 3,900 random steps in two tabs, with animations on, brought no error and no damaged save.
- With 1,000 probes in one puzzle, or 300 puzzles saved, a probe takes at most about 0.13 s.
