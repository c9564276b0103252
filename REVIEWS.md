# Reviews

## 2027-01-09, a second look, at d0800da

Four more bugs. The first can cost a star, and the others are small. The code hasn't changed since
the review below, so its three bugs still stand.

### Bugs, worst first

**1. Clicking Undo twice can start the show, which costs a star.**

- Input: in a fresh Looking Glass, at 1280 by 800, probe twice from each of (0, 0), (12, 0) and
  (0, 12). Put the arrows that land at (−9, 3) and (−2.9, 6.5) in group A. Under Fit, press Flip and
  drag both rings onto their numbers. Click Undo, wait a second, and click again without moving the
  mouse.
- Right: both drags are taken back, and nothing is judged. Clicking Undo again and again is the usual
  way to go back several steps, and a wrong show can't be undone.
- Seen: after the first click, "Collect 1 loose arrow that it fits" goes, and the buttons below it
  jump up 45 pixels. The second click lands on "Start the show", and a wrong show is saved. Winning
  afterwards gave two stars, and missed "Right at the first show". Only Start over, which wipes the
  work, brings that honor back in reach.
- It happened with 0.55, 1 and 2 seconds between the clicks. With 0.2 or 0.4, the second click did
  nothing at all. On a desktop it happened in both mirror acts that were tried, and not in the Debut
  or the Finale. On a phone of 390 by 750 it happened in all four, with the page scrolled just far
  enough to show Undo. The Debut was spared when the page was scrolled to its very end.

**2. On a phone, "Next" opens the next act with its board scrolled out of sight.**

- Input: on a touch screen of 375 by 553, scroll down to "Start the show", win the Debut, and tap
  "Next: The Double Tumble".
- Right: the new act opens at its top. Its first instruction is "Click the page to set the flea
  down", so the page should be in view.
- Seen: it opens scrolled to the bottom, with none of the board showing. At 390 by 664, only the
  board's lowest quarter shows, without the flea. Scrolling up finds it.

**3. The [ and ] keys don't turn a frame if they're typed with Option.** That's how a German or
French Mac types them. It's akin to the earlier review's bug 1, so try the two together.

- Input: open the Debut, press 3 for Fit, and press Option and 5, which types [ on a German Mac. This
  was sent as the key "[" with Alt held, and not from a real Mac.
- Right: frame A turns from 0° to 5°. README.md says that the game works with "the keys that Help
  lists".
- Seen: it doesn't turn. The Turn buttons work, and so does a [ that's typed with AltGr alone.

**4. After a probe from the top of the page, a frame's star can't be dragged.**

- Input: in a fresh Debut, click the middle of the gold star on the curb, which probes from (0, 24).
  Put that arrow in group A. Under Fit, drag frame A's star from (−11, 20) to (−3, 15).
- Right: the frame stays at (−11, 15), and gets size 8 and turn −90°, as it does when the probe was
  from (0, 12). Fit says "You can also drag the frame, or its star", and the star is drawn on top.
- Seen: the frame slides to (−3, 10), and keeps its size and turn. The drag took the ring that's
  hidden under the star, at each of six points of the star. From (0.1, 23.9), part of the star takes
  the ring and part doesn't. The Size and Turn buttons still work.

### For the owner to decide

- **A ✓ can lead a player into a wrong show.** README.md names this gap. In the Debut, put the arrows
  from (0, 0) to (10, −6) and from (20, 0) to (0, −6) in group A, and drag both rings. Fit says
  "Frame A fits its 2 arrows exactly", and it gets its ✓, but a show marks it "not yet". Such pairs
  are rare, but six of the first eight acts have some.
- **Two identical frames both count as fitting.** In the Double Tumble, share four arrows of one move
  between A and B, and fit both. The desk says "2 of 2" and lights "Start the show", though the
  frames are the same, and so can't be the answer. The show finds 1 of the 2 moves.

### What was tried, and held

All of it was on the released site, in Chromium alone. Touch screens and keyboards were emulated.

- Each tool and dialog in 15 windows, from 320 by 256 to 2560 by 1300, and Sort in forced colors.
  Apart from the earlier review's bug 2, only the smallest window was too tight.
- Double clicks and double taps on nine buttons that open, close or change a dialog. Keys after the
  focused button has gone, Caps Lock, Enter held on "Hop from", and a second mouse button.
- Ring drags as short as 4 pixels by finger, and a finger that stays down while a dialog opens.
- Undo in a tab that was frozen, or left and gone Back to, while another tab worked.
- Odd values in one puzzle's save, such as 1e999, half a surrogate pair and 3,000 nested lists. None
  cost another puzzle its work or stars.
- Copying a dare over plain HTTP works. With copying made to fail, the notice gives the link, though
  one of seven moves pushes the notice's × off a phone's screen.
- Memory stayed at 10 MB over 40 shows, and 24 wild and mirror fleas all drew good pictures.

## 2027-01-09, at d2f83d8

Three small bugs. None loses work or misjudges a show.

### Bugs, worst first

**1. The + key doesn't grow a frame if it's typed with Shift.** That's how a US or UK keyboard types
it, unless it has a number pad.

- Input: open the Debut, press 3 for Fit, and press Shift and =, which types +.
- Right: frame A's size goes from 5/24 to 6/24. Help lists + as "Grow the frame", and README.md says
  that the game works with "the keys that Help lists".
- Seen: it stays at 5/24. A plain = does nothing either, so such a keyboard has a key to shrink a
  frame and none to grow it. The number pad's + works, and so does the Grow button.
- In a page test, `tab.key_down("shift")` before `tab.key_down("+")` shows it.

**2. On a narrow touch screen, Fit pushes the desk off the right edge.**

- Input: open the Debut on a touch screen of 360 by 740, and choose Fit.
- Right: the desk fits the screen, as it does under Probe and Sort, and at that width with a mouse.
  README.md says that the game works with a finger, and is tested on a small phone.
- Seen: the page becomes 379 pixels wide, and scrolls sideways. The third star and half of Start over
  are cut off. At 375 wide, it's 4 pixels over. At 320, Start over and the + buttons of Up and Turn
  are wholly off the screen. At 390 and 412, it fits.

**3. After the first ring is dragged, the second can be off the board, out of reach.**

- Input: in a fresh Midnight Whirl, probe three times from (12, 0) and three times from (−20, 0).
  Put the arrows that land at (−21, 0) and (−13, 0) in group A. Under Fit, drag the ring of the first
  onto its number at (−21, 0).
- Right: the other ring can now be dragged. README.md says "Drag one ring onto its number, and a
  second then swings the frame into place", and Fit says much the same.
- Seen: the frame goes to (−24, 0), and the other ring to about (−28, 0), where it isn't drawn. Its
  dotted line runs off the canvas, and a drag from there moves the whole frame. It's rare, and
  dragging the two rings in the other order works.

### For the owner to decide

README.md names each of these, so they aren't counted as bugs.

- **The flea can favor a move before any has rested too long,** though the ticket says "favoring
  none". In the Debut, say that four probes went from (0, 0) to (0, 12), from (4, 0) to (−8, −6),
  from (8, 0) to (4, 12) and from (12, 0) to (−4, −6). A fifth, from (0, 0), landed at (10, −6) in 30
  tries of 30, and never at (−10, −6). That move had rested for only four of its six probes. With
  those two moves swapped in the first four probes, the split was 14 to 16.
- **Coming back to a spot can still bring "again", and cost a probe.** In the Debut, say that a probe
  from (0, 0) landed at (0, 12), and six from other spots used only the other two moves. The next
  from (0, 0) said "Arrow 1 again" in 30 tries of 30, with two moves still unseen there. The brief's
  limit on unused moves requires it, but the page doesn't tell the player why.
- **Two arrows can read exactly alike.** Five probes from (−1, 22) in the Last Flutter leave two that
  both say "from (−1, 22) to (0, −11.4)". A player can only guess which goes in which group. With the
  wrong guess, the right frame "fits 3 of 4 arrows", and is "0.1 steps out".
- **A rollback to a release from before flips unflips saved frames, with no notice.** One probe of
  the Debut in 7303f27 unflipped a frame of the Looking Glass. A stale tab of that release did no
  such harm, though README.md's Limits say that it does. It saved nothing, and said so.

The owner has already accepted that a killed browser loses its latest work. A kill lost three of four
probes, with no notice.

### What was tried, and held

All of it was on the released site, in Chromium alone. Touch screens were emulated.

- All twelve acts, four wild fleas and four mirror fleas were won by clicks and ring drags, with the
  frames in a shuffled order. Every landing matched a separate model, and no run of as many probes
  as moves repeated a hop.
- 500 links with two moves, flipped and not, were accepted or refused just as a search of every spot
  says. Broken, huge and doubled links were handled.
- Held keys, quick clicks, keys behind each dialog, a drag that ends off the board, Back during a
  drag, and Back to a page that had missed another tab's work.
- Storage that's full, blocked, cleared by another tab, or damaged twice over.
- About 3,900 random steps in two tabs, with animations on, brought no error and no damaged save.
- With 1,000 probes in one puzzle, or 300 puzzles saved, a probe takes at most about 0.13 s.
