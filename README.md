# The Flea's Secret Hops

This is a puzzle in a web page. A circus flea knows a few secret moves, each of which shrinks and
turns the round page that it stands on. You see only single hops, and have to work out the moves.
Then your flea and the secret one each hop 50,000 times, and draw their fractals side by side.

    stet run --watch    # serves the game at http://127.0.0.1:8080
    stet test           # needs Chromium, since the page tests read the canvas
    stet prove
    stet release        # writes the site to site/dist

You can play with a mouse, a finger or the keys that Help lists. The game is written in Stet, whose
pages are experimental, and it has only been tried in Chromium.

## What you see

- The **board** shows the round **page**, inside a red border called the **curb**. The page's radius
  is 24 **steps**. A place such as (12, −6) is 12 steps right of its middle and 6 steps down.
- The **desk** is the panel beside or under the board. It has the tools Probe, Sort and Fit.
- A **probe** sets the flea down for one hop, which leaves an **arrow** that ends in a numbered
  disc.
- A **frame** is your guess at one move, drawn as the small copy of the page that the move makes. A
  star marks its top. It has a **group** of arrows, and a **ring** for each, which shows where the
  frame would land that hop.
- The **playbill** opens from the Acts button. It lists the twelve **acts**, which are the puzzles
  that come with the game, and it offers wild fleas, mirror fleas and dares.

## How to win the first act

Open the game and click "Step inside". The first act is the Debut, whose flea knows three moves.

1. **Probe.** Click "Hop from (0, 0)" three times. Leave the pointer off the board, and press 1 to
   give the board the keys. Press the right arrow key twelve times, which walks the flea to (12, 0),
   and then press Space three times. You now have six arrows.
2. **Sort.** The flea makes its moves in any order, so go by where the discs are, and not by their
   numbers. Under Sort, choose each group in turn, and click its two discs on the board.

   | Group | Its left disc | Its right disc | They are the |
   |-|-|-|-|
   | A | (0, 12) | (6, 12) | two at the top |
   | B | (10, −6) | (16, −6) | two at the lower right |
   | C | (−10, −6) | (−4, −6) | two at the lower left |

3. **Fit.** Under Fit, choose each group in turn. Drag the ring in the middle of its frame onto its
   left disc, and then drag the other ring onto its right disc. The group gets a ✓.
4. **Start the show.** It ends with "Bravo! It's Sierpiński's triangle.", and you earn three stars.

## The rules

### Moves and puzzles

- A move's position and size are whole steps, and its turn is a multiple of 5°. Its frame is 3 to 21
  steps in radius, so it always shrinks the page, and it never squashes it.
- A **flipped** move swaps the page's left and right before it shrinks, turns and places it. A
  puzzle with any flipped move is a **mirror puzzle**, and its desk says that at least one is
  flipped.
- Every puzzle is **fair**. It has two to seven moves, their frames are all on the page, and no two
  of them can make the same hop, though they may land very near each other.
- The first eight acts run from a triangle to a fern and a snowflake. The last four are mirror
  puzzles, and make up the Hall of Mirrors.
- Until a show, what you see of a puzzle depends only on its hops, its count of moves, whether it's
  a mirror puzzle, and your own work. An act's picture is named, and appears on the playbill, once
  you've solved it.

### Probing

- You can set the flea down anywhere on the page, to a tenth of a step. A click on the curb uses the
  page's edge. Two spots are the same only if they're exactly the same.
- The flea passes over the moves that it has already made from that spot, and picks among the
  others, favoring none. Once it has made them all from there, it picks among them all.
- No move goes unused for more probes than twice the count of moves. A move that has fallen due
  comes first, even if that repeats a hop. One that hasn't been used at all can fall due a few
  probes early, so that no two fall due at once.
- Even so, as many probes in a row from one spot as the flea has moves always show every move from
  that spot. The tip under Probe gives that count.
- A probe that repeats an earlier hop is counted and says "again", but adds no arrow.
- The flea remembers every probe, across reloads and tabs, until the puzzle starts afresh.

### Sorting and fitting

- Where discs overlap, a tap, a click, a sweep and the highlight take the one that shows. You can
  sort a covered one by its button, which also lifts it to the top. A disc that the pointer itself
  has highlighted gives way as soon as the pointer reaches a later one.
- A frame's first ring can always be dragged to its disc, though near the edge the frame may turn
  too. Dragging a second ring then swings the frame round the first.
- Frames start unflipped, and only a mirror puzzle's can be flipped, by the Flip button or by M
  under Fit. A flip keeps the frame's middle, size, turn and star, and no drag changes it. A flipped
  frame has a dashed rim, and a two-headed arrow under its star.

### When a frame gets its ✓

A frame is **settled** when all of these are true. It then has a ✓ and the desk counts it, and
otherwise Fit says why not. You can start a show whether or not your frames are settled.

- Its group has at least two arrows, and it fits every one of them exactly.
- In a mirror puzzle, those arrows don't all start on one straight line. A spot that's a tenth of a
  step off the line will do.
- No earlier frame with the same middle, size, turn and flip is settled. If one is, Fit names it.

### Shows and stars

- A show judges your frames, in any order, and not your sorting. A frame that's turned or flipped
  differently may draw the same picture, but it's another move, and doesn't count.
- In a show, the fleas pick larger moves more often, so that the dots spread evenly, and no move
  falls due. A move's chance is never less than its share of the frames' area.
- A win can earn three **honors**, each worth a star. They are for solving the puzzle, for having no
  wrong show first, and for keeping to **par**. Par is four probes for each move and two more, or in
  a mirror puzzle six for each move and three more.
- Every later win gives the same honors as the first, though you can go on probing and trying other
  frames. Work that was saved with no record of a first win is judged at its next one.
- Start over asks first. It then wipes the puzzle's probes, sorting, frames, wrong shows and first
  win, and keeps your stars. It's a fresh try, even if you've seen the answer.
- After a win, Next offers the first act that has no star, if there is one.

### Wild fleas and dares

- A **wild flea** has made-up moves, none of which is flipped. A **mirror flea** is made up too, and
  has at least one flipped move. That's never the large move that winds a spiral or a rosette, since
  the picture would be a few bare sticks.
- A **dare** is a link to a puzzle whose secret moves are your frames, with their flips. It's
  offered when your frames are fair, and aren't the starting frames in some order. Flipping one is
  enough.

### Undo, the pointer and the keys

- Undo takes back a sort, a fit or a flip, but never a probe or a show. It forgets its steps when
  you reload, when you open another puzzle, and when another tab saves.
- A key that changes a frame also ends a drag, and keeps the frame where the drag had taken it. One
  Undo takes back both. Holding M down flips just once.
- The signs +, -, [ and ] work whether they're typed alone or with Shift, Option or AltGr. With Ctrl
  or Command they're left to the browser, except that Ctrl and Alt together count as AltGr, as they
  do on Windows.
- A press on the board does nothing if it's the second half of a double click that closed a dialog,
  or if Escape, a show, Start over or another puzzle comes before it ends.

### The window

- Every tool fits the width of a window from 320 pixels up, with nothing cut off.
- Pressing Undo or Redo never moves either on the screen. That's why Fit keeps room for its longest
  report and for its Collect button.
- A puzzle that you open by Next or from the playbill starts at its top. Closing a show, or the
  browser's Back, leaves the puzzle scrolled as it was.

### Saved work

- Each puzzle's work and stars are saved in the browser, and shared by its tabs. If another tab has
  just worked on the puzzle and this one hasn't heard yet, a sort, a fit or an Undo here is dropped,
  and this tab catches up.
- Saves and links keep their meaning from one release to the next. Saved probes are hopped again
  from the puzzle's moves, so an act keeps its name and its moves for good.
- Work is **damaged** if it can't be read, has the wrong count of frames, or has a flipped frame
  outside a mirror puzzle. That puzzle starts afresh and keeps its stars. A puzzle whose stars can't
  be read has none, and keeps its work. Nothing else is lost, unless the save isn't JSON at all, and
  then the whole game starts afresh.
- The game says that a save is damaged each time that it opens, until you save something new. The
  old text is then set aside whole, under `progress.unread` in local storage.

## Limits

- A ✓ doesn't promise that a frame is a secret move, since a frame can fit a group that mixes two
  moves' arrows.
- Two different arrows can read alike, since places are shown to a tenth of a step.
- A frame's second ring can be off the board until the frame is moved.
- A ring that lies under a frame's star takes the drag.
- Wild fleas and dares aren't listed. Their work is saved, but only a link or the browser's history
  leads back to it.
- Work is kept in local storage, so a browser that's killed may lose its last minute.
- Going back to a release from before flips isn't supported, since it unflips every frame as it
  saves.
- The secrets are in the page's code, and a dare's is in its link, so a determined player can read
  them.

## What's proved

These hold for every input. Their claims are in site/src/rules/, but for the one about Start over's
question, which is in site/src/app.stet and rests on Stet's experimental model of a page.

- **Moves.** Each is in whole steps, and shrinks every distance to 7/8 or less. Moves are accepted
  as a puzzle exactly when they're fair. Each probe's hop lands on the page, and belongs to exactly
  one move.
- **Probes.** A probe adds one hop from its spot, and changes no earlier hop, nor any arrow's number
  or group. Each hop has exactly one arrow. No move goes unused for more than the stated count of
  probes. A new probe repeats a hop only if its move has rested that long, or the flea has made
  every move from that spot. So a probe for each move, in a row from one spot, shows them all.
- **Fitting.** Sorting an arrow or placing a frame changes nothing else. The count of arrows that a
  frame fits is exact. A frame that fits two of a move's hops from different spots, and has the same
  flip, is that move.
- **The ✓.** A settled frame fits its whole group, of two arrows or more, and in a mirror puzzle no
  other frame could. No two settled frames are the same. A frame that would be settled only goes
  without its ✓ if an earlier one that's the same has it, and never if its own group has all the
  arrows that it fits.
- **Par is enough.** Half of it on one spot and then half on another show every move from both. In a
  mirror puzzle, a third on each of three spots in turn, if they aren't in line, lets the right
  sorting and the right frames settle every frame.
- **Shows.** A show wins exactly when the frames are the secret moves, and marks a frame as found
  exactly when it's the first to match one. A wrong show is recorded and earns nothing, and a win
  earns just the honors that the rules give it. The playbill is given an act's picture exactly when
  that act has a star, and a new player has none.
- **Dares.** Your frames make a dare exactly when the rules say so, and its moves are those frames.
  A link's code reads back as the moves that it was written from, and no code crashes its reader.
- **Your work.** No probe, sort, fit, show or Start over touches another puzzle's work, or lowers
  any stars. Saving a sort, a fit or an Undo never takes back a probe or a wrong show. Start over
  wipes nothing unless you've said yes to a question.

## What's checked in other ways

The compiler stops a view from getting the open puzzle's secret or the flea's saved dice rolls, and
lets only the desk ask for a show (package.stet). It can't stop game.stet or saving.stet from giving
more away, or a view from decoding a dare's address by hand, so secrecy is also tested.

Some rules are checked on every call. A puzzle is checked for fairness as it opens, and work is
checked as it's read or saved. A wild or mirror flea is made up again until it has the right flips.

## What's only tested

Every other rule is only tested. That includes all that the page draws, says, saves and does with a
click or a key, such as the reason that Fit gives for a missing ✓. It also includes that the flea
favors no move, that a wild flea is always found, that the acts keep their published moves, and that
the fractals are drawn rightly. Keyboards and touch screens are emulated.

The tests of the rules sit beside their code, in site/src/rules/. Each file of page tests has one
subject, and is in site/src/.

| File | Subject |
|-|-|
| app.tests | The welcome, random clicks, and whole wins such as the example above |
| address.tests | Which puzzle opens, and how far it's scrolled |
| probing.tests, sorting.tests, fitting.tests | The three tools |
| settling.tests | The ✓ |
| stars.tests, start_over.tests, undo.tests | Honors, Start over and Undo |
| hand.tests, keys.tests | The pointer and the keys |
| layout.tests | Narrow and short windows |
| saving.tests, damage.tests | Reloads, tabs, older saves and damaged saves |
| secrecy.tests | That two fleas with the same hops look alike until a show |
| views/ | The show, the playbill, and the wild fleas and dares (sideshows.tests) |

## The code

In site/src/, rules/ has no state or views, pictures/ paints on a canvas, and views/ has the markup.
The files beside them hold the state. The open puzzle and its secret are in game.stet, and the save
is in saving.stet. The link is followed by address.stet, and hand.stet and keys.stet pass input to
the three tools. Page tests share their steps in helpers.tests, and any test can build saved work
with rules/fixtures.tests.

The page uses Stet's look, icons, dialog, tabs, toasts, tooltips, shortcuts and undo. It leaves out
extra/gestures and extra/zoomable, since the board doesn't pan or zoom, and extra/sortable, since
arrows are sorted where they lie and have no order.
