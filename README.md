# The Flea's Secret Hops

A puzzle in a web page. A circus flea knows a few secret moves, each of which shrinks and turns the
round page that it stands on. You see only single hops, and have to work out the moves.

1. **Probe.** Click the page to set the flea down. It hops once, and leaves an arrow.
2. **Sort** the arrows into groups, one for each move.
3. **Fit** a frame to each group. A ring shows where the frame would land each of its hops. Drag one
   ring onto its number, and a second then swings the frame into place.
4. **Start the show.** Both fleas hop 50,000 times, and draw their fractals side by side.

There are twelve acts. The first eight run from a triangle to a fern and a snowflake. The last four
are the Hall of Mirrors, where some moves flip the page and two spots aren't enough. Under Acts you
can also catch a wild flea or a mirror flea, whose moves are made up, or copy a link that dares a
friend to find your own frames. It works with a mouse, a finger or the keys that Help lists, and
your work is kept in the browser.

    stet run --watch    # serves it at http://127.0.0.1:8080
    stet test           # needs Chromium, since the page tests read the canvas
    stet prove
    stet release        # writes the site to site/dist

It's written in Stet, whose pages are experimental. It has only been tried in Chromium.

## Where the brief was open

- **"Whole steps"** are a 24th of the page's radius, for a frame's position and size, and 5° for its
  turn. A frame is 3 to 21 steps in radius. Moves never squash.
- **"Anywhere"** is to a tenth of a step. A click on the curb uses the page's edge.
- **"Belongs to exactly one move"** means that just one secret move could have made the hop. Two
  moves can still land very near each other, so a frame only fits an arrow if it's exact.
- **The stated number of probes** is twice the count of moves. It applies to probes, and not to the
  show, where larger moves are picked more often so that the dots spread evenly. Even there, a
  move's chance is never less than its share of the frames' area.
- **An answer is its frames.** The sorting isn't judged. A frame that's turned or flipped
  differently may draw the same picture, but it's another move, and doesn't count.

## Mirror puzzles

- A flipped move first swaps the page's left and right, and then shrinks, turns and places it. Every
  rule about moves and hops holds for it too.
- A puzzle with any flipped move is a mirror puzzle. Its desk says that at least one is flipped, and
  until a show, only the hops tell which or how many. Its par is six probes for each move and three
  more. Its frames start in the usual places, unflipped.
- Only a mirror puzzle's frames can be flipped, by the Flip button or by M, under Fit. A flip keeps
  the frame's middle, size, turn and star, and is one step of Undo. No drag changes it. A flipped
  frame has a dashed rim, and a two-headed arrow under its star.
- Like the other keys for a frame, M ends a drag and keeps the frame where the drag had taken it.
  One Undo then takes back both. Holding M down flips just once.
- In a mirror puzzle, a frame is settled when it fits its whole group, and those arrows don't all
  start on one straight line. The line is exact, so a spot a tenth of a step off it will do.
  Elsewhere, any two arrows are enough. Of frames that are the same, only one is settled (below).
- A mirror flea has at least one flipped move, and a wild flea has none. The large move that winds a
  spiral or a rosette is never flipped, since the picture would be a few bare sticks.
- A dare carries its frames' flips, so it's a mirror puzzle exactly when one is flipped. Flipping a
  starting frame counts as moving it.
- Flips are saved with the frames, and older frames are unflipped. A flipped frame in the work of
  any other puzzle is damage to that work.

## Probing a spot again

- From a spot that it has hopped from before, the flea passes over the moves that it has made from
  there, and picks among the others, favoring none. At a new spot, or one from which it has made
  every move, it picks among them all. That goes for every act, wild flea, mirror flea and dare.
- A move that has fallen due comes first, even if that's a repeat, since none may go unused for more
  than the stated number of probes. One that this try hasn't used at all can fall due a few probes
  early, so that no two fall due at once. That's never a repeat.
- Even so, as many probes in a row from one spot as the flea has moves always leave an arrow for
  every move from that spot. The tip under Probe gives that count.
- A spot is the same only if it's exactly the same, so one a tenth of a step away is another.
- The flea remembers every probe of this try at this puzzle, whatever came between, and whichever
  tab or release made it. Only Start over makes it forget, or damage to that puzzle's work.
- A probe that repeats an earlier hop counts and says "again", but adds no arrow.
- A sound save from an earlier release opens with the same probes, arrows, numbers and groups, even
  where it has repeats.

## Other rules

- A press on the board does nothing if it's the second half of a double click that closed a dialog,
  or if Escape, a show, Start over or another puzzle comes before it ends.
- Where numbers overlap, a tap, a click, a sweep and the highlight take the one whose disc shows, at
  any size of window. One that's covered is sorted by its button, which also lifts it to the top. A
  disc that the pointer itself has highlighted gives way as soon as the pointer reaches a later one.
- A puzzle that's opened by Next, or chosen under Acts, starts at its top. "Back to the page" leaves
  the page where it was.
- The signs +, -, [ and ] work whether they're typed alone or with Shift, Option or AltGr. With Ctrl
  or Command they're the browser's. Ctrl and Alt together count as AltGr, as they do on Windows.
- From 320 pixels wide up, every tool of every puzzle fits the width, with nothing cut off.
- Where frames have the same middle, size, turn and flip, and several of them would be settled, only
  the first of those is. The others have no ✓ and aren't counted, and Fit names that first one. The
  show can still be started.
- A frame's first ring can always be dragged to its number. Near the edge, the frame may turn too.
- Solving a puzzle earns a star. So does having no wrong show first, and so does keeping to par,
  which outside mirror puzzles is four probes for each move and two more.
- A puzzle's first win settles those three honors, and every later win gives the same ones. You can
  go on probing and trying other frames, which the tally counts and a show marks as usual. Work from
  before this rule has nothing settled until its next win, and nor has work that was damaged.
- Start over forgets your probes, wrong shows and settled honors, and keeps your stars. It's a
  fresh try, even for a player who has seen the answer.
- Undo takes back sorting and fitting, but never a probe. It forgets its steps on a reload, when you
  open another puzzle, or when another tab saves.
- Pressing Undo or Redo leaves both where they are on the screen, under every tool, at any size of
  window and however far it's scrolled. So Fit keeps room for its longest report and for Collect.
- If another tab has just worked on the puzzle, and this one hasn't heard yet, a sort, a fit or an
  Undo here is dropped, and the tab catches up.
- Saved probes are hopped again from the act's moves. So an act keeps its name and its moves for
  good, and a link keeps its meaning.
- Damage to one puzzle's saved work or stars costs nothing else. A puzzle whose work can't be read,
  or has the wrong count of frames, starts afresh and keeps its stars. One whose stars can't be read
  has none, and keeps its work. If the save isn't JSON at all, the game starts afresh.
- The game says that a save is damaged each time that it opens, until you save something new. The
  old text is then set aside whole, under `progress.unread` in local storage.
- No dare is offered while the frames are the starting frames, in any order. A link to such a dare
  that was copied earlier still opens it.
- Until a show, what's shown of a puzzle depends only on its hops, its count of moves, whether it's
  a mirror puzzle and your own work. An act's picture is named, and appears on the playbill, once
  you've solved it.

## Limits

- Work is kept in local storage, so a browser that's killed may lose its last minute.
- Wild fleas and dares aren't listed. Their work is saved, but only a link or the browser's history
  leads back to it.
- Going back to a release from before flips isn't supported. It unflips every frame when it saves.
- Two arrows can read alike to a tenth of a step.
- A frame's second ring can be off the board until the frame is moved.
- A ring that lies under a frame's star takes the drag.
- The secrets are in the page, and a dare's is in its link, so a determined player can read them.

## What's proved

These rules are proved for every input. The claims are in site/src/rules/, but for the last.

The proofs stop at the rules, so the page around them is only tested. That includes which puzzle a
link opens, what a click or a key does, what's drawn, and that your work is saved and read back,
after a reload or in another tab.

**Moves** (moves.stet, secrets.stet, fleas.stet, wilds.stet)

- Every move shrinks, flipped or not: two fleas that make it end at most 7/8 as far apart. Its
  position, size and turn are whole steps.
- Moves are accepted as a puzzle exactly when they're *fair*: there are two to seven, their frames
  are all on the page, and no two can make the same hop. That goes for wild fleas and dares too.
- Each recorded hop is made by one of the secret moves, and no other could have made it. No probe
  lands the flea off the page.
- A mirror flea has a flipped move, and a wild flea has none. That's checked on every call, and
  another flea is made up until it's so.

**Probes** (fleas.stet, attempts.stet, notebooks.stet)

- No move goes unused for more than the stated number of probes, which is twice the count of moves.
- A probe adds one hop, from the spot that was given, and changes no earlier one. Each hop has
  exactly one arrow, and later probes change no arrow's number or group.
- A new probe repeats a hop only if the flea has made every move from that exact spot, or if that
  move has gone unused for the stated number of probes.
- As many probes in a row from one spot as there are moves show every move from it, whatever probes
  came before.
- How the flea picks among the moves that are left isn't proved. It's tested to favor none while no
  move is due. A move that's due comes first, as "Probing a spot again" says.

**Sorting and fitting** (notebooks.stet, moves.stet, attempts.stet)

- Sorting an arrow puts it in just the chosen group, and moves no other arrow. Placing a frame
  changes no other frame, and no arrow's group. The count of arrows that a frame fits is exact.
- A frame that fits two of one move's hops, from different spots, and has the same flip, is that
  move. The sorting is up to you: a frame can fit a group that mixes two moves' arrows, get its ✓,
  and be no secret move.
- In a mirror puzzle, a settled frame (one with a ✓) fits all of its group's arrows, and no other
  frame does, flipped or not. What it takes to settle one in other puzzles is only tested.
- In any puzzle, no two settled frames are the same, so the desk never counts a frame twice. A frame
  that would be settled goes without its ✓ only if an earlier one that's the same has it, and never
  if its group has all the arrows that it fits. Which frame Fit names is only tested.
- Par is enough. Spend half of it on one spot and then half on another, and you see every move from
  both. In a mirror puzzle, spend a third on each of three spots that aren't in line, one spot after
  another. The right sorting and the right frames then settle every frame.

**Shows and stars** (attempts.stet, secrets.stet, puzzles.stet)

- A show wins exactly when the frames are the secret moves, in any order. A frame is marked as found
  exactly when it's a secret move, and no earlier frame is the same.
- A wrong show is recorded, and earns nothing. A first win earns one star, another exactly when no
  wrong show came first, and another exactly when it's within par.
- Every later win gives the first win's honors. No probe, sort, fit or show changes them, and Start
  over forgets them.
- The playbill gets an act's picture exactly when that act has a star, and a new player has none.

**Dares** (notebooks.stet, codes.stet)

- Your frames make a dare exactly when they're fair, and aren't the starting frames in some order.
  The dare's moves are your frames, so the starting frames never solve it. That a puzzle opens with
  the starting frames is only tested.
- The code in a link reads back as the moves that it was written from, and no code, however garbled,
  crashes its reader.

**Your work** (attempts.stet, puzzles.stet, site/src/app.stet)

- Each puzzle has its own work and stars. No probe, sort, fit, show or Start over touches another
  puzzle's, or lowers any stars.
- Sorting, fitting and Undo never take back a probe or a wrong show.
- Start over wipes nothing unless you've just said yes to a question. This rests on Stet's
  experimental model of a page.

## What the compiler checks

Only game.stet can get the open puzzle's secret or the saved rolls, and only the desk can ask it for
a show. A view that tries doesn't compile (package.stet). This doesn't stop game.stet itself from
giving more away, or a view from decoding a dare's address by hand. So secrecy is also tested.

## What's only tested

- That nothing gives the secret away. Two fleas that share no move, but have made the same hops,
  show the same text, labels, tips, classes and styles under each tool and on the playbill, and the
  same colors at 484 points of the board. So do two that differ only in how many moves are flipped.
  (secrecy.tests)
- That a move flips, turns and scales as it shows, that a frame may touch the page's edge, and that
  the dice favor no move while none is due. Every face of the die is counted, for every set of moves
  that could have been made from a spot. (rules/fleas.tests)
- That at a new spot, or one that has shown every move, a roll makes the hop that it always did.
  That the flea remembers its probes across reloads, tabs, shows and Undo, and that an older save
  keeps its repeats. (rules/attempts.tests, repeats.tests)
- That the twelve acts are fair and keep their published moves, that older links keep their meaning,
  and that the fern, the snowflake and the Hall's four pictures look like their sketches. Fairness
  is also checked whenever a puzzle opens.
- That a wild flea or a mirror flea is always found, that mirror fleas' flips vary, and that a
  hundred of them draw neither dust nor a blot.
- That only a mirror puzzle's frames can be flipped, which is also checked whenever frames are saved
  or read, and that a flip changes nothing else.
- That the first release's saved work comes back with the same arrows, and that damage is announced,
  is set aside and costs only the part that it's in. Saved work is checked against its types
  whenever it's read. (damage.tests, rules/puzzles.tests)
- The fractals, which use floats: that a show has 50,000 dots in the right places, that every move
  gets at least 100, and that the same moves draw the same dots in any order.
- Dragging, sweeping, Undo's steps, and which act comes next. That a press takes the disc that shows
  is checked against the canvas's pixels, in five sizes of window.
- That Undo and Redo stay where they are, for each kind of change, at three depths of scroll, in
  five chosen windows and six drawn ones. (undo.tests)
- That each tool of each act fits the width, in windows from 320 wide up, and that a puzzle opens at
  its top however it's chosen. (phones.tests)
- That the four signs work with every mix of Shift, Option and AltGr, and never with Ctrl or
  Command. Keyboards and touch screens are emulated. (keys.tests)
- All that the page shows and saves. The page tests read back its figures and pixels, win an act
  from its hops alone, and try 400 probes, interrupted drags, double clicks, two fingers, two tabs
  and a small phone, upright and sideways.

## The code

In site/src/, rules/ has no state or views, pictures/ paints on a canvas, and views/ has the markup.
The files beside them hold the state: game.stet has the open puzzle and keeps its secret, hand.stet
and keys.stet pass input to the three tools, and address.stet follows the link.

It uses Stet's look, icons, dialog, tabs, toasts, tooltips, shortcuts and undo. It leaves out
extra/gestures and extra/zoomable, since the board doesn't pan or zoom, and extra/sortable, since
arrows are sorted where they lie and have no order.
