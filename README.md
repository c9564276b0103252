# The Flea's Secret Hops

A puzzle in a web page. A circus flea knows a few secret moves, each of which shrinks and turns the
round page that it stands on. You see only single hops, and have to work out the moves.

1. **Probe.** Click the page to set the flea down. It hops once, and leaves an arrow.
2. **Sort** the arrows into groups, one for each move.
3. **Fit** a frame to each group. A ring shows where the frame would land each of its hops. Drag one
   ring onto its number, and a second then swings the frame into place.
4. **Start the show.** Both fleas hop 50,000 times, and draw their fractals side by side.

There are eight acts, from a triangle to a fern and a snowflake. Under Acts you can also catch a
wild flea, whose moves are made up, or copy a link that dares a friend to find your own frames. It
works with a mouse, a finger or the keys that Help lists, and your work is kept in the browser.

    stet run --watch    # serves it at http://127.0.0.1:8080
    stet test           # needs Chromium, since the page tests read the canvas
    stet prove
    stet release        # writes the site to site/dist

It's written in Stet, whose pages are experimental. It has only been tried in Chromium.

## Where the brief was open

- **"Whole steps"** are a 24th of the page's radius, for a frame's position and size, and 5° for its
  turn. A frame is 3 to 21 steps in radius. Moves never mirror or squash.
- **"Anywhere"** is to a tenth of a step. A click on the curb uses the page's edge.
- **"Belongs to exactly one move"** means that just one secret move could have made the hop. Two
  moves can still land very near each other, so a frame only fits an arrow if it's exact.
- **The stated number of probes** is twice the count of moves. It applies to probes, and not to the
  show, where larger moves are picked more often so that the dots spread evenly.
- **An answer is its frames.** The sorting isn't judged. A frame that's turned differently may draw
  the same picture, but it's another move, and doesn't count.

## Other rules

- A probe that repeats an earlier hop counts, but adds no arrow.
- Solving a puzzle earns a star. So does having no wrong show first, and so does keeping to par,
  which is four probes for each move and two more. Start over forgets your probes and wrong shows,
  and keeps your stars.
- Undo takes back sorting and fitting, but never a probe. It forgets its steps on a reload, when you
  open another puzzle, or when another tab saves.
- Saved work that can't be read is set aside, and the game starts afresh.
- The secrets are in the page, and a dare's is in its link, so a determined player can read them.

## What's proved

These hold for every input. The claims are in site/src/rules/.

- Every move shrinks: two fleas that make it end at most 7/8 as far apart. Its position, size and
  turn are whole steps, since its type can hold nothing else. (moves.stet)
- A secret move never lands the flea off the page. (moves.stet, secrets.stet)
- Each recorded hop is made by one of the secret moves, and no other could have made it. A list of
  moves is accepted as a secret exactly when it has two to seven, all on the page, and no two can
  make the same hop. That goes for wild fleas and dares too. (fleas.stet, secrets.stet)
- Whatever the dice say, no move goes unused for more than the stated number of probes. A probe adds
  one hop, from the spot that it was given, and changes no earlier one. (fleas.stet)
- A show earns stars exactly when the frames are the secret moves, in any order, and it never lowers
  that puzzle's stars. (secrets.stet, attempts.stet)
- Sorting an arrow puts it in just the chosen group, and moves no other arrow. (notebooks.stet)

## What's only tested

- That a move turns and scales by the amounts that it shows, and that the dice favor no move.
- That the eight acts are fair, that a wild flea is always found, and that a link reads back.
- The fractals, which use floats: that they have 50,000 dots in the right places, and that the same
  moves draw the same dots in any order.
- Dragging, which frames are marked as found, the second and third stars, and that par is enough to
  see every move from two spots.
- All that the page shows and saves. The page tests read back its figures and pixels, win an act
  from its hops alone, and try interrupted drags, two fingers, two tabs and a small phone.

## The code

In site/src/, rules/ has no state or views, pictures/ paints on a canvas, and views/ has the markup.
The files beside them hold the state: game.stet has the open puzzle, hand.stet and keys.stet pass
input to the three tools, and address.stet follows the link.

It uses Stet's look, icons, dialog, tabs, toasts, tooltips, shortcuts and undo. It leaves out
extra/gestures and extra/zoomable, since the board doesn't pan or zoom, and extra/sortable, since
arrows are sorted where they lie and have no order.
