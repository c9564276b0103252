@import "stet/look";

@palette { color: #f2c14e; gray: neutral }

:root {
  color-scheme: dark;
  --font-heading: "Iowan Old Style", "Palatino Linotype", Palatino, Georgia, "Liberation Serif", serif;
  --night: #17111f;
  --velvet: #251b30;
  --seam: #473856;
  --gold: #f2c14e;
  --paper: #f8efdb;
  --quiet: #c0b2c9;
  --font-size: 15px;
}

/* The look's own surfaces take the theater's colors. */
.theater {
  --background: var(--night);
  --card: var(--velvet);
  --popover: var(--velvet);
  --secondary: #3b2d4a;
  --muted: #3b2d4a;
  --accent: #473856;
  --border: var(--seam);
}

/* The page and its board */

body { background: var(--night); }

.theater {
  --bar-height: 3.75rem;
  min-height: 100dvh;
  color: var(--paper);
  background: radial-gradient(ellipse 70% 80% at 36% 45%, #3d2440, transparent) var(--night);
}

.theater > header {
  display: flex;
  align-items: center;
  gap: 0.5rem;
  max-width: 82rem;
  height: var(--bar-height);
  margin-inline: auto;
  padding-inline: 1.5rem;
}

h1 { margin: 0 auto 0 0; font-size: 1.5rem; color: var(--gold); }

main {
  display: grid;
  grid-template-columns: minmax(0, calc(100dvh - var(--bar-height) - 1rem)) 25rem;
  justify-content: center;
  align-items: start;
  gap: clamp(1rem, 4vw, 4rem);
  padding: 0 1.5rem 1rem;
}

#board { display: block; border-radius: 1rem; width: 100%; aspect-ratio: 1; cursor: crosshair; touch-action: manipulation; }
#board:focus-visible { outline: 2px dotted var(--quiet); outline-offset: -2px; }
#board:not([data-tool="probe"]) { cursor: default; touch-action: none; }
#board.grabbable[data-tool="sort"] { cursor: pointer; }
#board.grabbable[data-tool="fit"] { cursor: grab; }
#board.grabbable[data-tool="fit"]:active { cursor: grabbing; }

dialog { border: 1px solid var(--seam); background: var(--night); color: var(--paper); }
dialog::backdrop { background: rgb(8 5 12 / 0.88); backdrop-filter: blur(6px); }

/* A narrow window has the desk under the board. The desk, the playbill and the welcome each have
   their own rules for this width, in their sections. */
@media (max-width: 52rem) {
  .theater > header { padding-inline: 0.75rem; }
  h1 { font-size: 1.1rem; }
  main { grid-template-columns: minmax(0, clamp(25rem, 75dvh, 36rem)); gap: 0.5rem; padding-inline: 0.5rem; }
  #board { max-width: 75dvh; margin-inline: auto; }
}

/* The desk */

.desk { display: grid; grid-template-columns: minmax(0, 1fr); gap: 0.9rem; }
.desk p { margin: 0; }
.desk > header h2 { margin: 0; font: 700 1.9rem/1.2 var(--font-heading); }
.desk > header { display: grid; grid-template-columns: 1fr auto; align-items: center; gap: 0.2rem 0.5rem; }
.facts { grid-column: 1 / -1; color: var(--quiet); }
.facts strong { color: var(--paper); }

/* Undo and Redo are below the tools, and mustn't move when they're pressed. So no part's size may
   depend on the sorting or the frames, and the scroll mustn't follow a word that shifts. */
.tools { border: 1px solid var(--seam); border-radius: 0.9rem; background: var(--velvet); overflow-anchor: none; }
.tools [role="tablist"] { gap: 0; margin: 0; counter-reset: tool; }
.tools [role="tab"] { flex: 1; justify-content: center; gap: 0.5rem; height: 3rem; font-size: 1.05rem; }
.tools [role="tab"]::before { counter-increment: tool; content: counter(tool) / ""; color: var(--gold); }
.tools [role="tabpanel"] { display: grid; grid-template-columns: minmax(0, 1fr); align-content: start; gap: 0.8rem; min-height: min(21.5rem, 100dvh - 25rem); padding: 1rem; }

.report { color: var(--gold); font-variant-numeric: tabular-nums; }
.tip { padding-left: 0.75rem; border-left: 2px solid var(--seam); color: var(--quiet); font-size: 0.85rem; }

.groups { display: grid; grid-template-columns: repeat(auto-fit, minmax(4.9rem, 1fr)); gap: 0.35rem; }
.groups button {
  display: flex;
  flex-wrap: wrap;
  align-content: center;
  align-items: baseline;
  justify-content: center;
  gap: 0 0.35rem;
  height: 2.45rem;
  padding: 0 0.2rem;
  line-height: 1.1;
  border: 1px solid var(--seam);
  border-radius: 0.5rem;
}
.groups b { color: var(--glow); font-size: 1.05rem; }
.groups small { color: inherit; font-size: 0.78rem; white-space: nowrap; }
.groups button:hover { border-color: var(--glow); }
.groups [aria-pressed="true"] { border-color: var(--glow); background: var(--ink); color: white; }
.groups [aria-pressed="true"] b { color: white; }

.arrows { display: flex; flex-wrap: wrap; gap: 0.3rem; max-height: 9rem; margin: -0.25rem; padding: 0.25rem; overflow-y: auto; }
.arrows button {
  display: flex;
  align-items: center;
  justify-content: center;
  gap: 0.1rem;
  width: 2.5rem;
  height: 2rem;
  border-radius: 1rem;
  background: var(--ink);
  color: white;
  font-weight: 700;
}
.arrows small { color: inherit; font-size: 0.65rem; }

.dials { display: grid; grid-template-columns: 1fr 1fr; gap: 0.2rem 1.2rem; }
.dial { display: flex; align-items: center; }
.dial span { flex: 1; color: var(--quiet); }
.dial output { min-width: 2.9rem; text-align: center; font-variant-numeric: tabular-nums; }
.flipper { grid-column: 1 / -1; display: flex; align-items: center; gap: 0.75rem; color: var(--quiet); }
.flipper [aria-pressed="true"] { background: var(--gold); color: var(--night); }

/* A flip changes these words, and the longer ones can wrap. With `contain: size` they add nothing
   to the row's height, so taking back a flip can't move Undo. */
.flipper span { flex: 1; display: flex; align-items: center; contain: size; line-height: 1.1; }

/* This has room for the longest report and the Collect button, whether or not they're there:
     2 lines of 1.34rem + a button of 2rem + padding of 0.5rem + a gap of 0.57rem = 5.75rem
   So a report has to fit two lines here, and three in the narrowest window (below). If you reword
   one, layout.tests will say whether it still does. */
.findings { display: grid; align-content: space-between; height: 5.75rem; margin: -0.25rem; padding: 0.25rem; overflow-y: auto; }

.toolbar { display: flex; align-items: center; gap: 0.2rem; }
.toolbar p { flex: 1; }
.par { color: var(--quiet); }

.stars { display: inline-flex; gap: 0.15rem; }
.star { width: 1.2rem; height: 1.2rem; color: #7a6990; }
.star.lit { color: var(--gold); fill: var(--gold); }

.desk .readiness { margin-top: -0.4rem; color: var(--quiet); font-size: 0.85rem; font-variant-numeric: tabular-nums; text-align: center; }
.curtain { height: 3rem; font: 700 1.2rem var(--font-heading); }

@media (max-width: 52rem) {
  .tools [role="tabpanel"] { min-height: 0; }
}

/* A narrow window wraps the report further, and a touch screen has larger text and buttons:
     3 lines of 1.43rem + a button of 2.75rem + padding of 0.5rem + a gap of 0.36rem = 7.9rem */
@media (max-width: 52rem), (pointer: coarse) {
  .findings { height: 7.9rem; }
}

/* A narrow phone has no room for a dial's name beside its buttons, so it goes between them. */
@media (max-width: 25rem) {
  .dials { grid-template-columns: repeat(auto-fit, minmax(7.5rem, 1fr)); gap: 0.4rem 1rem; }
  .dial { display: grid; grid-template-columns: auto 1fr auto; line-height: 1.15; text-align: center; }
  .dial span { grid-area: 1 / 2; font-size: 0.85rem; }
  .dial output { grid-area: 2 / 2; }
  .dial button { grid-row: 1 / 3; }
  .findings button { padding-inline: 0; }
}

/* The show */

/* The stars are awarded as the show begins, so this hides them until it ends. */
dialog.show::backdrop { background: #08050c; }
dialog.show {
  width: min(100vw - 1rem, max(200dvh - 33rem, 36rem), 80rem);
  max-width: none;
  max-height: calc(100dvh - 1rem);
  gap: 0.5rem;
  padding: 1rem;
  text-align: center;
}
.show > *, .show figure { margin: 0; }
.show footer { display: flex; flex-wrap: wrap; justify-content: center; gap: 0.5rem; margin-top: 0.6rem; }
.easels { display: grid; grid-template-columns: 1fr 1fr; gap: clamp(0.4rem, 2vw, 1rem); }
.easels figcaption { margin: 0 0 0.4rem; color: var(--gold); font: 700 1.15rem var(--font-heading); }
.easel { position: relative; aspect-ratio: 1; border-radius: 0.8rem; background: radial-gradient(#1f1430, #0a0710 75%); }
.easel canvas { position: absolute; inset: 0; width: 100%; height: 100%; }
.hop-count { color: var(--quiet); font-variant-numeric: tabular-nums; }

.verdict { display: grid; align-content: center; justify-items: center; gap: 0.35rem; min-height: 6.4rem; }
.verdict h2 { margin: 0; font: 700 1.7rem/1.2 var(--font-heading); }
.verdict p { margin: 0; color: var(--quiet); }
.marks { display: flex; flex-wrap: wrap; justify-content: center; gap: 0.2rem 1.2rem; margin: 0; padding: 0; list-style: none; }
.marks li { margin: 0; }
.honor { display: flex; align-items: center; gap: 0.35rem; color: var(--quiet); }
.honor.earned { color: var(--paper); }
.marks b { color: var(--glow); }

/* A short window has no room under the easels, so the verdict goes beside them. */
@media (max-height: 38rem) and (orientation: landscape) {
  dialog.show[open] {
    display: grid;
    grid-template-columns: minmax(0, 1fr) 13.5rem;
    align-items: center;
    width: min(100vw - 1rem, 200dvh + 4rem);
    padding: 0.6rem;
    font-size: 0.8rem;
  }
  .easels { grid-row: span 3; }
  .verdict h2 { font-size: 1.15rem; }
  .show footer { margin-top: 0; }
}

/* The playbill */

dialog.playbill { width: min(100vw - 1rem, 52rem); max-width: none; }
dialog.playbill h2 { margin: 0; font: 700 1.7rem var(--font-heading); color: var(--gold); }
.playbill ol { display: grid; grid-template-columns: repeat(4, 1fr); gap: 0.75rem; padding: 0; list-style: none; }
.playbill li { margin: 0; }
.playbill li a {
  display: grid;
  grid-template-columns: 1fr auto;
  align-content: space-between;
  gap: 0.3rem;
  height: 100%;
  padding: 0.5rem;
  border: 1px solid var(--seam);
  border-radius: 1rem;
  background: var(--velvet);
  color: inherit;
  text-decoration: none;
}
.playbill li a:hover, .playbill li a[aria-current] { border-color: var(--gold); }
.playbill .easel, .playbill li b { grid-column: 1 / -1; }
.playbill li b { font: 700 1rem/1.2 var(--font-heading); }
.playbill small { color: var(--quiet); }
.hall { display: grid; gap: 0.75rem; }
.hall > * { margin: 0; }
.playbill .hall h3 { font: 700 1.35rem var(--font-heading); color: var(--gold); }
.playbill > header { display: flex; align-items: center; justify-content: space-between; }

.sideshows { display: grid; grid-template-columns: repeat(auto-fit, minmax(17rem, 1fr)); gap: 0.75rem 2rem; }
.sideshows section { display: flex; align-items: center; justify-content: space-between; gap: 0.75rem; }
.sideshows p { margin: 0; color: var(--quiet); font-size: 0.85rem; }
.sideshows button { flex: none; }

/* An unsolved act is behind a curtain. */
.easel.veiled {
  display: grid;
  place-items: center;
  background:
    linear-gradient(transparent 40%, rgb(0 0 0 / 0.45)),
    repeating-linear-gradient(90deg, #5c1219, #a0242b 9%, #5c1219 16.7%);
  color: var(--gold);
  font: 700 3.5rem var(--font-heading);
}

/* A wide window has the Hall of Mirrors beside the other acts, so that they're all in sight. */
@media (min-width: 72rem) {
  dialog.playbill[open] { display: grid; grid-template-columns: 1fr calc(100% / 3 + 0.25rem); gap: 1rem 1.5rem; width: min(100vw - 2rem, 78rem); }
  .playbill > * { margin: 0; }
  .playbill > header { grid-area: 1 / 1 / 2 / 3; z-index: 1; }
  .playbill > ol { grid-area: 2 / 1; }
  .hall { grid-area: 1 / 2 / 3 / 3; grid-template-rows: subgrid; gap: 1rem; padding-left: 1.5rem; border-left: 1px solid var(--seam); }
  .hall h3 { align-self: center; }
  .playbill .hall ol { grid-template-columns: 1fr 1fr; }
  .sideshows { grid-column: 1 / -1; }
}

@media (max-width: 52rem) {
  .playbill ol { grid-template-columns: 1fr 1fr; }
}

/* The welcome */

dialog.welcome { width: min(100vw - 1rem, 60rem); max-width: none; }
dialog.welcome[open] { display: grid; grid-template-columns: 1fr 1fr; align-items: start; gap: 1rem 2rem; }
.welcome figure { margin: 0; text-align: center; }
.welcome figcaption { color: var(--quiet); }
.example { position: relative; }
.example svg { position: absolute; inset: 0; width: 100%; height: 100%; }
.example circle { fill: none; stroke-width: 0.12; opacity: 0.8; }
.example .page { stroke: var(--quiet); stroke-dasharray: 0.3 0.6; }
.example text { font-size: 2.4px; text-anchor: middle; dominant-baseline: central; }

.pitch { display: grid; gap: 0.9rem; margin: 0; }
.pitch > * { margin: 0; }
.pitch h2 { color: var(--gold); font: 700 1.9rem/1.15 var(--font-heading); }
.pitch ol { display: grid; gap: 0.3rem; padding-left: 1.3rem; }
.pitch li::marker { color: var(--gold); font-weight: 700; }

@media (max-width: 52rem) {
  dialog.welcome[open] { grid-template-columns: 1fr; }
  .pitch .curtain { position: sticky; bottom: 0; box-shadow: 0 1rem 0.75rem 1.5rem var(--night); }
  .pitch details { position: relative; }
  .example { max-width: 26dvh; margin-inline: auto; }
}
