@import "stet/look";

@palette { color: #f2c14e; gray: neutral }

:root {
  color-scheme: dark;
  --font-heading: "Iowan Old Style", "Palatino Linotype", Palatino, Georgia, "Liberation Serif", serif;
  --night: #17111f;
  --velvet: #251b30;
  --seam: #473856;
  --gold: #f2c14e;
  --paper: #f8efdb;
  --quiet: #c0b2c9;
}

body { background: var(--night); }

.theater {
  --bar-height: 3.75rem;
  min-height: 100dvh;
  color: var(--paper);
  background: radial-gradient(ellipse 70% 80% at 36% 45%, #3d2440, transparent) var(--night);
}

.theater > header {
  display: flex;
  align-items: center;
  gap: 0.5rem;
  max-width: 82rem;
  height: var(--bar-height);
  margin-inline: auto;
  padding-inline: 1.5rem;
}

h1 { margin: 0 auto 0 0; font-size: 1.5rem; color: var(--gold); }

main {
  display: grid;
  grid-template-columns: minmax(0, calc(100dvh - var(--bar-height) - 1rem)) 25rem;
  justify-content: center;
  align-items: start;
  gap: clamp(1rem, 4vw, 4rem);
  padding: 0 1.5rem 1rem;
}

#board { display: block; width: 100%; aspect-ratio: 1; cursor: crosshair; touch-action: manipulation; }

.desk { display: grid; gap: 0.9rem; }
.desk h2 { margin: 0; font-size: 1.9rem; }
.desk p { margin: 0; }
.facts { color: var(--quiet); }
.facts strong { color: var(--paper); }

@media (max-width: 52rem) {
  .theater > header { padding-inline: 0.75rem; }
  h1 { font-size: 1.1rem; }
  main { grid-template-columns: minmax(0, min(36rem, 75dvh)); gap: 0.5rem; padding-inline: 0.5rem; }
}
