@import "stet/look";

@palette { color: #7c83e8 }

:root {
  --night: #0c0e26;
  --panel: #171a3c;
  --raised: #23274f;
  --edge: #3a3f73;
  --chalk: #f4f1e4;
  --dim: #b0b4d8;
  --lamp: #ffd166;
  --net: #6edcbe;
  --alarm: #ff8c9c;
  --font-heading: "Iowan Old Style", "Palatino Linotype", Palatino, Georgia, serif;
  --radius: 8px;
}

body { background: var(--night) }

/* The site is as large as the window's height allows, and the panel stands beside it. */
.game {
  --site-width: min(100vw - 23rem, max(34rem, (100dvh - 9rem) * 1.6));
  display: grid;
  grid-template-columns: var(--site-width) 20rem;
  gap: 0.6rem 1rem;
  justify-content: center;
  padding: 0.7rem 0;
  background: var(--night);
  color: var(--chalk);
}

.game > header {
  grid-column: 1 / -1;
  display: flex;
  flex-wrap: wrap;
  align-items: center;
  gap: 0.5rem 1rem;
}

h1 { margin: 0 auto 0 0; font-size: 1.6rem; color: var(--chalk) }
h1 em { font-weight: 400; color: var(--lamp) }

button, select { background-color: var(--raised); border-color: var(--edge); color: var(--chalk) }
button:hover:enabled { border-color: var(--lamp) }
button.primary { background: var(--lamp); border-color: var(--lamp); color: var(--night) }

nav { display: flex; gap: 0.3rem }
nav button { position: relative; width: 2.2rem; min-width: 0; padding: 0; border-radius: 50% }
nav button[aria-pressed="true"] { background: var(--chalk); color: var(--night) }

.site { position: relative }

canvas {
  display: block;
  width: 100%;
  aspect-ratio: 1.6;
  border-radius: 12px;
  touch-action: none;
  user-select: none;
}

canvas.over-part { cursor: grab }
canvas.over-button { cursor: pointer }
canvas.holding { cursor: grabbing }

aside {
  display: flex;
  flex-direction: column;
  gap: 0.75rem;
  padding: 1rem;
  border-radius: 12px;
  background: var(--panel);
  font-size: 0.9rem;
}

aside p, aside h2, aside h3 { margin: 0 }
aside h2 { font-size: 1.4rem; color: var(--chalk) }
aside hgroup p { color: var(--lamp); font-size: 0.75rem; letter-spacing: 0.1em; text-transform: uppercase }

@media (width < 58rem) {
  .game { grid-template-columns: minmax(0, 1fr); padding: 0.6rem }
  h1 { font-size: 1.3rem }
}
