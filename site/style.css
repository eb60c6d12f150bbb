@import "stet/look";

@palette { color: #7c83e8 }

:root {
  --night: #0c0e26;
  --panel: #171a3c;
  --raised: #23274f;
  --edge: #3a3f73;
  --chalk: #f4f1e4;
  --dim: #b0b4d8;
  --lamp: #ffd166;
  --net: #6edcbe;
  --alarm: #ff8c9c;
  --font-heading: "Iowan Old Style", "Palatino Linotype", Palatino, Georgia, serif;
  --radius: 8px;
}

html, body { background: var(--night) }

/* The site is as large as the window's height allows, and the panel stands beside it. */
.game {
  --site-width: min(100vw - 23rem, max(34rem, (100dvh - 9rem) * 1.6));
  display: grid;
  grid-template-columns: var(--site-width) 20rem;
  grid-template-rows: auto auto 1fr;
  gap: 0.6rem 1rem;
  justify-content: center;
  align-content: start;
  min-height: 100dvh;
  padding: 0.7rem 0;
  background: var(--night);
  color: var(--chalk);
}

.game > header {
  grid-column: 1 / -1;
  display: flex;
  flex-wrap: wrap;
  align-items: center;
  gap: 0.5rem 1rem;
}

h1 { margin: 0 auto 0 0; font-size: 1.6rem; color: var(--chalk) }
h1 em { font-weight: 400; color: var(--lamp) }

button, select { background-color: var(--raised); border-color: var(--edge); color: var(--chalk) }
button:hover:enabled { border-color: var(--lamp) }
button.primary { background: var(--lamp); border-color: var(--lamp); color: var(--night) }

nav { display: flex; gap: 0.3rem }
nav button { position: relative; flex: 0 1 auto; width: 2.2rem; min-width: 0; padding: 0; border-radius: 50% }
nav button[aria-pressed="true"] { background: var(--chalk); color: var(--night) }

.award { position: absolute; top: -0.3rem; right: -0.25rem; width: 1.05rem; border-radius: 50%; font-size: 0.7rem; font-style: normal; line-height: 1.05rem; color: var(--night) }
.award.solved { background: var(--net) }
.award.star { background: var(--lamp) }

.tools { display: flex; align-items: center; gap: 0.3rem }
.zoom > * { position: static; display: flex; flex-direction: row; gap: 0.3rem }

.site { position: relative; container-type: inline-size }

canvas {
  display: block;
  width: 100%;
  max-height: 62.5cqw;
  border-radius: 12px;
  user-select: none;
  touch-action: pan-y;
}

canvas.planning, canvas.enlarged { touch-action: none }
canvas.enlarged { cursor: move }
canvas.planning.over-part { cursor: grab }
canvas.planning.over-button { cursor: pointer }
canvas.planning.holding { cursor: grabbing }

.bar { grid-column: 1; align-self: start; display: flex; align-items: center; gap: 0.5rem; min-height: 3rem }
.bar > p { flex: 1; margin: 0; line-height: 1.3 }
.bar > .primary { min-width: 9rem }
.bar > .refused { color: var(--alarm) }

/* The panel takes the height of the window, and scrolls if it needs more. */
aside {
  grid-area: 2 / 2 / 4;
  contain: size;
  overflow-y: auto;
  display: flex;
  flex-direction: column;
  gap: 0.75rem;
  padding: 1rem;
  border-radius: 12px;
  background: var(--panel);
  font-size: 0.9rem;
}

aside p, aside h2, aside h3 { margin: 0 }
aside h2 { overflow-wrap: anywhere; font-size: 1.4rem; color: var(--chalk) }
aside hgroup p { color: var(--lamp); font-size: 0.75rem; letter-spacing: 0.1em; text-transform: uppercase }

.parts { display: grid; gap: 0.35rem; margin: 0; padding: 0; list-style: none; outline: none }

.parts li {
  display: flex;
  flex-wrap: wrap;
  align-items: center;
  gap: 0.3rem;
  margin: 0;
  padding: 0.35rem 0.4rem 0.35rem 0.6rem;
  border-radius: 8px;
  background: var(--night);
}

.parts li > span { flex: 1; white-space: nowrap }
.parts select { width: auto; min-height: 1.9rem; padding-block: 0; padding-inline: 0.4rem 1.6rem; font-size: 0.8rem }
.bricks { flex-basis: 100%; display: flex; align-items: center; justify-content: space-between }
.adders { display: flex; flex-wrap: wrap; gap: 0.3rem }

aside [role="tabpanel"] { flex: 1; display: flex; flex-direction: column; gap: 0.6rem; padding: 0 }
aside [role="tablist"] { flex: none }
aside [role="tab"] { background: none }
aside h3 { color: var(--chalk); font-size: 1rem }
aside label { gap: 0.1rem; margin: 0; color: var(--dim); font-size: 0.8rem }
aside input { min-height: 1.9rem; padding-block: 0; background: var(--raised); border-color: var(--edge); color: var(--chalk) }
.kinds button { flex: 1; padding-inline: 0.3rem }
.parts input { width: 3.8rem }
.parts:empty { display: none }
.piece { display: flex; flex-wrap: wrap; align-items: center; gap: 0.4rem; padding: 0.5rem; border-radius: 8px; background: var(--night); outline: none }
.piece > select { flex: 1; width: auto }
.piece select { min-height: 1.9rem; padding-block: 0 }
.piece .fields { flex-basis: 100% }
.fields { display: flex; align-items: end; gap: 0.3rem }
.fields > label { flex: 1; min-width: 0 }
.fields > span { width: 2.9rem; line-height: 1.9rem; font-size: 0.8rem }
.fields input { width: 100%; padding-inline: 0.4rem 0 }

/* This says why something was refused, wherever the line of advice can't. */
.refusals { display: contents }
.refused-here { display: none; position: fixed; inset: 0.4rem 0.6rem auto; width: fit-content; min-width: min(23.2rem, 100vw - 1.2rem); margin: 0; pointer-events: none; padding: 0.5rem; border: 1px solid; border-radius: 8px; background: var(--night); color: var(--alarm); font-size: 0.9rem }
.game:is(.watching, :has(dialog)) .refused-here.typed { display: block }
.game:has(.refused-here) .site { scroll-margin-top: 3rem }

@media (width < 58rem) or (height < 32rem) {
  .refused-here.typed, .game:has(aside:focus-within) .refused-here { display: block }
}

.girder-badge {
  display: inline-grid;
  place-items: center;
  width: 1.35rem;
  height: 1.35rem;
  margin-right: 0.4rem;
  border-radius: 50%;
  color: var(--night);
}

.share { display: flex; flex-wrap: wrap; align-items: center; gap: 0.4rem 0.6rem }
.share p { flex: 1; color: var(--dim); font-size: 0.8rem; line-height: 1.3 }
.share .wanting { color: var(--alarm) }
.share input { flex-basis: 100%; min-width: 0 }

.put-aside { display: grid; grid-template-columns: 1fr 1fr; gap: 0.3rem }
.put-aside p { grid-column: 1 / -1; color: var(--dim); font-size: 0.8rem }

.complaint { order: 3; flex-basis: 100%; display: flex; align-items: center; gap: 0.6rem; padding: 0.4rem 0.7rem; border: 1px solid; border-radius: 8px; color: var(--alarm) }
.complaint p { flex: 1; margin: 0 }

.terms { color: var(--dim) }
aside summary { color: var(--lamp) }
aside details p { margin: 0.4rem 0 }
.facts { color: var(--dim); font-size: 0.8rem }
aside .facts { margin-top: auto }

dialog { background: var(--panel); color: var(--chalk) }
dialog h3 { margin: 0; color: var(--chalk) }
.sites ul { display: grid; gap: 0.3rem; margin: 0.6rem 0 1rem; padding: 0; list-style: none; outline: none }
.sites li { display: flex; gap: 0.3rem; margin: 0 }
.sites li > :first-child { position: relative; flex: 1; justify-content: start; text-align: start; white-space: normal; overflow-wrap: anywhere }
.sites .award { text-align: center }
.sites [aria-pressed="true"] { background: var(--chalk); color: var(--night) }

.transport { flex: 1; display: flex; align-items: center; gap: 0.7rem; white-space: nowrap }
.transport input { flex: 1; min-width: 4rem }
.clock { min-width: 3rem; font-variant-numeric: tabular-nums }

.verdict { --tone: var(--alarm); display: grid; gap: 0.4rem; padding: 0.7rem; border-radius: 8px; border: 1px solid var(--tone) }
.verdict.won { --tone: var(--net) }
.verdict h3 { color: var(--tone); font-size: 1.1rem }
.verdict dl { display: flex; gap: 1.6rem; margin: 0 }
.verdict dt { color: var(--dim); font-size: 0.8rem }
.verdict dd { margin: 0; font-size: 1.5rem; font-weight: 700; line-height: 1.1; color: var(--lamp) }
.verdict dl > :first-child dd { color: var(--alarm) }

.balances { display: grid; gap: 0.35rem; margin: 0; padding: 0; list-style: none }
.balances li { margin: 0; padding: 0.4rem 0.6rem; border-radius: 8px; background: var(--night) }
.balances p { display: flex; align-items: center; font-variant-numeric: tabular-nums }
.balances .forward { flex: 1; color: var(--net) }
.balances .backward { color: var(--alarm) }
.balances svg { display: block; width: 100%; fill: none; stroke-linejoin: round }
.balances path { stroke: currentColor; stroke-width: 0.6 }
.balances path.forward { stroke-width: 1.2 }
.balances line { stroke: var(--chalk); stroke-width: 0.4 }

@media (width < 58rem) {
  nav { order: 1; flex-basis: 100%; min-width: 0; justify-content: space-between; gap: 0.15rem }
  .tools { order: 2; flex-basis: 100% }
  .zoom { margin-left: auto }

  /* An upright screen has room for an enlarged site to grow downward. */
  canvas { max-height: max(62.5cqw, 60dvh) }
  .transport { flex-basis: 100% }
  aside { grid-area: auto; contain: none; overflow-y: visible }
  .bar { flex-wrap: wrap; justify-content: end }
  .bar > p { flex-basis: 100%; min-height: 2.6em }
  .game { grid-template-columns: minmax(0, 1fr); grid-template-rows: none; padding: 0.6rem }
  h1 { font-size: 1.3rem }
}

/* A phone that's held sideways shows a night on one screen, so that no scrolling can hide him.
   viewfinder.stet asks the same question. */
@media (orientation: landscape) and (height < 32rem) and (width < 72rem) {
  .watching {
    grid-template-columns: min(100vw - 17rem, (100dvh - 3.6rem) * 1.6) minmax(0, 24rem);
    grid-template-rows: auto auto minmax(0, 1fr);
    gap: 0.3rem;
    height: 100dvh;
    padding: 0.3rem;
  }

  .watching > header { gap: 0.3rem }
  .watching h1 { position: absolute; clip-path: inset(50%) }
  .watching nav { order: 0; flex: 1 1 0; min-width: 0; justify-content: start; gap: 0.15rem }
  .watching .tools { order: 0; flex-basis: auto }
  .watching .site { grid-area: 2 / 1 / 4; container-type: size }
  .watching canvas { width: min(100cqw, 160cqh); max-height: 100cqh }
  .watching .bar { grid-area: 2 / 2; flex-wrap: wrap; gap: 0.3rem; font-size: 0.85rem }
  .watching .bar > p { flex-basis: 100%; min-height: 2.6em }
  .watching .bar > button { flex: 1; min-width: 0 }
  .watching :is(.bar, .tools) > button { padding-inline: 0.5rem; font-size: 0.85rem }
  .watching .transport { flex-basis: 100%; min-width: 0; gap: 0.3rem }
  .watching .clock { min-width: 2.4rem }
  .watching aside { grid-area: 3 / 2; contain: size; overflow-y: auto; gap: 0.4rem; padding: 0.6rem }
}
