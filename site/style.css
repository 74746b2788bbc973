@import "stet/look";

@palette { color: #7dff4f; gray: cool }

:root {
  --night: #131d2f;
  --panel: #1b283f;
  --line: #34465f;
  --dye: #7dff4f;
  --lip: #ff7a45;
  --spacer: #f1ae27;
  --star: #ffd75e;
  --radius: 10px;
  /* The floor is never smaller than this. The bench gives way, or the page scrolls. */
  --floor-width: 260px;
  --floor-height: 160px;
  --font-heading: "Iowan Old Style", Palatino, Georgia, serif;
}

body { background: var(--night) }

button:not(.primary, .ghost, .plain, .danger, [role="tab"]) {
  background: #263752;

  &:hover:enabled { background: var(--line) }
}

/* The frame */

.game {
  display: grid;
  grid-template: auto minmax(0, 1fr) / minmax(0, 1fr);
  height: 100dvh;
  min-height: 36rem;
  background: var(--night);
}

.masthead {
  display: flex;
  align-items: center;
  gap: 0.25rem;
  padding: 0.6rem 1.5rem;
  border-bottom: 1px solid var(--panel);

  h1 { margin: 0 auto 0 0; font-size: 1.35rem }
  em { color: var(--dye) }
  > .icon:not(:hover) { background: none }
}

.masthead [role="tablist"] { gap: 0; border: 0; box-shadow: none }
.masthead [role="tab"] { position: relative; padding: 0.2rem; border: 0; box-shadow: none }

.job {
  display: grid;
  place-items: center;
  width: 2rem;
  height: 2rem;
  border-radius: 50%;
  background: var(--panel);
  font-weight: 700;

  &.passed { background: #24502c; color: var(--dye) }
  [aria-selected="true"] & { background: #f4efe4; color: var(--night) }
  [aria-selected="true"] &.passed { background: var(--dye) }
  &.starred { background: #54451a; color: var(--star) }
  &.starred svg { fill: currentColor }
  [aria-selected="true"] &.starred { background: var(--star); color: var(--night) }
}

.site {
  --bench-width: 22.5rem;
  display: grid;
  grid-template:
    "brief  bench" auto
    "stage  bench" minmax(var(--floor-height), 1fr)
    "report bench" auto / minmax(var(--floor-width), 1fr) minmax(0, var(--bench-width));
  gap: 0.25rem 1.5rem;
  padding: 1rem 1.5rem;
}

.brief {
  grid-area: brief;
  display: flex;
  flex-wrap: wrap;
  align-items: center;

  h2 { flex: auto; margin: 0; font: 700 1.75rem var(--font-heading) }
  .choices { display: flex; flex-wrap: wrap }
  p { width: 100%; margin: 0.2rem 0 0; color: #b4c2d6; font-size: 0.95rem }
}

.stage {
  grid-area: stage;
  position: relative;
  background: radial-gradient(closest-side, #22344f, transparent);
}

#floor { position: absolute; width: 100%; height: 100%; border-radius: var(--radius); touch-action: none }
#floor.pouring { cursor: crosshair }

.stamp {
  position: absolute;
  top: 8%;
  right: 3%;
  padding: 0.1em 0.5em;
  border: 0.16em double;
  border-radius: 0.3em;
  background: rgb(19 29 47 / 85%);
  color: var(--dye);
  font-size: clamp(1.25rem, 3vw, 2.5rem);
  font-weight: 900;
  letter-spacing: 0.12em;
  text-transform: uppercase;
  rotate: 9deg;
  pointer-events: none;

  @media (prefers-reduced-motion: no-preference) { animation: stamp 0.22s ease-in }
}

@keyframes stamp { from { scale: 1.6; opacity: 0 } }

.report {
  grid-area: report;
  display: flex;
  align-items: center;
  justify-content: space-between;
  gap: 1rem;
  /* The height is fixed, so that the floor doesn't move under the pointer when the words change. */
  height: 4.25rem;
  padding: 0 1rem;
  border-radius: var(--radius);
  background: var(--panel);
  font-size: 1rem;
  line-height: 1.3;

  p { margin: 0; max-height: 100%; overflow-y: auto }
  button { flex: none }
  .passed { color: var(--dye) }
  .failed { color: var(--lip) }
}

/* The bench */

.bench { grid-area: bench; display: flex; flex-direction: column; gap: 0.9rem; min-height: 0 }

.crate {
  display: flex;
  flex-direction: column;
  gap: 0.5rem;
  padding: 0.7rem 0.8rem 0.8rem;
  border-radius: var(--radius);
  background: repeating-linear-gradient(178deg, #d3a469 0, #cc9b5f 5px, #d6a96f 11px, #d3a469 19px);
  box-shadow: inset 0 0 0 2px #a67c4a, 0 4px 0 #6d4e2b;
  color: #33210e;

  h3 { margin: 0; display: flex; justify-content: space-between; font-size: 0.8rem; font-weight: 800; letter-spacing: 0.12em; text-transform: uppercase }
  h3 span { letter-spacing: 0; text-transform: none; font-size: 0.875rem }
}

.slots, .spacers { border-radius: 6px; background: #3b2a19; box-shadow: inset 0 2px 6px rgb(0 0 0 / 55%) }

.slots {
  --slot: 4.6rem;
  display: grid;
  grid-template-columns: repeat(auto-fit, minmax(var(--slot), 1fr));
  padding: 0.3rem;
  background: #ecdcbd;

  @media (min-height: 49rem) and (min-width: 56rem) { &:not(:has(> :nth-child(10))) { --slot: 5.8rem } }
}

.slot {
  position: relative;
  display: grid;
  place-items: center;
  padding: 0.4rem 0;
  border-radius: 6px;
  cursor: grab;
  touch-action: none;

  canvas { width: var(--slot); height: calc(var(--slot) * 0.93) }
  .count { position: absolute; top: 0.25rem; right: 0.3rem; color: #33210e; font-size: 0.875rem; font-weight: 700 }
  &:hover:enabled { background: #f7ecd6 }
  &[aria-pressed="true"]:enabled { background: #ffd75e; box-shadow: inset 0 0 0 2px #8a5a12 }
  &.dimmed { background: repeating-linear-gradient(135deg, #b3a283 0 3px, #cdbd9e 3px 9px) }
  &.dimmed canvas { opacity: 0.62 }
  &:disabled { opacity: 0.16; filter: grayscale(1); cursor: default; touch-action: auto }
}

.spacers {
  display: flex;
  flex: none;
  gap: 2px;
  height: 2rem;
  padding: 0.35rem;

  i { flex: 0 1 9px; border-radius: 2px; background: var(--spacer); transition: translate 0.12s }
  .wanted { background: #fff3cf; translate: 0 -0.5rem }
}

.handling {
  container-type: inline-size;
  display: grid;
  grid-template-columns: repeat(3, 1fr);
  gap: 0.6rem 0.5rem;

  button { height: 2.75rem; padding-inline: 0.4rem }
  kbd { border: 0; background: var(--night); color: #b4c2d6 }
  label { grid-column: 1 / -1 }
}

.testing {
  display: grid;
  grid-template-columns: 1fr 1.3fr;
  gap: 0.5rem;
  margin-top: auto;

  button { height: 4.25rem; font-size: 1rem }
  button:not(.primary) svg { color: var(--dye) }
  [aria-pressed="true"] { box-shadow: inset 0 0 0 2px var(--dye) }
}

.history { display: flex; justify-content: space-between }

.asking {
  display: flex;
  flex-wrap: wrap;
  align-items: center;

  button { flex: none }
  p { display: flex; flex: 1 1 5rem; align-items: center; justify-content: end; gap: 0.3rem; max-width: 7.5rem; margin: 0 0 0 auto; color: #b4c2d6; font-size: 0.75rem; line-height: 1.15; text-align: end }
  p svg { flex: none }
  .starred svg { color: var(--star); fill: currentColor }
}

:is(.history, .asking) button { padding-inline: 0.6rem }

/* A toast goes over the game's name, where it hides no control. */
.toasts { --toasts-inset: 0 auto auto 0; width: max-content; padding: 0.25rem }
.toast { min-width: 15rem; padding-block: 0.2rem; background: var(--line) }

/* Dialogs, and How to play */

dialog { background: var(--panel) }

.how-to-play {
  --column-width: 15rem;
  width: min(52rem, 100vw - 2rem);
  max-width: none;

  h2 { font: 700 1.5rem var(--font-heading); outline: none }
  strong { color: var(--dye) }
}

/* Small screens */

@media (hover: none) { .handling kbd { display: none } }
@container (max-width: 18rem) { .handling kbd { display: none } }

@media (max-width: 55.99rem) {
  .masthead {
    flex-wrap: wrap;
    padding: 0.3rem 0.75rem;

    h1 { font-size: 1.15rem }
  }

  .site { --bench-width: 20rem; gap: 0.4rem 0.75rem; padding: 0.4rem 0.75rem 0.75rem }
  .job { width: 1.8rem; height: 1.8rem }
  .brief h2 { font-size: 1.2rem }
  .brief button { padding-inline: 0.35rem }
  .brief button svg { display: none }
  .brief p, .report { font-size: 0.85rem; line-height: 1.3 }
  .report { height: 3.75rem; gap: 0.5rem; padding: 0 0.7rem }
}

@media (max-width: 55.99rem), (max-height: 46rem) {
  .bench { gap: 0.5rem }
  .crate { gap: 0.25rem; padding: 0.4rem 0.5rem 0.5rem }
  .slots { --slot: 3.8rem }
  .slot { padding: 0.15rem 0 }
  .slot .count { top: 0; right: 0; font-size: 0.7rem }
  .spacers { height: 1.25rem; gap: 1px; padding: 0.25rem }
  :is(.history, .asking) button { padding-inline: 0.3rem }
  .testing button { height: 2.75rem; padding-inline: 0.4rem; font-size: 0.9rem }
}

/* One column, for an upright screen, or one that's too narrow to have the bench beside the floor.
   The bench needs 35rem, and 34.99rem keeps this from overlapping the rules below that start there. */
@media (max-width: 55.99rem) and (orientation: portrait), (max-width: 34.99rem) {
  .game { height: auto; min-height: 100dvh }
  .masthead [role="tablist"] { order: 1; width: 100%; justify-content: space-between }

  .site {
    grid-template:
      "brief"  auto
      "stage"  minmax(max(var(--floor-height), min(78vw, 50vh)), 1fr)
      "report" auto
      "bench"  auto / minmax(0, 1fr);
  }

  .handling { order: -1 }
}

/* In a narrow window, either way up, the report has room for four lines and can grow past them.
   This width is about its words, which fit the usual three lines above 34rem, and not about the bench.
   It has to stay under 35rem, since only in one column can the report grow without moving the floor. */
@media (max-width: 34rem) {
  .report { height: auto; min-height: 5rem; padding-block: 0.2rem }
}

/* A short window keeps the floor in view, and scrolls the bench. The padding is for focus rings. */
@media (max-height: 46rem) and (min-width: 35rem) and (orientation: landscape) {
  .game { height: auto; min-height: 100dvh }
  .bench { contain: size; overflow-y: auto; margin: -4px; padding: 4px }
}

/* A phone on its side */
@media (max-height: 36rem) and (orientation: landscape) {
  .brief p { display: none }

  @media (min-width: 35rem) { .report { height: 3.75rem; font-size: 0.85rem } }

  /* Beside the bench, the brief would need two lines, and the report more than its three. */
  @media (35rem <= width < 50rem) {
    .masthead { flex-wrap: nowrap; padding-block: 0 }
    .masthead h1 { font-size: 1rem; line-height: 1.1 }
    .masthead [role="tablist"] { flex: none }
    .site { grid-template-areas: "brief brief" "stage bench" "report report"; row-gap: 0.25rem; padding-block: 0 0.25rem }
  }
}
