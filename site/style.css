@import "stet/look";

@palette { color: #7dff4f; gray: cool }

:root {
  --night: #131d2f;
  --panel: #1b283f;
  --line: #34465f;
  --dye: #7dff4f;
  --lip: #ff7a45;
  --spacer: #f1ae27;
  --radius: 10px;
  --font-heading: "Iowan Old Style", Palatino, Georgia, serif;
}

body { background: var(--night) }

/* The frame */

.game {
  display: grid;
  grid-template-rows: auto minmax(0, 1fr);
  height: 100dvh;
  min-height: 36rem;
  background: var(--night);
}

.masthead {
  display: flex;
  align-items: center;
  gap: 0.25rem;
  padding: 0.6rem 1.5rem;
  border-bottom: 1px solid var(--panel);

  h1 { margin: 0 auto 0 0; font-size: 1.35rem }
  em { color: var(--dye) }
}

main {
  display: grid;
  grid-template:
    "brief  bench" auto
    "stage  bench" minmax(0, 1fr)
    "report bench" auto / minmax(0, 1fr) 22.5rem;
  gap: 0.25rem 1.5rem;
  padding: 1rem 1.5rem;
}

.brief {
  grid-area: brief;

  h2 { font: 700 1.75rem var(--font-heading) }
  p { color: #b4c2d6 }
}

.stage {
  grid-area: stage;
  position: relative;
  background: radial-gradient(closest-side, #22344f, transparent);
}

#floor { position: absolute; width: 100%; height: 100%; border-radius: var(--radius); touch-action: none }
