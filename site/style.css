@import "stet/look";

@palette { color: #9c2f35; gray: warm }

:root {
  --font-size: 16px;
  --font-sans: "Iowan Old Style", "Palatino Linotype", Palatino, Georgia, "DejaVu Serif", serif;
  --font-heading: var(--font-sans);
  --font-letters: "Trebuchet MS", "Liberation Sans", Arial, sans-serif;
  --margin: max(8px, 2vw - 4px, 50vw - 660px);

  --ink: #33261f;
  --paper: #fffaec;
  --wood: #a4693b;
  --floor: #40291c;
  --slate: #27423a;
  --chalk: #f4f1e4;
  --pink-chalk: #ffb3a8;
  --gold: #f6cf5b;
  --wine: #7c2229;
}

body { background: var(--floor); color: var(--ink) }
dialog { width: min(40rem, 100vw - 16px); background: var(--paper); color: var(--ink) }
dialog h2 { outline: none; overflow-wrap: anywhere }
svg { stroke-linecap: round; stroke-linejoin: round }
.picture { display: block; height: auto; overflow: visible }

/* A setter's own words keep their spaces, and wrap even if they have none. */
.as-typed { white-space: pre-wrap; overflow-wrap: anywhere }

/* Why some typing was refused. */
.fault { color: #b3261e; font-weight: 700 }

.school { --secondary: #e5cf9f; --accent: #dcc289 }
.toasts { --toasts-inset: 4.5rem 1rem auto auto }

:is(button, .button).primary { border: 2px solid var(--ink); background: var(--gold); color: var(--ink); font-weight: 700 }
:is(button, .button).primary:hover { background: #ffe083 }

/* Two rings keep the focus visible on both paper and slate. */
:is(a, button, input):focus-visible { outline: 2px solid var(--paper); outline-offset: 0; box-shadow: 0 0 0 4px var(--ink) }

/* Every screen but a room is a sheet of paper. */
.sheet {
  display: flex;
  flex: 1;
  flex-direction: column;
  align-items: center;
  gap: 16px;
  padding: 28px max(14px, var(--margin));
  background: #f1e0ba;
  text-align: center;
}

.sheet > * { margin: 0 }
.sheet > h2 { color: var(--wine); font-size: clamp(22px, 3vw, 32px) }
.sheet > p { max-width: 40rem; text-wrap: balance }
.sheet .row { justify-content: center }

.tiles { display: flex; flex-wrap: wrap; justify-content: center; gap: 5px }

.tile {
  display: grid;
  place-content: center;
  width: 1.55em;
  height: 1.75em;
  border: 2px solid var(--ink);
  border-radius: 7px;
  background: var(--gold);
  color: var(--ink);
  font: 700 clamp(17px, 2.4vw, 28px) var(--font-letters);
  transition: background 0.2s;
}

.tile.wanted { border: 2px dashed #fff7; background: none; color: var(--chalk) }

@keyframes pop { from { scale: 0.7; opacity: 0 } }
@keyframes shake { 25% { translate: -5px } 75% { translate: 5px } }

@media (prefers-reduced-motion: reduce) {
  *, ::before, ::after { animation: none !important; transition: none !important }
}
