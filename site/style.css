@import "stet/look";

@palette { color: #5fd9b8; gray: cool }

:root {
  --font-heading: "Iowan Old Style", "Palatino Linotype", Palatino, Georgia, serif;
  --night: #0a0e1f;
  --panel: #0d1226;
  --line: #28304f;
  --moon: #eef1fb;
  --mist: #9ea9cc;
  --spirit: #8ff5d8;
  --lamp: #ffcb7d;
}

main {
  display: grid;
  grid-template-columns: minmax(0, 1fr) 21.5rem;
  height: max(100dvh, 36rem);
  background: var(--night);
  color: var(--moon);
}

/* The title and the readout lie over the picture's empty corners. */
.scene {
  position: relative;
  isolation: isolate;
  display: grid;
  grid-template: minmax(0, 1fr) auto / minmax(0, 1fr);
  min-height: 0;
  overflow: hidden;
  background: radial-gradient(120% 90% at 35% 85%, #22305c, #131a3a 50%, var(--night));
  user-select: none;
}

.scene > header, .stage, .readout { grid-area: 1 / 1 }
.scene > header, .readout { z-index: 1; margin: 1.5rem 2rem; pointer-events: none }
.scene > header { position: relative; place-self: start }
.readout { place-self: end start }

h1 { margin-bottom: 0.35rem; font-size: 2.1rem; font-style: italic; font-weight: 400; letter-spacing: 0 }
.tagline { margin: 0; color: var(--mist) }

/* This appears in the middle of the first press, so it mustn't push anything aside. */
header .warning { position: absolute; top: 100%; margin: 0.25rem 0 }

aside {
  display: grid;
  align-content: start;
  gap: 1.25rem;
  padding: 1.25rem;
  overflow-y: auto;
  border-left: 1px solid var(--line);
  background: var(--panel);
}

aside h2 { font-size: 1.1rem; font-style: italic; font-weight: 400; letter-spacing: 0 }
aside h2 small { margin-left: 0.4rem; color: var(--mist); font: 0.75rem var(--font-sans) }
aside button { border: 1px solid var(--line); background: #151c38; color: var(--moon) }
aside button:hover { background: #1d2649 }
aside button[aria-pressed="true"] { border-color: var(--spirit); background: #14303a; color: var(--spirit) }

dialog, .toast { border-color: var(--line); background: #121936 }

/* The pads are in the corner where toasts usually go, so these lie over the tunes. */
@media (width >= 60rem) {
  .toasts { --toasts-inset: 1rem 1rem auto auto }
}

/* A narrow window has no empty corners, so the parts go one below another. */
@media (width < 60rem) {
  main { display: block; height: auto }
  .scene { display: flex; flex-direction: column }
  .scene > header, .readout { align-self: stretch; margin: 1rem 1rem 0 }
  .scene > header { min-height: 6.25rem }
  .readout { margin-top: -2rem }
  .stage { max-height: 72svh }
  h1 { font-size: 1.7rem }
  aside { grid-template-columns: repeat(auto-fit, minmax(17rem, 1fr)); align-items: start; border: 0 }
}

/* A window that's both narrow and low has to scroll, so the saw comes first. */
@media (width < 34rem) and (height < 30rem) {
  .stage { order: -1 }
  .readout { margin-top: 0 }
}

/* In a low window, such as a phone that's held sideways, the saw has the whole height, and the rest
   stands beside it. That leaves one thumb for the keys and one for the knob. */
@media (width >= 34rem) and (height < 30rem) {
  .scene { display: grid; grid-template: auto 1fr auto / clamp(16.5rem, 38%, 24rem) minmax(0, 1fr); min-height: 100svh }
  .stage { grid-area: 1 / 2 / -1; max-height: 100svh }
  .scene > header { place-self: start stretch; min-height: 0; margin: 0.4rem 0 0 0.75rem }
  .readout { grid-area: 2 / 1; place-self: center stretch; margin: 0 0 0 0.75rem }
  h1 { margin: 0; font-size: 1.15rem }
  .tagline, header .warning { font-size: 0.8rem }
  header .warning { top: 0; left: 100%; width: 11rem; margin: 0 0.5rem }
}

@media (width >= 60rem) and (height < 30rem) {
  main { height: max(100dvh, 20rem) }
}
