@import "stet/look";

@palette { color: #ffd21f; gray: warm }

:root {
  --ink: #2c2a3d;
  --paper: #fffaf0;
  --pale: #c9c6de;
  --lemon: #ffd21f;
  --coral: #f08a76;
  --mint: #a8f0d4;
  --radius: 0.8rem;
  --font-sans: ui-rounded, "Trebuchet MS", "DejaVu Sans", sans-serif;
  --font-heading: var(--font-sans);
}

body { margin: 0; background: var(--ink) }

main { display: flex; flex-direction: column; height: 100dvh; overflow: hidden; background: var(--ink) }

.stage { position: relative; flex: 1; min-width: 0; min-height: 0 }
.stage canvas { position: absolute; inset: 0; width: 100%; height: 100%; outline: none }
.editing canvas { cursor: crosshair; touch-action: manipulation; -webkit-tap-highlight-color: transparent }
.editing canvas:focus-visible { outline: 3px solid var(--lemon); outline-offset: -6px }

.bar { display: flex; gap: 0.8rem; align-items: center; padding: 0.7rem 1rem; color: var(--paper) }

.coach {
  position: absolute;
  inset: 0.8rem 0.8rem auto;
  width: fit-content;
  margin: 0 auto;
  padding: 0.45rem 1.1rem;
  border-radius: 1.2rem;
  background: #2c2a3de0;
  color: var(--paper);
  font-size: 1.05rem;
  font-weight: 700;
  text-align: center;
  pointer-events: none;
}

.coach.silent { opacity: 0 }

.tools { display: flex; gap: 0.4rem }
.tools button { width: 2.6rem; height: 2.6rem; padding: 0; border: 0; background: #494662; color: var(--paper) }
.tools button:hover { background: #5d5a7a }

/* The menu and the results lie beside the kitchen, or under it on a phone. */
main.with-panel { flex-direction: row-reverse }

.panel {
  display: flex;
  flex-direction: column;
  gap: 1.1rem;
  justify-content: safe center;
  width: 23.5rem;
  padding: 1.2rem 1.7rem;
  overflow-y: auto;
  border-right: 4px solid var(--ink);
  background: var(--paper);
  color: var(--ink);
}

.panel > * { flex: none }
.panel hgroup p { margin: 0; color: #5d5a73; line-height: 1.35 }

/* If the panel has to scroll, its main button stays in sight. */
.panel > .go, .dock { position: sticky; bottom: 0 }
.panel > :has(~ .dock) :is(button, input) { scroll-margin-bottom: 9.5rem }
.dock { display: grid; gap: 0.45rem; background: var(--paper); box-shadow: 0 -0.4rem var(--paper), 0 1.2rem var(--paper) }

.go {
  height: auto;
  padding: 0.65rem;
  border: 3px solid var(--ink);
  border-bottom-width: 6px;
  background: var(--lemon);
  color: var(--ink);
  font-size: 1.25rem;
  font-weight: 800;
}

.go:hover { background: #ffe066 }
.go:disabled { border-color: #a9a4b3; background: #eee7d6; color: #7b7790; opacity: 1 }

.choices { display: flex; gap: 0.5rem }
.choices button { flex: auto; background: #fff; padding-inline: 0.4rem; border: 2px solid var(--ink); color: var(--ink); font-weight: 700 }

/* This is here, and not with the results, so that it reaches the link's controls too. */
.unnoticed :is(button, input) { opacity: 0.5; pointer-events: none }

.pause { display: grid; gap: 1rem; width: 26rem; border: 4px solid var(--ink); background: var(--paper); color: var(--ink) }
.pause > * { margin: 0 }
.pause .choices { flex-wrap: wrap }

@media (width < 30rem) {
  .pause { padding-inline: 0.8rem }
}

/* The touch buttons come before the dashboard here, so they clear it however tall it is. */
@media (orientation: landscape) {
  .bar { order: 1 }
}

@media (width < 45rem), (height < 30rem) {
  .coach { font-size: 0.85rem }
}

@media (height < 30rem) {
  .pause { gap: 0.7rem; width: 34rem; padding-block: 1rem }
}

@media (width < 45rem), (height < 50rem) {
  .panel { gap: 0.7rem }
  .panel hgroup p { font-size: 0.85rem }
}

@media (width < 45rem) and (orientation: portrait) {
  main.with-panel { flex-direction: column }
  .tools { flex-direction: column }
  .panel { width: auto; max-height: 70dvh; padding: 1rem 1.2rem; border-top: 4px solid var(--ink); border-right: 0 }

  /* The kitchen mustn't move between two taps, whatever the editor's panel says. */
  .editing .stage { flex: none; max-height: 60dvh; aspect-ratio: 3 / 2 }
  .editing .panel { flex: 1; min-height: 0; max-height: none }
}
