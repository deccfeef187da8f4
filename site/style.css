@import "stet/look";

@palette { color: #ffd21f; gray: warm }

:root {
  --ink: #2c2a3d;
  --paper: #fffaf0;
  --pale: #c9c6de;
  --lemon: #ffd21f;
  --coral: #f08a76;
  --radius: 0.8rem;
  --font-sans: ui-rounded, "Trebuchet MS", "DejaVu Sans", sans-serif;
  --font-heading: var(--font-sans);
}

body { margin: 0; background: var(--ink) }

main { display: flex; flex-direction: column; height: 100dvh; overflow: hidden; background: var(--ink) }

.stage { position: relative; flex: 1; min-width: 0; min-height: 0 }
.stage canvas { position: absolute; inset: 0; width: 100%; height: 100%; outline: none }

.bar { display: flex; gap: 0.8rem; align-items: center; padding: 0.7rem 1rem; color: var(--paper) }

.coach {
  position: absolute;
  inset: auto 0.8rem 0.8rem;
  width: fit-content;
  margin: 0 auto;
  padding: 0.45rem 1.1rem;
  border-radius: 1.2rem;
  background: #2c2a3de0;
  color: var(--paper);
  font-size: 1.05rem;
  font-weight: 700;
  text-align: center;
  pointer-events: none;
}

.coach.silent { opacity: 0 }
