.thumbs { display: flex; gap: 0.6rem; padding: 0 0.8rem 1rem; pointer-events: none }

/* On a narrow phone they all shrink, to stay in one row. */
button {
  flex: 0 1 auto;
  width: 5.4rem;
  min-width: 0;
  height: 5rem;
  padding: 0;
  border: 3px solid var(--ink);
  border-radius: 1.4rem;
  background: var(--paper);
  color: var(--ink);
  font-size: 1.7rem;
  font-weight: 800;
  pointer-events: auto;
  touch-action: none;
  user-select: none;
  -webkit-user-select: none;
}

.mint { width: 4.4rem; margin-left: auto; background: var(--mint); font-size: 1.05rem }
.mint.used { opacity: 0.4 }
.cap { width: 7rem; background: var(--lemon) }
button.held { background: var(--coral) }

/* A phone on its side has no height to spare, so the buttons lie over the kitchen. */
@media (orientation: landscape) {
  .thumbs { position: relative; margin-top: -5.35rem; padding-bottom: 0.35rem; opacity: 0.8 }
}
