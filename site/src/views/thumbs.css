.thumbs { display: flex; gap: 0.6rem; padding: 0 0.8rem 1rem; pointer-events: none }

button {
  width: 5.4rem;
  height: 5rem;
  border: 3px solid var(--ink);
  border-radius: 1.4rem;
  background: var(--paper);
  color: var(--ink);
  font-size: 1.7rem;
  font-weight: 800;
  pointer-events: auto;
  touch-action: none;
  user-select: none;
  -webkit-user-select: none;
}

.cap { width: 7rem; margin-left: auto; background: var(--lemon) }
button.held { background: var(--coral) }

/* A phone on its side has no height to spare, so the buttons lie over the kitchen. */
@media (orientation: landscape) {
  .thumbs { position: fixed; inset: auto 0 4.2rem; opacity: 0.8 }
}
