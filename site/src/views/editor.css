.heading { display: grid; grid-template-columns: 1fr 5rem; align-items: center }
h1 { margin: 0; font-size: 2rem; font-weight: 800; line-height: 1.1 }

/* If the panel has to scroll, this stays in sight. */
.notice {
  position: sticky;
  top: -0.5rem;
  z-index: 1;
  display: grid;
  place-items: center;
  height: 3rem;
  margin: 0;
  padding-inline: 0.8rem;
  border-radius: var(--radius);
  background: var(--ink);
  color: var(--paper);
  font-size: 0.9rem;
  font-weight: 700;
  line-height: 1.25;
  text-align: center;
}

.drink-list { display: grid; gap: 0.4rem }

.drink { display: flex; min-width: 0; border: 2px solid #e4dcc8; border-radius: var(--radius) }
.drink:hover { border-color: var(--ink) }
.drink:has([aria-pressed="true"]) { border-color: var(--ink); background: #fff3bf }
.drink button { border-radius: var(--radius); background: none }
.drink button:first-child { display: flex; flex: 1; gap: 0 0.5rem; align-items: center; justify-content: start; min-width: 0; padding: 0.5rem 0.7rem; text-align: start }
.drink i { flex: none; width: 1rem; height: 1rem; border: 2px solid var(--ink); border-radius: 50% }
.drink small { color: #5d5a73; font-size: 0.8rem; white-space: nowrap }
.drink .remove { display: grid; flex: none; place-items: center; width: 2.4rem }

.switches { display: flex; gap: 1.5rem }
.switches label { margin: 0; font-weight: 700 }

.keys { margin: 0; color: #5d5a73; font-size: 0.85rem; line-height: 1.3 }

@media (width < 45rem), (height < 44rem) {
  h1 { font-size: 1.4rem }
  .drink-list { grid-template-columns: 1fr 1fr }
  .drink button:first-child { display: grid; grid-template-columns: auto 1fr; gap: 0 0.3rem; padding: 0.25rem 0 0.25rem 0.4rem; font-size: 0.8rem }
  .drink b { grid-column: 1 / -1; grid-row: 1 }
  .drink i { width: 0.8rem; height: 0.8rem }
  .drink small { font-size: 0.7rem; white-space: normal }
  .drink .remove { width: 1.9rem }
}
