h1 {
  margin: 0 0 0.5rem;
  color: var(--lemon);
  font-size: 2.9rem;
  font-weight: 800;
  line-height: 0.98;
  letter-spacing: -0.01em;
  text-shadow: 0 4px var(--ink);
  paint-order: stroke;
  -webkit-text-stroke: 7px var(--ink);
}

h1 small { display: block; color: var(--ink); font-size: 0.45em; line-height: 1.3; text-shadow: none; -webkit-text-stroke: 0 }

.how { display: grid; gap: 0.5rem; margin: 0; padding: 0; list-style: none }
.how li { display: grid; grid-template-columns: 4.4rem 1fr; gap: 0.8rem; align-items: center }
.how p { margin: 0; font-size: 0.9rem; line-height: 1.3 }
.how span { display: flex; gap: 0.3rem }

.how kbd {
  flex: 1;
  padding: 0.25rem 0;
  border: 2px solid var(--ink);
  border-bottom-width: 4px;
  border-radius: 0.5rem;
  background: #fff;
  color: var(--ink);
  font: 700 0.85rem var(--font-sans);
  text-align: center;
}

.coaster { flex: 1; height: 1.1rem; border: 2px solid var(--ink); border-radius: 50%; background: #ff8fcf; box-shadow: inset 0 0 0 3px #fff }

.refusal { margin: 0; padding: 0.5rem 0.8rem; border: 2px solid var(--ink); border-radius: var(--radius); background: #ffd9d0; font-weight: 700 }

.routes { display: grid; gap: 0.45rem }

.route {
  display: grid;
  grid-template-columns: 1fr auto;
  gap: 0.1rem 0.5rem;
  align-items: center;
  padding: 0.5rem 0.8rem;
  border: 2px solid #e4dcc8;
  border-radius: var(--radius);
  text-align: start;
}

.route:hover { border-color: var(--ink) }
.route[aria-pressed="true"] { border-color: var(--ink); background: #fff3bf }
.route small { grid-column: 1 / -1; color: #5d5a73; font-size: 0.8rem }
.route .best { display: flex; gap: 0.5rem; align-items: center; color: var(--ink); font-weight: 700 }

.mine { display: grid; grid-template-columns: 1fr auto; gap: 0.45rem }
.mine .edit { height: auto; border: 2px solid var(--ink); background: #fff; color: var(--ink); font-weight: 700 }

.fly { display: grid }
.fly p { margin: 0; padding-bottom: 0.3rem; font-size: 0.85rem; font-weight: 700; text-align: center }

.drinks { display: flex; gap: 3px }
.drinks i { width: 0.8rem; height: 0.8rem; border: 2px solid var(--ink); border-radius: 50% }

@media (width < 45rem), (height < 44rem) {
  h1 { font-size: 1.7rem; -webkit-text-stroke-width: 5px }
  h1 small { display: inline; font-size: 0.7em }
}

@media (width < 45rem), (height < 50rem) {
  .how { gap: 0.3rem }
  .route { padding-block: 0.35rem }
  .route[aria-pressed="false"] small:not(.best) { display: none }
}
