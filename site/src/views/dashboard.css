.dashboard {
  display: grid;
  flex: 1;
  grid-template-columns: repeat(3, minmax(0, 17rem)) repeat(3, 5.2rem) 4.6rem;
  gap: 0.4rem 1.6rem;
  align-items: center;
  justify-content: center;
  margin: 0;
}

dt { color: var(--pale); font-size: 0.85rem; font-weight: 400; white-space: nowrap }
dd { margin: 0; font-weight: 700; font-variant-numeric: tabular-nums; white-space: nowrap }

.gauge { display: grid; grid-template-columns: 1fr auto; gap: 0.25rem 0; align-items: baseline }
.figure dd { font-size: 1.3rem; line-height: 1.2 }
.mint dd { color: var(--mint) }
.mint.used dd { color: var(--pale); font-weight: 400 }

.track { position: relative; grid-column: 1 / -1; height: 0.9rem; border-radius: 1rem; background: #494662 }
.level { display: block; height: 100%; border-radius: inherit; background: var(--drink) }
.gauge:nth-child(1) .level { background: #7fe0b0 }
.gauge:nth-child(1).weak .level { background: var(--coral) }
.gauge:nth-child(3) .level { background: radial-gradient(circle, #fff 25%, #0000 32%) 0 0 / 0.6rem 0.45rem, #8fb9d9 }
.mark { position: absolute; inset-block: -0.2rem; width: 3px; border-radius: 2px; background: #fff }

@media (width < 70rem) {
  .dashboard { column-gap: 1rem }
}

/* The three gauges lie over the four figures. */
@media (width < 66rem) {
  .dashboard { grid-template-columns: repeat(12, minmax(0, 1fr)); gap: 0.4rem 0.7rem; font-size: 0.75rem }
  .gauge { grid-column: span 4 }
  dt { font-size: 0.7rem }
  .track { height: 0.6rem }
  .figure { display: flex; grid-column: span 3; gap: 0.35rem; align-items: baseline }
  .figure dd { font-size: 0.85rem }
}

@media (width < 36rem) {
  .gauge { grid-template-columns: 1fr; gap: 0.1rem }
  .figure { display: block }
}

/* The longest drink's name needs more than a third of this. */
@media (width < 22.5rem) {
  .gauge:nth-child(2) { grid-column: span 5 }
  .gauge:nth-child(3) { grid-column: span 3 }
}
