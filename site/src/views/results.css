h1 { margin: 0 0 0.5rem; font-size: 2rem; font-weight: 800; line-height: 1.1; outline: none }

.time { display: flex; gap: 0.8rem; align-items: center; margin: 0 }
.time b { font-size: 3rem; line-height: 1; font-variant-numeric: tabular-nums }
mark { padding: 0.15rem 0.6rem; border: 2px solid var(--ink); border-radius: 1rem; background: #7fe0b0; color: var(--ink); font-size: 0.85rem; font-weight: 700 }

ul { display: grid; gap: 0.4rem; margin: 0; padding: 0; font-size: 1.15rem; list-style: none }
li { display: flex; gap: 0.6rem; align-items: center; margin: 0 }

@media (width < 45rem), (height < 40rem) {
  h1 { font-size: 1.4rem }
  .time b { font-size: 2rem }
  ul { font-size: 1rem }
}

@media (width >= 45rem) and (prefers-reduced-motion: no-preference) {
  .arriving { animation: slide-in 0.8s ease-out }
}

@keyframes slide-in {
  from { margin-left: -23.5rem }
}
