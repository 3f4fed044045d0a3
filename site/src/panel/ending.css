/* Even a puzzle's is tall enough that Hint doesn't take the place of its Undo. */
.ending { display: flex; flex-direction: column; gap: 0.55rem; min-height: 12rem; text-align: center }
.undo { margin-top: auto }

h3, p, figure { margin: 0 }
h3 { color: var(--coral); font-size: 1.5rem }
.pair { display: grid; grid-template-columns: 1fr 1fr; gap: 0.5rem }

svg { display: block; width: 100% }
rect { fill: #63b4bd }
rect.best { fill: var(--coral) }
text { fill: var(--ink); font-size: 10px; font-weight: 700; text-anchor: middle }
figcaption { margin-top: 0.2rem; color: var(--faint-ink); font-size: 0.8rem }
