.levels { width: 50rem }
.stack { gap: 0.7rem }
h2, p { margin: 0 }
.puzzles { display: grid; grid-template-columns: 1fr 1fr; gap: 0.5rem }
.puzzle { display: block; padding: 0.45rem 0.75rem; border: 2px solid var(--driftwood); border-radius: var(--radius); background: var(--paper) }
.puzzle small { display: block; color: var(--faint-ink) }
.solved { border-color: var(--gold); background: #fff1c9 }
.puzzle:hover { border-color: var(--teal) }
.stars { color: #a36a00; white-space: nowrap }

/* The table has a ground of its own, so its last column needs a margin inside that. */
.levels :global(:is(th, td):last-child) { padding-inline-end: 1.1rem }
.levels :global(th *) { white-space: normal; text-align: end }
