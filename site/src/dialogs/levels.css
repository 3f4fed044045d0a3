.levels { width: 50rem }
.stack { gap: 0.7rem }
h2, p { margin: 0 }
.puzzles { display: grid; grid-template-columns: 1fr 1fr; gap: 0.5rem }
.puzzle { display: block; padding: 0.45rem 0.75rem; border: 2px solid var(--driftwood); border-radius: var(--radius); background: var(--paper) }
.puzzle small { display: block; color: var(--faint-ink) }
.solved { border-color: var(--gold); background: #fff1c9 }
.puzzle:hover { border-color: var(--teal) }
.stars { color: #a36a00; white-space: nowrap }

/* On a narrower screen the rows are cards. */
@media (width > 48rem) {
  .levels :global(:is(th, td)) { padding-inline: 0.4rem }
  .levels :global(th) { padding-block: 0.3rem }

  /* A beach's name sorts as a number, so the table would set it to the right. */
  .levels :global(:is(th, td):first-child) { padding-inline-start: 0.75rem; text-align: start }
  .levels :global(th:first-child button) { flex-direction: row }
}

/* The table has a ground of its own, so its last column needs a margin inside that. */
.levels :global(:is(th, td):last-child) { padding-inline-end: 0.75rem }
