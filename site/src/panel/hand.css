.hand { display: grid; gap: 0.4rem; --gap: 0.3rem }
.pieces { display: grid; grid-template-columns: repeat(4, minmax(0, 1fr)); gap: 0.45rem }

.piece {
  display: block;
  padding: 0.3rem 0.1rem;
  border: 2px solid var(--driftwood);
  border-radius: var(--radius);
  background: var(--paper);
  box-shadow: 0 3px 0 var(--driftwood);
  font-size: 0.78rem;
  font-weight: 700;
  text-align: center;
  white-space: nowrap;
  transition: translate 120ms;
}

.piece[aria-pressed="true"] {
  border-color: var(--teal);
  background: #e6f7f4;
  box-shadow: 0 6px 0 var(--teal);
  translate: 0 -4px;
}

.row { --gap: 0.1rem }
.row button:not(.icon) { gap: 0.25rem; padding-inline: 0.35rem }

/* This takes the same room however many pieces are to come, so that Undo stays where it is. */
.next { display: flex; flex: 1 1 6.75rem; align-items: center; gap: var(--gap); min-width: 0; height: 2.5rem }
.coming { flex: 1 1 0; min-width: 0; max-width: 2.75rem }
.muted { color: var(--faint-ink) }

@media (width < 52rem) {
  .piece :global(svg) { height: 3.2rem }
}

@media (min-width: 36rem) and (max-height: 30rem) {
  .hand { gap: 0.2rem }
  .piece { padding-block: 0.1rem }
  .piece :global(svg) { height: 2.4rem }
}
