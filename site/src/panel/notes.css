.notes { display: grid; align-content: start; gap: 0.3rem; min-height: 8rem; font-size: 0.9rem; line-height: 1.4 }
h3, p, li { margin: 0 }
h3 { font-size: 1.2rem }
p + h3 { margin-top: 0.5rem }
ol { margin: 0; padding-left: 1.6rem }
small { float: right; color: var(--faint-ink) }
.sum { padding-top: 0.3rem; border-top: 1px dashed var(--driftwood); text-align: right }
.invitation, .sum { color: var(--teal); font-weight: 700 }
.next-turn { color: var(--plum); font-weight: 700 }
.cuts-in { display: block; clear: both; color: var(--coral); font-size: 0.8rem }

@media (min-width: 36rem) and (max-height: 30rem) {
  .notes { gap: 0.1rem; min-height: 0; padding-block: 0.4rem; font-size: 0.82rem }
  h3 { font-size: 1rem }
  small { font-size: inherit }
}
