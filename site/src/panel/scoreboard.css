dl { display: grid; grid-template-columns: repeat(3, 1fr); gap: 0; margin: 0; text-align: center }
dl div { display: block }
dt { color: var(--faint-ink); font-size: 0.8rem }
dd { margin: 0; font-size: 1.8rem; font-weight: 800; line-height: 1.15 }
.longest { color: var(--coral) }

.goals { display: flex; justify-content: space-around; margin: 0.4rem 0 0; padding: 0.5rem 0 0; border-top: 1px dashed var(--driftwood) }
li { display: flex; align-items: center; gap: 0.25rem; margin: 0; color: var(--faint-ink); font-size: 0.8rem }
.met { color: var(--ink); font-weight: 700 }
.met :global(svg) { fill: var(--gold); color: #a36a00 }

@media (width < 52rem) {
  .scoreboard { padding-block: 0.4rem }
  dd { font-size: 1.3rem }
  .goals { margin-top: 0.2rem; padding-top: 0.3rem }
}

@media (min-width: 36rem) and (max-height: 30rem) {
  .scoreboard { padding-block: 0.2rem }
  dl div { display: flex; align-items: baseline; gap: 0.3rem }
  dl { display: flex; justify-content: space-between }
  dd { font-size: 1.1rem }
  .goals { margin-top: 0.1rem; padding-top: 0.1rem }
}
