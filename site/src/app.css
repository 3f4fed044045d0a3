.page {
  min-height: 100dvh;
  overflow: clip;
  background: var(--sand);
  color: var(--ink);
  transition: --deep 2s, --shallows 2s, --sand 2s;
}

.tide-afternoon { --deep: #0b4f93; --shallows: #1c84c0; --sand: #f6dba0 }
.tide-evening { --deep: #3c2a68; --shallows: #a8567a; --sand: #efcba8 }

main { display: grid; grid-template-columns: minmax(0, 36rem); justify-content: center; gap: 0.6rem; padding: 2.2rem 0.6rem 0.75rem }
.heading { display: flex; flex-wrap: wrap; align-items: baseline; justify-content: space-between }
h2 { margin: 0; font-size: 1.45rem }

/* Every tide takes the same room, so that an undo can't wrap the heading and move Undo. */
.tide { min-width: 6.5em; color: var(--faint-ink); font-style: italic; text-align: end }
.tip { width: 100%; margin: 0.2rem 0 0; font-size: 0.92rem; line-height: 1.35 }
.shore { margin-inline: -0.5rem }
.panel { padding-top: 0.3rem; outline: none }
#panel-contents { display: grid; align-content: start; gap: 0.6rem }

.toolbar { display: flex; gap: 0.4rem }
.toolbar button { background: rgb(0 30 50 / 0.3); color: white; outline-color: white }
.toolbar button:hover { background: rgb(0 30 50 / 0.5) }

/* The buttons keep their words for screen readers. */
@media (width < 52rem) {
  .toolbar span { position: absolute; width: 1px; overflow: hidden; clip-path: inset(50%) }
}

/* The beach moves beside the rest, and is as large as the window's height allows. */
@media (min-width: 52rem) {
  main {
    grid-template: auto auto 1fr / minmax(0, max(28rem, (100dvh - 7.25rem) * 1.25)) 22rem;
    gap: 0.6rem 1.5rem;
    padding: 2.6rem 1.5rem 0.75rem;
  }

  .shore { grid-area: 1 / 1 / -1; margin: 0 }
}

/* A phone on its side has room for the beach and the hand, and only the panel scrolls. */
@media (min-width: 36rem) and (max-height: 30rem) {
  .page { display: grid; grid-template: auto minmax(0, 1fr) / minmax(0, 1fr); height: 100dvh }

  main {
    grid-template: auto auto minmax(0, 1fr) / minmax(0, calc((100dvh - 4.5rem) * 1.25)) minmax(20rem, 1fr);
    gap: 0.25rem 0.75rem;
    padding: 0.9rem 0.6rem 0;
  }

  h2 { font-size: 1.1rem }
  .tip { margin: 0; font-size: 0.8rem; line-height: 1.2 }
  .shore { grid-area: 1 / 1 / -1; margin: 0 }
  .panel { padding-bottom: 0.5rem; overflow-y: auto }
  #panel-contents { gap: 0.2rem }
  .toolbar button { min-height: 2.2rem }
}
