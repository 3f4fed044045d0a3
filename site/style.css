@import "stet/look";

@palette { color: #0d7285; gray: warm }

/* These are registered so that they can fade as the day goes by. */
@property --deep { syntax: "<color>"; inherits: true; initial-value: #0a5f7a }
@property --shallows { syntax: "<color>"; inherits: true; initial-value: #1b94a3 }
@property --sand { syntax: "<color>"; inherits: true; initial-value: #f4e2b8 }

:root {
  --radius: 0.8rem;
  --font-sans: ui-rounded, "Segoe UI", Roboto, "Liberation Sans", sans-serif;
  --font-heading: "Iowan Old Style", Georgia, "Liberation Serif", serif;
  --paper: #fffaf0;
  --ink: #3b2a1a;
  --faint-ink: #6d573a;
  --driftwood: #dcc496;
  --coral: #c63d20;
  --teal: #0d7285;
  --plum: #74399b;
  --gold: #f5b324;
}

.paper {
  padding: 0.7rem 0.9rem;
  border-radius: var(--radius);
  background: var(--paper);
  box-shadow: 0 3px 0 var(--driftwood);
}

h2, h3 { font-family: var(--font-heading) }
dialog { background: var(--paper); color: var(--ink) }
dialog h2 { font-size: 1.35rem }

/* Where a notice goes. It starts at the bottom right, and Stet moves it into the topmost dialog. */
@media (width < 52rem) or (max-height: 30rem) {
  /* A warning stays up, and at the bottom of a phone it would cover the hand. It does go there over
     the list of levels, whose title and Close are at the top. */
  .toasts:not(.over-levels):has([data-kind=warning]) { --toasts-inset: 3.4rem 1rem auto auto }

  /* This lets the list's last row scroll clear of it. The room is there even with no notice, since
     losing it for a moment, as while a notice moves between dialogs, would scroll the list. */
  .levels > .stack { padding-block-end: 3.5rem }
}

/* Stet's own warning that a save failed is at the bottom too, and would cover a notice there. */
@media (width < 70rem) {
  .levels:has(#notices [role=alert]) .toasts { --toasts-inset: auto 1rem 5.5rem auto }
}
