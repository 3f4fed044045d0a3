.page { min-height: 100dvh; background: var(--sand); overflow: clip }

/* The beach is as large as the window's height allows. */
main {
  display: grid;
  grid-template-columns: minmax(0, max(30rem, (100dvh - 7.5rem) * 1.25)) 22rem;
  justify-content: center;
  gap: 0.75rem 1.5rem;
  padding: 2.6rem 1.5rem 0.75rem;
}
