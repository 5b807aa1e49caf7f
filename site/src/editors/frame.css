/* It hangs from the top, so that its fields stay put while the forecast grows and shrinks. */
.editor { width: min(58rem, 100vw - 1rem); max-width: none; max-height: 88dvh; margin-top: 6dvh }

form { max-width: none }
h3 { margin: 0; font: 600 0.8rem var(--font-sans); color: var(--muted-foreground) }

.halves { display: grid; grid-template-columns: minmax(0, 3fr) minmax(0, 2fr); gap: 1rem 1.5rem }
.fields { display: grid; grid-template-columns: minmax(0, 1fr); gap: 1rem; align-content: start }

.forecast {
  display: grid;
  gap: 0.6rem;
  align-content: start;
  padding: 1rem;
  background: var(--desk);
  border-radius: var(--radius);
}

.actions { --gap: 0; margin-right: auto }

@media (width < 48rem) {
  .halves { grid-template-columns: minmax(0, 1fr) }
}
