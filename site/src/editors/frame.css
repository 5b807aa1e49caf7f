/* It hangs from the top, so that its fields stay put while the forecast grows and shrinks. */
.editor { width: min(40rem, 100vw - 1rem); max-width: none; max-height: 92dvh; margin-top: 4dvh }

form { max-width: none }
h2 { font-size: 1.4rem }
h3 { font: 600 0.8rem var(--font-sans); color: var(--muted-foreground); letter-spacing: 0 }

.forecast {
  display: grid;
  gap: 0.6rem;
  padding: 0.8rem 1rem;
  background: var(--desk);
  border-radius: var(--radius);
}

.actions { --gap: 0; margin-right: auto }
