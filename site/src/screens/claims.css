.tallies { display: flex; flex-wrap: wrap; gap: 0.5rem }

.tally {
  display: flex;
  align-items: baseline;
  gap: 0.4rem;
  width: auto;
  padding: 0.3rem 0.85rem;
  border: 1px solid transparent;
  border-radius: 2rem;
  background: var(--verdict-soft);
  color: var(--verdict-ink);
}

.tally b { font-size: 1.1rem }
.tally:hover, .tally[aria-pressed="true"] { border-color: var(--verdict-ink) }
.tallies:has([aria-pressed="true"]) [aria-pressed="false"] { background: none }

.paper { padding: 0; gap: 0; overflow: clip }

.claim {
  position: relative;
  display: grid;
  grid-template-columns: minmax(0, 1fr) 22rem;
  gap: 0.75rem 2.5rem;
  padding: 1.25rem 1.5rem;
  break-inside: avoid;
}

.claim + .claim { border-top: 1px solid var(--border) }
.claim:hover { background: var(--muted) }

/* The sentence's link covers its whole row. */
.sentence::after { content: ""; position: absolute; inset: 0; z-index: 1 }

.out-of, .source { margin-block: 0.4rem; font-size: 0.85rem }
.margin { display: grid; gap: 0.5rem; align-content: start }

@media (width < 68rem) {
  .claim { grid-template-columns: minmax(0, 1fr); padding: 1rem }
}
