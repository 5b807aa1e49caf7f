.tour {
  display: flex;
  flex-wrap: wrap;
  align-items: center;
  gap: 0.75rem 1.25rem;
  padding: 0.85rem 1.25rem;
  background: var(--selected);
  border: 1px solid color-mix(in srgb, var(--chart-1) 30%, transparent);
  border-radius: 10px;
}

.tour p { flex: 1 1 24rem; max-width: none; margin: 0 }
.tour button:not(.link) { background: var(--card); border: 1px solid var(--primary-text); color: var(--primary-text) }

ol { display: grid; gap: 0.6rem; margin: 0 }
.done::after { content: " ✓ Done"; color: var(--success); font-weight: 600 }

@media print {
  .tour { display: none }
}
