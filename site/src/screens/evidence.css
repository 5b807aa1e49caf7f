.finding { gap: 1.25rem; border-top: 4px solid var(--verdict-mark) }
.finding .sentence { font-size: clamp(1.5rem, 3vw, 2.1rem); letter-spacing: 0 }
.columns { --gap: 1rem 3rem }
.basis { font-size: 0.85rem }
