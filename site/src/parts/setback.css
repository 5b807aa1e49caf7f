.setback { padding-left: 0.6rem; border-left: 3px solid var(--verdict-mark); font-size: 0.9rem; overflow-wrap: anywhere }
b { color: var(--verdict-ink) }
