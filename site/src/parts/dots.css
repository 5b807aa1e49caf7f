figure { --dot: 11px; display: grid; gap: 1rem; align-content: start; margin: 0; print-color-adjust: exact }

.dots { display: flex; flex-wrap: wrap; gap: calc(var(--dot) / 3) }
.few { --dot: 18px }
.many { --dot: 7.5px }

i { flex: none; width: var(--dot); height: var(--dot); border-radius: 50% }
.dot-several { background: light-dark(#1d3760, #bcd6ff) }
.dot-single { background: light-dark(#6d9ad6, #4c7cc0) }
.dot-implied, .dot-unnamed { background: var(--input) }
.dot-possible { box-shadow: inset 0 0 0 1px var(--warning-mark) }

figcaption { display: flex; flex-wrap: wrap; gap: 0.25rem 1.25rem; font-size: 0.85rem; color: var(--muted-foreground) }
figcaption span { display: flex; align-items: center; gap: 0.4em }
