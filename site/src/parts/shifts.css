.shifts { display: grid; gap: 0.6rem; margin: 0; padding: 0; list-style: none }

li { margin: 0; padding-left: 0.75rem; border-left: 3px solid var(--verdict-mark) }
q { font: 1.1rem / 1.4 var(--font-heading); overflow-wrap: anywhere }

.movement { display: flex; flex-wrap: wrap; gap: 0 1rem; font-size: 0.85rem }
.movement span { display: inline-flex; align-items: center; gap: 0.4em }
