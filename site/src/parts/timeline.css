.timeline { display: grid; gap: 1rem; margin: 0; padding: 0; list-style: none }

li { display: flex; flex-wrap: wrap; gap: 0.25rem 1.5rem; margin: 0 }
li + li { padding-top: 1rem; border-top: 1px solid var(--border) }
li > div { flex: 1 1 20rem; display: grid; gap: 0.4rem; overflow-wrap: anywhere }

time { width: 10rem }
.summary { font-weight: 600 }
.reason { font-style: italic }
