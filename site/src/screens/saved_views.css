.cards { display: grid; grid-template-columns: repeat(auto-fill, minmax(min(19rem, 100%), 1fr)); gap: 1rem }

article { position: relative; gap: 0.5rem; grid-template-rows: auto auto 1fr auto }
article:hover { border-color: var(--input) }
article h2 { margin: 0; font-size: 1.2rem }
article a { color: inherit; text-decoration: none }

/* The name's link covers its whole card. */
article a::after { content: ""; position: absolute; inset: 0 }

.amount { font: 1.9rem / 1.2 var(--font-heading); color: var(--primary-text) }

.resting { display: grid; gap: 0.25rem }
.resting .row { margin: 0 }
