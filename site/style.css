@import "stet/look";

@palette { color: #2b4c7e; gray: warm }

:root {
  --radius: 6px;
  --font-heading: "Iowan Old Style", Charter, Georgia, "Liberation Serif", serif;
  --desk: light-dark(#f8f5ee, #161513);
}

:root:has(:modal) { overflow: hidden }

body, .shell { background: var(--desk) }
h1 { font-size: 2rem; overflow-wrap: anywhere }
h2 { font-family: var(--font-heading); font-size: 1.4rem; overflow-wrap: anywhere }
.spine { --sidebar: #1a2840; --accent: #31456a; --background: #1a2840; --secondary: #263858; background: var(--sidebar) }
.brand { font-family: var(--font-heading); font-size: 1.2rem }

.paper {
  display: grid;
  grid-template-columns: minmax(0, 1fr);
  align-content: start;
  gap: 1rem;
  padding: clamp(1rem, 2.5vw, 1.5rem);
  background: var(--card);
  border: 1px solid var(--border);
  border-radius: 10px;
  box-shadow: 0 1px 2px #0000000d;
}

:where(.paper) :is(p, h2, hgroup) { margin-bottom: 0 }
.paper table { --row-background: var(--card) }

/* A verdict's class sets the colors for all that's inside it. */
.is-supported { --verdict-ink: var(--success); --verdict-mark: var(--success-mark) }
.is-uncertain { --verdict-ink: var(--warning); --verdict-mark: var(--warning-mark) }
.is-contradicted { --verdict-ink: var(--destructive); --verdict-mark: var(--destructive) }

.is-supported, .is-uncertain, .is-contradicted {
  --verdict-soft: color-mix(in srgb, var(--verdict-mark) 13%, var(--card));
  print-color-adjust: exact;
}

.verdict {
  display: inline-flex;
  align-items: center;
  gap: 0.3em;
  color: var(--verdict-ink);
  font-weight: 600;
  white-space: nowrap;
}

.sentence {
  font-family: var(--font-heading);
  font-size: 1.4rem;
  font-weight: 400;
  line-height: 1.4;
  color: var(--foreground);
  text-decoration: none;
  overflow-wrap: anywhere;
}

.sentence mark {
  padding: 0.05em 0.2em;
  color: inherit;
  background: var(--verdict-soft);
  box-decoration-break: clone;
}

.is-uncertain .sentence mark { text-decoration: underline wavy var(--verdict-mark) 1px; text-underline-offset: 0.25em }
.is-contradicted .sentence mark { text-decoration: line-through var(--verdict-mark) 1px }

.back { display: inline-flex; align-items: center; gap: 0.4em; margin-right: auto; text-decoration: none }

/* This is laid out as a label is, for a widget that can't go inside one. */
.field { display: grid; gap: 0.375rem; align-content: start }
.field small:not(.danger) { color: var(--muted-foreground) }

.pair { display: grid; grid-template-columns: repeat(auto-fit, minmax(9rem, 1fr)); gap: 1rem; align-items: start }

@media print {
  body, .shell { background: none }
  .spine, main > header :is(button, .back) { display: none }
}
