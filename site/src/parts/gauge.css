.gauge { display: grid; gap: 0.4rem }

.line {
  position: relative;
  height: 1.6rem;
  background: linear-gradient(var(--input), var(--input)) center / 100% 1px no-repeat;
}

.band, .bar { position: absolute; transition: left 0.4s, width 0.4s }
.band { inset-block: 0 }
.bar { inset-block: 0.45rem; min-width: 5px }

.band, .needed::before {
  background: color-mix(in srgb, var(--chart-1) 16%, transparent);
  border: 1px solid color-mix(in srgb, var(--chart-1) 45%, transparent);
  border-radius: 3px;
}

.bar, .found::before { background: var(--verdict-mark); border-radius: 3px }

.legend {
  display: flex;
  flex-wrap: wrap;
  justify-content: space-between;
  gap: 0 1rem;
  font-size: 0.8rem;
  color: var(--muted-foreground);
}

.legend b { color: var(--foreground); font-weight: 600 }
.legend span::before { content: ""; display: inline-block; width: 0.75em; height: 0.75em; margin-right: 0.4em }
