.controls { display: flex; flex-wrap: wrap; align-items: end; gap: 1rem }
.controls button { margin-left: auto }

.bars { display: flex; width: 24vw; max-width: 26rem; height: 0.8rem; print-color-adjust: exact }
.sure { background: var(--chart-1) }
.unsure { background: repeating-linear-gradient(135deg, var(--warning-mark) 0 1px, transparent 1px 4px) }
