.ticks { display: flex; flex-wrap: wrap; gap: 0.4rem 1rem }
legend span { font-weight: 400 }
