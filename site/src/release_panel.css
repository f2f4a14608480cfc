.heading { display: flex; justify-content: space-between; gap: 0.5rem }
output { font-weight: 400 }

.lowest { display: grid; gap: 0.3rem }
h3 { margin: 0; font-size: 0.875rem; font-weight: 500; font-family: inherit }
.answer { display: flex; align-items: center; gap: 0.35rem; font-weight: 600 }
.answer[aria-busy="true"] { font-weight: 400; color: var(--muted-foreground) }
.answer small { width: 2.8rem; font-weight: 400 }
.answer span { flex: 1; font-size: 0.85rem }
.answer svg { width: 1.25rem; height: 1.25rem }
.ranges { width: 100%; height: 0.3rem; border-radius: 1rem; background: var(--muted); fill: var(--works) }

.stripe { fill: none; stroke: var(--works); stroke-width: 0.6; opacity: 0.85; stroke-linecap: round; pointer-events: none }
.stripe.hollow { stroke-dasharray: 0.01 1.2; stroke-width: 0.8 }
