.heading { display: flex; justify-content: space-between; gap: 0.5rem }
output { font-weight: 400 }

.lowest { display: grid; gap: 0.3rem }
h3 { margin: 0; font-size: 0.8rem; font-weight: 500; font-family: inherit }
.answer, .safe { display: flex; align-items: center; gap: 0.35rem; font-weight: 600 }
:is(.answer, .safe)[aria-busy="true"] { font-weight: 400; color: var(--muted-foreground) }
:is(.answer, .safe) small { width: 2.8rem; font-weight: 400 }

/* Even on two lines, an answer is no taller than its button, so it never pushes the race down. */
:is(.answer, .safe) span { flex: 1; font-size: 0.8rem; line-height: 1 }

.answer svg { width: 1.25rem; height: 1.25rem }
.safe { padding-inline-start: 1.6rem }

/* The bar is a thin groove, which a safe range stands out of. */
.ranges { width: 100%; height: 0.75rem; background: linear-gradient(var(--muted) 0 0) center / 100% 34% no-repeat; fill: var(--works) }
.ranges line { stroke: var(--safe); stroke-width: 1 }

.stripe, .safe-stripe { fill: none; stroke-linecap: round; pointer-events: none }
.stripe { stroke: var(--works); stroke-width: 0.6; opacity: 0.85 }
.stripe.hollow { stroke-dasharray: 0.01 1.2; stroke-width: 0.8 }
.safe-stripe { stroke: var(--safe); stroke-width: 1.6 }
.safe-stripe.hollow { stroke-dasharray: 0.01 1.4 }
