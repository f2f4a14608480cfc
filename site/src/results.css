.card { padding-block-start: 0.6rem }
.results { display: grid; gap: 0.75rem; margin: 0; padding: 0; list-style: none }
.results li { display: grid; gap: 0.15rem; margin: 0 }

.headline { display: flex; align-items: center; gap: 0.5rem }
.headline svg { width: 1.25rem; height: 1.25rem }
h3 { margin: 0; font-size: 1rem; color: var(--lane) }
.time { margin-inline-start: auto; font-size: 1.1rem }

.story { margin: 0; font-size: 0.85rem; color: var(--muted-foreground) }
.story button { font-size: inherit; line-height: inherit }
.trouble { color: var(--trouble); font-weight: 600 }

.gauge { display: flex; align-items: center; gap: 0.5rem }
.energy { display: flex; flex: 1; height: 0.5rem; border-radius: 1rem; overflow: hidden }
.speed { min-width: 3.6em; text-align: end }

.legend { display: flex; flex-wrap: wrap; gap: 0 0.7rem; margin: 0; font-size: 0.8rem; color: var(--muted-foreground) }
.legend i { display: inline-block; width: 0.6rem; height: 0.6rem; margin-inline-end: 0.25rem; border-radius: 50% }

.store-height { background: #3d8f8a }
.store-travel { background: #f0a818 }
.store-spin { background: #d65a9c }
.store-lost { background: #a59d93 }
