.card { padding-block: 0.75rem; --gap: 0.5rem }
h2 { margin-inline-end: 0.25rem }
.glyph { width: 1.4rem; height: 1.4rem; fill: none; stroke: var(--lane); stroke-width: 2; stroke-linecap: round }
.picked { min-height: 2.6rem }
.picked p { margin: 0; font-size: 0.9rem }
.picked strong { color: var(--lane) }
section:focus-visible { outline: 2px solid var(--lane) }
