.card { padding-block-start: 0.5rem }
.top { flex-wrap: nowrap; justify-content: space-between; --gap: 0.25rem }
.name { color: var(--lane); font-weight: 700 }
.stack :global([role="tabpanel"]) { margin: 0; padding: 0 }
.choice { display: flex; align-items: center; justify-content: space-between; gap: 0.5rem; font-size: 0.875rem; font-weight: 500 }
.surface { flex-wrap: wrap; padding-block-start: 0.7rem; border-block-start: 1px solid var(--border) }
