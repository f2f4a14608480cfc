p { margin: 0 }
.cutting strong { color: var(--lane) }
section :global(td) { height: auto; padding-block: 0.35rem }
