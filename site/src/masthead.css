.masthead { display: flex; flex-wrap: wrap; align-items: center; justify-content: space-between; gap: 0.5rem 1rem; margin-block-end: 0.75rem }
.masthead h1 { margin: 0; font-size: 1.45rem }
.masthead p { margin: 0; font-size: 0.9rem; color: var(--muted-foreground) }
.earlier { max-width: calc(100vw - 4rem); white-space: normal }
