p { margin: 0; font-size: 0.875rem; color: var(--muted-foreground) }
strong { color: var(--foreground) }
