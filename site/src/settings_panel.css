.card { padding-block-start: 0.5rem }

/* The buttons are narrow enough to share the tabs' line, since another would push the race down. */
.top, .actions { --gap: 0.25rem }
.actions button:not(.icon) { padding-inline: 0.4rem }

.name { color: var(--lane); font-weight: 700 }
.stack :global([role="tabpanel"]) { margin: 0; padding: 0 }
.choice { display: flex; align-items: center; justify-content: space-between; gap: 0.5rem; font-size: 0.875rem; font-weight: 500 }
.surface { flex-wrap: wrap; padding-block-start: 0.7rem; border-block-start: 1px solid var(--border) }

/* Three surfaces or four have a line to themselves, so a measurement doesn't push the race down. */
.surface .segmented { flex-basis: 100% }
.surface .segmented button { flex: auto }
