.page { max-width: 110rem; margin-inline: auto; padding: 0.75rem 1.25rem 3rem }

.masthead { display: flex; flex-wrap: wrap; align-items: center; justify-content: space-between; gap: 0.5rem 1rem; margin-block-end: 0.75rem }
.masthead h1 { margin: 0; font-size: 1.45rem }
.masthead p { margin: 0; font-size: 0.9rem; color: var(--muted-foreground) }

.bench { display: grid; grid-template-columns: minmax(0, 1fr) 21.5rem; gap: 1.25rem; align-items: start }
.wall, .panels { display: grid; grid-template-columns: minmax(0, 1fr); gap: 0.75rem }

@media (max-width: 62rem) {
  .page { padding-inline: 0.75rem }
  .bench { grid-template-columns: minmax(0, 1fr) }
}
