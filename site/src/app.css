.page { max-width: 110rem; margin-inline: auto; padding: 0.75rem 1.25rem 3rem }

.bench { display: grid; grid-template-columns: minmax(0, 1fr) 21.5rem; gap: 1.25rem; align-items: start }
.wall, .panels { display: grid; grid-template-columns: minmax(0, 1fr); gap: 0.75rem }

@media (max-width: 62rem) {
  .page { padding-inline: 0.75rem }
  .bench { grid-template-columns: minmax(0, 1fr) }
}

@media print {
  .page { padding: 0 }
  .bench { display: block }
}
