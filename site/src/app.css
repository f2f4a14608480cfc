/* The width is limited by the window's height, so that the wall and its controls fit on one screen. */
.page {
  max-width: max(66rem, (100dvh - 15.5rem) * 1.76 + 25.25rem);
  margin-inline: auto;
  padding: 0.75rem 1.25rem 3rem;
}

.bench { display: grid; grid-template-columns: minmax(0, 1fr) 21.5rem; gap: 0.75rem 1.25rem; align-items: start }
.column, .wall, .panels { display: grid; grid-template-columns: minmax(0, 1fr); gap: 0.75rem }

@media (max-width: 62rem) {
  .page { padding-inline: 0.75rem }
  .bench { grid-template-columns: minmax(0, 1fr) }
  .column { display: contents }
  .panels { grid-template-columns: repeat(auto-fit, minmax(min(21rem, 100%), 1fr)); align-items: start }
  .fittings, .notes { order: 1 }
}

@media print {
  .page { max-width: none; min-height: 0 !important; padding: 0 }
  .bench, .column { display: block }
}
