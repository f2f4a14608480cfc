p { margin: 0 }
.cutting strong { color: var(--lane) }
.outcome { padding-inline-start: 1rem }
.tape { padding-inline-start: 2rem; font-weight: 600 }
.two-ways { font-size: 0.85rem }

/* A long data table has fixed columns, and cuts off whatever doesn't fit them. Here each column
   takes at least the room that its entries need, and only the headings may wrap. */
section :global(table) { table-layout: auto; width: 100%; min-width: 0 }
section :global(:is(th, td)) { width: auto; padding-inline: 0.375rem }
section :global(.numeric + :not(.numeric)) { padding-inline-start: 0.75rem }
section :global(td) { height: auto; padding-block: 0.35rem; white-space: nowrap }
section :global(:is(th, th *)) { white-space: normal }
section :global(th button) { height: auto; text-align: inherit }

/* Only the rows in view are drawn, so the last two columns would shift as a long list scrolls. */
section :global(th:nth-last-child(2)) { width: 29% }
section :global(th:last-child) { width: 18% }

/* A sorting arrow would wrap onto a line of its own. */
@media print {
  section :global(th svg) { display: none }
}
