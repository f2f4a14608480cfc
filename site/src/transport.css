.transport { padding-inline-end: 7.5rem }
.primary { min-width: 7rem }
input { flex: 1; min-width: 6rem; width: auto }
.clock { min-width: 3.6em; font-size: 1.15rem; font-weight: 700; text-align: end }
