.transport { padding-inline-end: 7.5rem }
.primary { min-width: 7rem }
input { flex: 1; min-width: 6rem; width: auto }
.clock { min-width: 3.6em; font-size: 1.15rem; font-weight: 700; text-align: end }

/* On a phone the zoom buttons share the first row, and the slider has the second. */
@media (max-width: 40rem) {
  .transport { padding-inline-end: 0 }
  .clock { margin-inline-end: 7.5rem }
  input { order: 1; flex-basis: 45% }
  .segmented { order: 2 }
}
