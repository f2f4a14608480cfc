p { margin: 0 }

.measured { font-size: 0.85rem }
.measured h2 { margin-block-end: 0.5rem }
.timed { margin-block-start: 0.3rem }
.figures { font-variant-numeric: tabular-nums }

fieldset { min-width: 0; margin: 0; padding: 0; border: 0 }
.boxes { display: grid; grid-template-columns: repeat(auto-fit, minmax(3.2rem, 1fr)); gap: 0.3rem }
.boxes input { min-width: 0; width: 100% }
fieldset input { padding-inline: 0.2rem; text-align: center }
