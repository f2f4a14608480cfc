.bracket { cursor: grab; outline: none }
.reach { fill: var(--lane); fill-opacity: 0 }
.plate { fill: var(--paper); stroke: var(--lane); stroke-width: 0.4 }
text { font-size: 2.3px; font-weight: 700; fill: var(--ink); text-anchor: middle }

.bracket:hover .reach, [aria-pressed="true"] .reach { fill-opacity: 0.25 }
.bracket:focus-visible .reach { stroke: var(--ink); stroke-width: 0.3 }
[aria-pressed="true"] .plate { fill: var(--lane) }
[aria-pressed="true"] text { fill: var(--paper) }
