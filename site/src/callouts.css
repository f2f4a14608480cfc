g, line { pointer-events: none }
line { stroke: var(--trouble); stroke-width: 0.3 }
circle { fill: var(--trouble); stroke: var(--paper); stroke-width: 0.35 }
rect { fill: var(--paper); fill-opacity: 0.92; stroke: var(--lane); stroke-width: 0.3 }
text { font-size: 3.1px; font-weight: 600; fill: var(--trouble); text-anchor: middle }
