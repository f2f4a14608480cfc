g { pointer-events: none }

.flight { fill: none; stroke: var(--lane); stroke-width: 0.45; stroke-linecap: round }
.flight.solid { stroke-dasharray: 2 1.3 }
.flight.hollow { stroke-dasharray: 0.01 1.2; stroke-width: 0.6 }
.landing { fill: var(--lane); stroke: var(--paper); stroke-width: 0.3 }

.spot { fill: var(--lane) }
.shell-edge { fill: none; stroke: #26211c; stroke-width: 1 }
.shell-wall { fill: none; stroke: #ffd53d; stroke-width: 0.6 }
