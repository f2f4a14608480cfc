.board {
  display: block;
  width: 100%;
  user-select: none;
  -webkit-user-select: none;
}

path { stroke-linejoin: round }
text { text-anchor: middle; dominant-baseline: central }

.channel { fill: none; stroke: var(--lane); stroke-width: 4; stroke-opacity: 0.2 }
.channel.tube { stroke-opacity: 0.42 }
.rail { fill: none; stroke: var(--lane); stroke-width: 1; stroke-linecap: round }

.plate { fill: var(--paper); stroke: var(--lane); stroke-width: 0.45 }
.bracket text { font-size: 1.8px; font-weight: 700; fill: var(--ink) }

.flag { fill: #26211c }
.pole { stroke: var(--ink); stroke-width: 0.4; stroke-linecap: round }
.cloth { fill: #fff; stroke: #26211c; stroke-width: 0.2 }
