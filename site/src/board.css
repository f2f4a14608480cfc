.board {
  display: block;
  width: 100%;
  text-rendering: geometricPrecision;
  touch-action: none;
  user-select: none;
  -webkit-user-select: none;
}

path { stroke-linejoin: round }

.span { cursor: grab }
.dragging, .dragging :global(*) { cursor: grabbing }
.reach { fill: none; stroke: transparent; stroke-width: 7 }

.channel { fill: none; stroke: var(--lane); stroke-width: 4; stroke-opacity: 0.2 }
.channel.tube { stroke-opacity: 0.42 }
.span:hover .channel { stroke-opacity: 0.35 }
.span.picked .channel { stroke-opacity: 0.55 }
.rail { fill: none; stroke: var(--lane); stroke-width: 1; stroke-linecap: round }

.flag { fill: #26211c; pointer-events: none }
.pole { stroke: var(--ink); stroke-width: 0.4; stroke-linecap: round }
.cloth { fill: #fff; stroke: #26211c; stroke-width: 0.2 }
