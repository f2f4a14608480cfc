.plywood { fill: var(--plywood) }
.hole { fill: var(--hole) }
.floor { fill: var(--floor) }

.rulers text {
  font-size: 2.3px;
  fill: var(--muted-foreground);
  text-anchor: middle;
}
