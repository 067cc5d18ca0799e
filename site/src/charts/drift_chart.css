.chart { break-inside: avoid }
.segmented { flex-wrap: wrap; max-width: 100% }

/* The labels are drawn outside the plot, in its margins. */
.plot {
  display: block;
  width: calc(100% - 3rem);
  height: 19rem;
  margin: 1.5rem 0 2rem 3rem;
  overflow: visible;
}

text { fill: var(--muted-foreground); font-size: 0.75rem; text-anchor: middle }
text.side { text-anchor: end; dominant-baseline: middle }
line { stroke-linecap: round }

.beyond { fill: var(--destructive-soft); opacity: 0.6 }
.grid { stroke: var(--border) }
.tick { stroke: var(--input) }
line.limit { stroke: var(--destructive); opacity: 0.7 }
line.run { stroke: var(--chart-1); stroke-width: 2.5 }
line.other { stroke: var(--input); opacity: 0.45 }
line.trend { stroke: var(--chart-1); stroke-width: 2; stroke-dasharray: 6 6 }
.adjustment { stroke: var(--chart-1); stroke-width: 1.5; stroke-dasharray: 1 4 }
/* It's a broad band, so that it can't be taken for a line between the two units' readings. */
line.replacement { stroke: var(--muted-foreground); stroke-width: 14; stroke-linecap: butt; opacity: 0.2 }
polygon.cone { fill: var(--warning-mark); opacity: 0.22 }
circle.found { fill: var(--chart-1) }
circle.out { fill: var(--destructive) }
circle.left { fill: var(--background); stroke: var(--chart-1); stroke-width: 1.75 }

.today { color: var(--muted-foreground); stroke-dasharray: 2 4 }
.due { color: var(--foreground) }
.proposed { color: var(--primary-text); stroke-dasharray: 5 4 }
g line { stroke: currentColor }

g text {
  fill: currentColor;
  font-weight: 600;
  text-anchor: end;
  paint-order: stroke;
  stroke: var(--background);
  stroke-width: 3;
  stroke-dasharray: none;
}

.due text { text-anchor: middle }

.key.found { background: var(--chart-1) }
.key.left { border: 2px solid var(--chart-1) }
.key:is(.run, .other, .trend, .limit) { width: 1.25rem; height: 0; border-radius: 0 }
.key.run { border-top: 3px solid var(--chart-1) }
.key.other { border-top: 1px solid var(--input) }
.key.replacement { height: 1rem; border-radius: 0; background: var(--muted-foreground); opacity: 0.25 }
.key.trend { border-top: 2px dashed var(--chart-1) }
.key.cone { width: 1.25rem; border-radius: 2px; background: var(--warning-mark); opacity: 0.3 }
.key.limit { border-top: 1px solid var(--destructive) }
