svg { display: block; width: 7rem; height: 2.5rem }
rect { fill: var(--selected) }
line { stroke: var(--chart-1); stroke-width: 1.25 }
line.replacement { stroke: var(--muted-foreground); stroke-width: 5; opacity: 0.3 }
circle { fill: var(--chart-1) }
circle.out { fill: var(--destructive); r: 3px }
