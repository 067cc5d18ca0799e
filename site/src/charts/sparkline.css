svg { display: block; width: 7rem; height: 2.5rem }
rect { fill: var(--selected) }
line { stroke: var(--chart-1); stroke-width: 1.25 }
circle { fill: var(--chart-1) }
circle.out { fill: var(--destructive); r: 3px }
