circle, .bar, .key { --mark: var(--chart-1) }
.outlier { --mark: var(--warning-mark) }
.key { background: var(--mark) }
.key.median { width: 1rem; height: 2px; border-radius: 0; background: var(--foreground) }

.strip { display: block; width: clamp(10rem, 28vw, 26rem); height: 2.75rem; overflow: visible }
circle { fill: var(--mark); opacity: 0.75 }
line.grid { stroke: var(--border) }
line.median { stroke: var(--foreground); stroke-width: 2 }

.ranking {
  position: relative;
  display: flex;
  align-items: end;
  justify-content: space-around;
  height: 11rem;
  margin: 2rem 0 1rem 3rem;
  break-inside: avoid;
  print-color-adjust: exact;
}

.bar {
  position: relative;
  flex: 1;
  max-width: 3.5rem;
  min-height: 2px;
  background: linear-gradient(var(--mark) 0 0) center / 80% 100% no-repeat;
}

.bar:hover { filter: brightness(1.2) }
.has-mark .bar:not(.marked) { opacity: 0.35 }
.bar-tag { position: absolute; left: 0; display: flex; justify-content: center; min-width: fit-content; margin-bottom: 3px; pointer-events: none }
.bar-tag.from-right { left: auto; right: 0 }
.bar-tag span { padding-inline: 0.25rem; border-radius: 3px; background: var(--background); font-size: 0.75rem; line-height: 1rem; overflow-wrap: anywhere }
.level { position: absolute; inset-inline: 0; border-top: 1px solid var(--border); pointer-events: none }
.level.median { border-top: 1.5px solid var(--foreground) }
.level span { position: absolute; top: -0.55rem; right: calc(100% + 0.5rem); color: var(--muted-foreground); font-size: 0.75rem }
.among-peers { break-inside: avoid }
