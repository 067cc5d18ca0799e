@import "stet/look";

@palette { color: #0b6e75; gray: cool }

:root {
  --radius: 8px;
  --font-tag: ui-monospace, "SF Mono", "Cascadia Mono", Menlo, Consolas, monospace;
}

main.flow { font-variant-numeric: tabular-nums }
hgroup p, p.projection, p.waiting { max-width: none }
.stats dt + dd { font-size: clamp(1.25rem, 4.5vw, 1.875rem) }
.stats + .card { margin-top: 1.5rem }
.tag { font-family: var(--font-tag); font-weight: 600 }
.two-lines { display: grid; line-height: 1.35 }
.two-lines small:not(.primary, .danger) { color: var(--muted-foreground); font-weight: 400 }

.sample-notice {
  display: flex;
  flex-wrap: wrap;
  align-items: center;
  gap: 0.25rem 0.5rem;
  max-width: none;
  margin-block: -0.5rem 1.25rem;
  padding: 0.5rem 0.875rem;
  border-radius: var(--radius);
  background: var(--selected);
}

.overview { display: grid; gap: 0.75rem }

@media (min-width: 56rem) {
  .overview { grid-template-columns: 2fr 3fr }
}

/* The schedule's totals, each of which is a link to its gauges. */
.totals { display: grid; grid-template-columns: 1fr 1fr; gap: 0.75rem }

.total:last-child:nth-child(odd) { grid-column: 1 / -1 }

.total {
  display: grid;
  align-content: start;
  padding: 0.75rem 1rem;
  border: 1px solid var(--border);
  border-radius: var(--radius);
  background: var(--card);
  color: var(--muted-foreground);
  text-decoration: none;
}

.total:hover { border-color: var(--ring) }
.total strong { color: var(--foreground); font-size: 1.875rem; line-height: 1.2 }
.total.bad:not(.zero) strong { color: var(--destructive) }
.total.wary:not(.zero) strong { color: var(--warning) }

/* A gauge's checks, with three lines to each test point. */
.readings { display: grid; line-height: 1.5 }
.drift { color: var(--primary-text); font-weight: 600 }
.out { color: var(--destructive); font-weight: 700 }

/* A line through the readings would hide their minus signs. */
.struck del { color: var(--muted-foreground); text-decoration: none }

.result { justify-items: start; gap: 0.2rem }

/* What a chart's marks stand for. Each chart colors its own keys. */
.legend {
  display: flex;
  flex-wrap: wrap;
  gap: 0.25rem 1.25rem;
  padding: 0;
  color: var(--muted-foreground);
  font-size: 0.8125rem;
}

.legend li { display: flex; align-items: center; gap: 0.4rem; margin: 0 }
.key { width: 0.7rem; height: 0.7rem; border-radius: 50%; print-color-adjust: exact }

.form-dialog { width: min(34rem, 100vw - 1.5rem) }
.pair { display: grid; grid-template-columns: repeat(auto-fit, minmax(9rem, 1fr)); align-items: end; gap: 1rem }
.pair :is(input, select) { width: 100%; min-width: 0 }
input:user-invalid { border-color: var(--destructive) }

@media print {
  .screen-only, .sample-notice button { display: none }

  /* Nine test points have to fit across the paper, which has no use for the buttons' column. */
  .checks { zoom: 0.8 }
  .checks :is(th, td):last-child { display: none }
}
