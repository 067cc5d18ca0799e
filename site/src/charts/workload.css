.workload {
  display: grid;
  grid-template-rows: auto 1fr;
  gap: 0.25rem;
  padding: 0.75rem 1rem 0.5rem;
  border: 1px solid var(--border);
  border-radius: var(--radius);
  background: var(--card);
}

h2 { font-size: 0.875rem }
.months { display: grid; grid-template-columns: repeat(12, minmax(0, 1fr)) }
button { display: grid; align-content: end; justify-content: stretch; gap: 2px; min-width: 0; padding: 0; text-align: center }
strong, small { font-size: 0.75rem }
i { min-height: 1px; margin-inline: 14%; border-radius: 3px 3px 0 0; background: var(--chart-1) }
.months:has([aria-pressed="true"]) [aria-pressed="false"] i { opacity: 0.3 }
