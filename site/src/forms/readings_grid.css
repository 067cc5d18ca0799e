.grid {
  display: grid;
  grid-auto-flow: column;
  grid-template-columns: auto auto minmax(3.75rem, 1fr) 3.25rem minmax(3.75rem, 1fr);
  align-items: center;
  gap: 0.375rem min(1rem, 2vw);
  width: 100%;
  text-align: end;
}

.grid input { width: 100%; min-width: 0; text-align: end }
.grid input.out { border-color: var(--destructive); background: var(--destructive-soft) }
