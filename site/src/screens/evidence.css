.case { display: grid; gap: 1.25rem }
:is(.case, .failures) h2 { font-size: 1.25rem }

@media screen and (min-width: 56rem) {
  .case { grid-template-columns: 3fr 2fr }
}

.findings { display: grid; gap: 0.875rem; padding: 0 }
.findings li { display: grid; grid-template-columns: auto 1fr; align-items: center; gap: 0 0.625rem; margin: 0 }
.findings p { grid-column: 2; margin: 0; color: var(--muted-foreground) }
.findings li :global(svg) { color: var(--destructive) }
.findings .good :global(svg) { color: var(--success) }
