.report, .main-column, .side-column { display: grid; grid-template-columns: minmax(0, 1fr); gap: 1.25rem; align-items: start }
@media (min-width: 56rem) { .report { grid-template-columns: minmax(0, 1fr) 23rem } }

.detour { margin-bottom: -0.6rem; padding: 0.4rem 1rem; border-left: 4px solid var(--signal); background: var(--highlight) }

/* In one column, the log comes straight after the question that it answers. */
@media (width < 56rem) {
  .main-column, .side-column { display: contents }
  .chart, .report :global(.causes), .report :global(.answers) { order: 1 }
}

/* The statement starts at once and runs on over the sheets. The timeline and the table are each kept whole. */
@media print {
  .report, .main-column { display: block }
  .chart, .report :global(.causes) { margin-top: 1.25rem; break-inside: avoid }
}
