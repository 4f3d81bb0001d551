.report, .main-column, .side-column { display: grid; grid-template-columns: minmax(0, 1fr); gap: 1.25rem; align-items: start }
@media (min-width: 56rem) { .report { grid-template-columns: minmax(0, 1fr) 23rem } }
