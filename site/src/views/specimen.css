.specimen { grid-column: 1 / -1 }
.finding { padding: 0.9rem 1.25rem 0; font-size: 1.15rem; font-weight: 700 }
